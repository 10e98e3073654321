// The record of one press on the patrol.
import ../share/reasons { Reason }
import ./report { ReportKey }

// A post as it was on a moderator's screen. The revision says which wording they read.
pub data SeenPost { number: Int, revision: Int }

// A report as it was drawn under `post`. `revision` is the one that it names, which may be earlier.
pub data SeenReport { post: SeenPost, revision: Int, reporter_id: Text }

pub fn SeenReport.key_in(self, thread_id: Int) -> ReportKey {
  (thread_id, @post.number, @revision, @reporter_id)
}

pub type Verdict = cleared | hid(Reason) | restored

// `posts` has only those that the press covered. For a Clear, that means that it checked them.
pub data Decision {
  moderator_id: Text,
  at: Moment,
  verdict: Verdict,
  thread_id: Int,
  posts: List<SeenPost>,
  is_undone: Bool = false,
  dismissed: List<SeenReport> = [],
}
