// The record of one press on the patrol.
import ../share/reasons { Reason }

// A post as it was on a moderator's screen. The revision says which wording they read.
pub data SeenPost { number: Int, revision: Int }

// A report as it was drawn under `post`. `revision` is the one that it names, which may be earlier.
pub data SeenReport { post: SeenPost, revision: Int, reporter_id: Text }

pub type Verdict = cleared | hid(Reason) | restored

// `posts` has only those that the press covered.
pub data Decision {
  moderator_id: Text,
  at: Moment,
  verdict: Verdict,
  thread_id: Int,
  posts: List<SeenPost>,
  is_undone: Bool = false,
}
