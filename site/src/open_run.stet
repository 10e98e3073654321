// The run that's on a moderator's screen, and which of its wordings and reports their press names.
import ../../src/decision { SeenPost, SeenReport }
import ../../src/patrol { Run, RunPost }

pub data OpenRun {
  thread_id: Int,
  posts: List<RunPost>,
  unticked: Set<Int>,   // by post number
  dropped: Set<Int>,    // the posts that have left the press since they were drawn
  ends_seen: Set<End>,  // those that have been in the window
}

// The wordings that wait for this moderator, by the server's latest run. One that's drawn doesn't
// count if it only waits for reports that aren't, since a press would do nothing to it.
pub fn OpenRun.due(self, latest: Run) -> List<SeenPost> {
  (wordings, reports) = (Set.of(@posts.map(as_seen)), Set.of(reports_under(@posts)))
  answerable = latest.to_answer.filter(it => reports.has(it) or not wordings.has(it.post))
  latest.to_check + answerable.map(report => report.post)
}

pub fn OpenRun.is_ticked(self, number: Int) -> Bool { not @unticked.has(number) }

pub fn OpenRun.still_open(self, due: [SeenPost]) -> List<RunPost> {
  @posts.filter(post => @freshness_of(post, due) is :current)
}

pub fn OpenRun.chosen(self, due: [SeenPost]) -> List<RunPost> {
  // What the server has heard of since can take a post out of a press, but can't put one in.
  claim every post in result { @has_ticked(post) and due.has(as_seen(post)) }

  @still_open(due).filter(post => @is_ticked(post.number))
}

// The chosen wordings that a press has to wait for.
pub fn OpenRun.unseen(self, due: [SeenPost]) -> List<SeenPost> {
  @chosen(due).filter(post => not @ends_seen.has(end_of(post))).map(as_seen)
}

// The posts that a press of the run's Clear or Hide names.
pub fn OpenRun.named(self, due: [SeenPost]) -> List<RunPost> {
  claim every post in result { @has_ticked(post) and @ends_seen.has(end_of(post)) }

  @chosen(due).filter(post => @ends_seen.has(end_of(post)))
}

// Whether the run has this very wording with these very reports, and it's ticked.
pub spec fn OpenRun.has_ticked(self, post: RunPost) -> Bool {
  not @unticked.has(post.number) and not @dropped.has(post.number) and @posts.has(post)
}

// A post ends after its reports, so with other reports it has another end.
pub data End { wording: SeenPost, reports: List<SeenReport> }

pub fn end_of(post: RunPost) -> End {
  End { wording: as_seen(post), reports: reports_under([post]) }
}

pub fn reports_under(posts: [RunPost]) -> List<SeenReport> {
  posts.flat_map(post => post.reports.map(report => report.seen))
}

pub fn as_seen(post: RunPost) -> SeenPost {
  SeenPost { number: post.number, revision: post.revision }
}

// What has become of a post since it was drawn.
pub type Freshness = current | edited | dealt_with | returned

pub fn OpenRun.freshness_of(self, post: RunPost, due: [SeenPost]) -> Freshness {
  latest = due.first_where(it => it.number == post.number) else return :dealt_with
  if latest.revision != post.revision { return :edited }
  if @dropped.has(post.number) { :returned } else { :current }
}
