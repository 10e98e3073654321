// The run that's on a moderator's screen, and which of its wordings their press names.
import ../../src/decision { SeenPost }
import ../../src/patrol { RunPost }

pub data OpenRun {
  thread_id: Int,
  posts: List<RunPost>,
  unticked: Set<Int> = Set(),        // by post number
  dropped: Set<Int> = Set(),         // the posts that have left the press since they were drawn
  ends_seen: Set<SeenPost> = Set(),  // the wordings whose ends have been in the window
  times_shown: Int = 1,
}

pub fn OpenRun.show(edit self, take posts: List<RunPost>) {
  @posts = posts
  @dropped = Set()
  @times_shown += 1
}

// A moderator skips a post that's grayed out, so it stays out even if it rejoins the patrol.
// `to_check` is the server's latest list of what waits for them.
pub fn OpenRun.drop_stale(edit self, to_check: [SeenPost]) {
  for post in @posts {
    if not to_check.has(as_seen(post)) { _ = @dropped.add(post.number) }
  }
}

pub fn OpenRun.is_ticked(self, number: Int) -> Bool { not @unticked.has(number) }

pub fn OpenRun.set_ticked(edit self, number: Int, is_ticked: Bool) {
  if is_ticked { _ = @unticked.swap_remove(number) } else { _ = @unticked.add(number) }
}

pub fn OpenRun.still_open(self, to_check: [SeenPost]) -> List<RunPost> {
  @posts.filter(post => @freshness_of(post, to_check) is :current)
}

pub fn OpenRun.chosen(self, to_check: [SeenPost]) -> List<SeenPost> {
  // What the server has heard of since can take a post out of a press, but can't put one in.
  claim every seen in result { @has_ticked(seen) and to_check.has(seen) }

  @still_open(to_check).filter(post => @is_ticked(post.number)).map(as_seen)
}

// The chosen wordings that a press has to wait for.
pub fn OpenRun.unseen(self, to_check: [SeenPost]) -> List<SeenPost> {
  @chosen(to_check).filter(seen => not @ends_seen.has(seen))
}

// The wordings that a press of the run's Clear or Hide names.
pub fn OpenRun.named(self, to_check: [SeenPost]) -> List<SeenPost> {
  claim every seen in result { @has_ticked(seen) and @ends_seen.has(seen) }

  @chosen(to_check).filter(seen => @ends_seen.has(seen))
}

// Whether the run has this very wording, and it's ticked.
pub spec fn OpenRun.has_ticked(self, seen: SeenPost) -> Bool {
  not @unticked.has(seen.number) and not @dropped.has(seen.number) and any post in @posts {
    post.number == seen.number and post.revision == seen.revision
  }
}

pub fn as_seen(post: RunPost) -> SeenPost {
  SeenPost { number: post.number, revision: post.revision }
}

// What has become of a post since it was drawn.
pub type Freshness = current | edited | dealt_with | returned

pub fn OpenRun.freshness_of(self, post: RunPost, to_check: [SeenPost]) -> Freshness {
  latest = to_check.first_where(it => it.number == post.number) else return :dealt_with
  if latest.revision != post.revision { return :edited }
  if @dropped.has(post.number) { :returned } else { :current }
}
