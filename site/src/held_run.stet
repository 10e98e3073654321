// Holds a run still while it's read. Replies, edits and reports that arrive meanwhile aren't drawn
// until the moderator asks, so nothing can slip in just ahead of their press.
import ../../src/patrol { Run, RunPost }
import ./open_run { End, OpenRun, as_seen, end_of }
import ./viewport { Viewport, wording_id }

// `latest` is the run that the server would give now. `on.show` runs when other posts are drawn.
pub helper held_run(thread_id: Int, latest: Run, unticked: Set<Int>, on.show) {
  pub var posts = latest.posts
  var dropped = Set<Int>()
  var ends_seen = Set<End>()

  pub live shown = OpenRun {
    thread_id,
    posts: @posts,
    unticked,
    dropped: @dropped,
    ends_seen: @ends_seen,
  }

  pub live due = @shown.due(latest)
  pub live still_open = @shown.still_open(@due)
  live to_watch = @posts.map(end_of).filter(end => not @ends_seen.has(end))

  pub fn show(posts: List<RunPost>) {
    @posts = posts
    @dropped = Set()
    on.show()
  }

  // A moderator skips a post that's grayed out, so it stays out even if it rejoins the patrol.
  task drop_stale {
    restart on @due

    for post in @posts {
      if not @due.has(as_seen(post)) { _ = @dropped.add(post.number) }
    }
  }

  // A post can come into view with no scrolling, as when a dialog closes, so this looks at every
  // frame. A hidden tab has none.
  task watch_ends {
    run while not @to_watch.is_empty()

    loop {
      _ = await Window.next_frame()
      for end in copy @to_watch {
        if Viewport.shows_end_of(wording_id(end.wording)) { _ = @ends_seen.add(end) }
      }
    }
  }
}
