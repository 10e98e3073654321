// A thread's run of unchecked and reported posts, to clear or hide with one press.
//
// The run holds still while it's read. Replies, edits and reports that arrive meanwhile are
// announced, but aren't drawn until the moderator asks, so nothing can slip in just ahead of their
// press.
import router
import storage
import widgets/shortcuts
import ../../share/reasons { Reason }
import ../../src/decision { SeenPost }
import ../../src/patrol { RunPost }
import ../../src/presence
import ./counts { posts_text, reports_text }
import ./kept_ticks { Click, KeptTicks }
import ./open_run { OpenRun, as_seen, end_of, reports_under }
import ./pacing { pacing }
import ./patrol_layout { PatrolLayout }
import ./presses
import ./queue_filter { listed }
import ./run_buttons { RunButtons, RunCommand, run_commands }
import ./run_card { RunCard }
import ./teammates { Readers, next_stop }
import ./viewport { Viewport, wording_id }

// This is kept from one thread to the next, since spam comes in waves.
var usual_reason = Reason.against_rules

type Press = clear | hide(List<SeenPost>, Reason)

view RunScreen(id: Int, edit since: Size? = none) at "/patrol/{id}" in PatrolLayout {
  live run = await Server.patrol.run(id)
  live queue = await Server.patrol.queue()
  live threads = listed(@queue, queue_filter.is_reported_only)
  live readers = await Server.presence.teammates()
  live kept = storage.slot("ticks/{id}", KeptTicks {}, area: :session)
  live start = @kept.value.start(@since, router.arrival)
  var shown = OpenRun {
    thread_id: id,
    posts: @run.posts,
    unticked: @kept.value.unticked_since(@start),
  }

  live pace = pacing()
  var listener = shortcuts.Listener()

  live due = @shown.due(@run)
  live still_open = @shown.still_open(@due)
  live chosen = @shown.chosen(@due)
  live unseen = @shown.unseen(@due)
  live to_watch = @shown.posts.map(end_of).filter(end => not @shown.ends_seen.has(end))
  live new_posts = @run.posts.count(
    post => post.takes_my_check and not @still_open.any(it => it.number == post.number)
  )
  live drawn_reports = Set.of(reports_under(@still_open))
  live new_reports = reports_under(@run.posts).count(report => not @drawn_reports.has(report))
  live may_press = @pace.has_settled and not @chosen.is_empty() and not press.running

  task drop_stale {
    restart on @due

    @shown.drop_stale(@due)
  }

  // The screen stays when only `since` changes, as at a click on its own row in the queue.
  task follow_address {
    restart on @since

    unticked = @kept.value.unticked_since(@start)
    if unticked != @shown.unticked { @pace.settle_again() }
    @shown.unticked = unticked
    @since = if @kept.value.clicks.is_empty() { none } else { @start }
  }

  // A post can come into view with no scrolling, as when a dialog closes, so this looks at every
  // frame. A hidden tab has none.
  task watch_ends {
    run while not @to_watch.is_empty()

    loop {
      _ = await Window.next_frame()
      for end in copy @to_watch {
        if Viewport.shows_end_of(wording_id(end.wording)) { _ = @shown.ends_seen.add(end) }
      }
    }
  }

  // A post's own Hide works during another press. It can't wait its turn here, since that press may
  // leave this screen.
  action press(button: Press) {
    overlap if running

    match button {
      :clear => await presses.clear(@shown, @due)
      :hide(seen, reason) => await presses.hide(id, seen, reason)
    }

    if @run.posts.is_empty() { return go_to(next_stop(@threads, @readers)) }
    if @still_open.is_empty() {
      show(@run.posts)
      Window.scroll_to("run")
    } else {
      show(@still_open)
    }
  }

  fn show(posts: List<RunPost>) {
    @shown.show(posts)
    @pace.settle_again()
  }

  fn tick(number: Int, is_ticked: Bool) {
    @since = @start
    @shown.set_ticked(number, is_ticked)
    @kept.change(it => it.clicks.push(Click { number, is_ticked }))
  }

  fn scroll_or_press(button: Press) {
    if not @may_press { return }
    if @unseen.first() is some(next) { return @pace.page_toward(next) }
    if not @pace.is_paging { press(button) }
  }

  fn obey(command: RunCommand) {
    match command {
      :clear => scroll_or_press(:clear)
      :hide => scroll_or_press(:hide(@shown.named(@due).map(as_seen), @usual_reason))
      :next => {
        position = @threads.find_where(thread => thread.id == id) else -1
        go_to(next_stop(@threads[position + 1..], @readers))
      }
    }
  }

  <title>"Patrol: {@run.title} · Lantern"</title>

  // A key that's held down mustn't work its way through the queue.
  <div
    class="stack"
    id="run"
    on.keydown={
      if not event.repeat and @listener.press(event, run_commands()) is some(command) {
        obey(command)
      }
    }
  >
    <header class="row">
      <RunHeader thread_id={id} run={@run}/><Readers thread_id={id} teammates={@readers}/>
    </header>
    if not @shown.posts.is_empty() {
      <RunStatus
        ticked={@chosen.size}
        unseen={@unseen.size}
        to_dismiss={
          if reports_under(@shown.posts).is_empty() { none } else { reports_under(@chosen).size }
        }
      />
    }
    for post in @shown.posts {
      <RunCard
        thread_id={id}
        post={post}
        latest={@run.posts.first_where(it => it.number == post.number)}
        freshness={@shown.freshness_of(post, @due)}
        is_ticked={@shown.is_ticked(post.number)}
        on.tick={tick(post.number, value)}
        on.hide={press(:hide([as_seen(post)], value))}
      />
    }
    if @run.posts.is_empty() {
      <p class="empty">"There's nothing here for you to check."</p>
    }
    <RunButtons
      count={if @still_open.is_empty() { none } else { @chosen.size }}
      may_press={@may_press}
      reason={edit @usual_reason}
      on.choose={obey(value)}
    />
    if @new_posts + @new_reports > 0 {
      <Arrivals new_posts={@new_posts} new_reports={@new_reports} on.show={show(@run.posts)}/>
    }
  </div>
}

fn go_to(thread_id: Int?) {
  if thread_id is some(id) { router.push("/patrol/{id}") } else { router.push("/patrol") }
}

view RunHeader(thread_id: Int, run: patrol.Run) {
  <hgroup>
    <h1>{run.title}</h1>
    <p>
      <a href="/threads/{thread_id}">"Read the whole thread"</a>
      if run.left_over > 0 { " · {run.left_over} more after this run" }
      if run.for_teammates > 0 { " · {posts_text(run.for_teammates)} left for a teammate" }
    </p>
  </hgroup>
}

// This stays when there's nothing to wait for, since the posts would jump if it went.
// `to_dismiss` is none if the run has no reports.
view RunStatus(ticked: Int, unseen: Int, to_dismiss: Int?) {
  <p id="run-status" class={if unseen > 0 { "warning" } else { "muted" }} role="status">
    if unseen > 0 {
      "{posts_text(unseen)} not seen to the end, so a press scrolls."
    } else if ticked > 0 {
      "The end of every ticked post has been in view."
    } else {
      "No post is ticked."
    }
    if to_dismiss is some(count) {
      <strong class="to-dismiss">
        "Clear dismisses {reports_text(count)}, for the whole team."
      </strong>
    }
  </p>
}

view Arrivals(new_posts: Int, new_reports: Int, on.show) {
  <div class="alert warning row" role="status">
    <p>
      "Not on your screen yet: "
      if new_posts > 0 {
        {new_posts.with_noun("new or edited post", "new or edited posts")}
      }
      if new_posts > 0 and new_reports > 0 { " and " }
      if new_reports > 0 { {reports_text(new_reports)} }
      "."
    </p>
    <button class="small end" on.click={on.show()}>"Show the latest"</button>
  </div>
}
