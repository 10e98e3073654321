// A thread's run of unchecked posts, to clear or hide with one press.
//
// The run holds still while it's read. Replies and edits that arrive meanwhile are announced, but
// aren't drawn until the moderator asks, so nothing can slip in just ahead of their press.
import router
import widgets/shortcuts
import ../../share/reasons { Reason }
import ../../src/decision { SeenPost }
import ../../src/patrol
import ../../src/presence
import ./open_run { OpenRun, as_seen }
import ./patrol_layout { PatrolLayout }
import ./presses { posts }
import ./run_buttons { RunButtons, RunCommand, run_commands }
import ./run_card { RunCard }
import ./teammates { Readers, next_stop }
import ./viewport { Viewport, wording_id }

// How long a run can't be cleared for, after it's drawn or a press has scrolled it. Otherwise the
// second half of a double click would clear what the first had only just brought into view.
const settling_time = 700ms

// This is kept from one thread to the next, since spam comes in waves.
var usual_reason = Reason.against_rules

type Press = clear | hide(List<SeenPost>, Reason)

view RunScreen(id: Int) at "/patrol/{id}" in PatrolLayout {
  live run = await Server.patrol.run(id)
  live threads = await Server.patrol.queue()
  live readers = await Server.presence.teammates()
  var shown = OpenRun { thread_id: id, posts: @run.posts }
  var has_settled = false
  var listener = shortcuts.Listener()

  live still_open = @shown.still_open(@run.to_check)
  live chosen = @shown.chosen(@run.to_check)
  live unseen = @shown.unseen(@run.to_check)
  live to_watch = @shown.posts.map(as_seen).filter(seen => not @shown.ends_seen.has(seen))
  live arrivals = @run.posts.count(post => not @still_open.any(it => it.number == post.number))
  live may_press = @has_settled and not @chosen.is_empty() and not press.running

  task drop_stale {
    restart on @run.to_check

    @shown.drop_stale(@run.to_check)
  }

  task settle {
    restart on @shown.times_shown

    @has_settled = false
    await sleep(settling_time)
    @has_settled = true
  }

  // A post can come into view with no scrolling, as when a dialog closes, so this looks at every
  // frame. A hidden tab has none.
  task watch_ends {
    run while not @to_watch.is_empty()

    loop {
      _ = await Window.next_frame()
      for seen in copy @to_watch {
        if Viewport.shows_end_of(wording_id(seen)) { _ = @shown.ends_seen.add(seen) }
      }
    }
  }

  action page_toward(seen: SeenPost) {
    restart if running

    Viewport.scroll_toward(wording_id(seen))
    await sleep(settling_time)
  }

  // A post's own Hide works during another press. It can't wait its turn here, since that press may
  // leave this screen.
  action press(button: Press) {
    overlap if running

    match button {
      :clear => await presses.clear(@shown, @run.to_check)
      :hide(seen, reason) => await presses.hide(id, seen, reason)
    }

    if @run.posts.is_empty() { return go_to(next_stop(@threads, @readers)) }
    if @still_open.is_empty() {
      @shown.show(@run.posts)
      Window.scroll_to("run")
    } else {
      @shown.show(@still_open)
    }
  }

  fn scroll_or_press(button: Press) {
    if not @may_press { return }
    if @unseen.first() is some(next) { return page_toward(next) }
    if not page_toward.running { press(button) }
  }

  fn obey(command: RunCommand) {
    match command {
      :clear => scroll_or_press(:clear)
      :hide => scroll_or_press(:hide(@shown.named(@run.to_check), @usual_reason))
      :next => {
        position = @threads.find_where(thread => thread.id == id) else -1
        go_to(next_stop(@threads[position + 1..], @readers))
      }
    }
  }

  <title>"Patrol: {@run.title} · Lantern"</title>

  // A key that's held down mustn't work its way through the queue.
  <div
    class="stack"
    id="run"
    on.keydown={
      if not event.repeat and @listener.press(event, run_commands()) is some(command) {
        obey(command)
      }
    }
  >
    <header class="row">
      <RunHeader thread_id={id} run={@run}/><Readers thread_id={id} teammates={@readers}/>
    </header>
    if not @shown.posts.is_empty() { <RunStatus ticked={@chosen.size} unseen={@unseen.size}/> }
    for post in @shown.posts {
      <RunCard
        thread_id={id}
        post={post}
        latest={@run.posts.first_where(it => it.number == post.number)}
        freshness={@shown.freshness_of(post, @run.to_check)}
        is_ticked={@shown.is_ticked(post.number)}
        on.tick={@shown.set_ticked(post.number, value)}
        on.hide={press(:hide([as_seen(post)], value))}
      />
    }
    if @run.posts.is_empty() {
      <p class="empty">"There's nothing here for you to check."</p>
    }
    <RunButtons
      count={if @still_open.is_empty() { none } else { @chosen.size }}
      may_press={@may_press}
      reason={edit @usual_reason}
      on.choose={obey(value)}
    />
    if @arrivals > 0 {
      <Arrivals count={@arrivals} on.show={@shown.show(@run.posts)}/>
    }
  </div>
}

fn go_to(thread_id: Int?) {
  if thread_id is some(id) { router.push("/patrol/{id}") } else { router.push("/patrol") }
}

view RunHeader(thread_id: Int, run: patrol.Run) {
  <hgroup>
    <h1>{run.title}</h1>
    <p>
      <a href="/threads/{thread_id}">"Read the whole thread"</a>
      if run.left_over > 0 { " · {run.left_over} more after this run" }
      if run.for_teammates > 0 { " · {posts(run.for_teammates)} left for a teammate" }
    </p>
  </hgroup>
}

// This stays when there's nothing to wait for, since the posts would jump if it went.
view RunStatus(ticked: Int, unseen: Int) {
  <p id="run-status" class={if unseen > 0 { "warning" } else { "muted" }} role="status">
    if unseen > 0 {
      "{posts(unseen)} not seen to the end, so a press scrolls."
    } else if ticked > 0 {
      "The end of every ticked post has been in view."
    } else {
      "No post is ticked."
    }
  </p>
}

view Arrivals(count: Int, on.show) {
  <div class="alert warning row" role="status">
    <p>"Not on your screen yet: {count.with_noun("new or edited post", "new or edited posts")}."</p>
    <button class="small end" on.click={on.show()}>"Show the latest"</button>
  </div>
}
