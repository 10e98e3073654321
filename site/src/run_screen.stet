// A thread's run of unchecked and reported posts, to clear or hide with one press.
import router
import widgets/shortcuts
import ../../share/reasons { Reason }
import ../../src/decision { SeenPost }
import ../../src/patrol { RunPost }
import ../../src/presence
import ./counts { posts_text, reports_text }
import ./held_run { held_run }
import ./kept_ticks { kept_ticks }
import ./open_run { as_seen, reports_under }
import ./pacing { pacing }
import ./patrol_layout { PatrolLayout }
import ./presses
import ./queue_filter { listed }
import ./run_buttons { RunButtons, RunCommand, run_commands }
import ./run_card { RunCard }
import ./teammates { Readers, next_stop }

// This is kept from one thread to the next, since spam comes in waves.
var usual_reason = Reason.against_rules

type Press = clear | hide(List<SeenPost>, Reason)

view RunScreen(id: Int, edit since: Size? = none) at "/patrol/{id}" in PatrolLayout {
  live run = await Server.patrol.run(id)
  live queue = await Server.patrol.queue()
  live threads = listed(@queue, queue_filter.is_reported_only)
  live readers = await Server.presence.teammates()
  live pace = pacing()
  live ticks =
    kept_ticks(id, @since, on.address: @since = value, on.other_ticks: @pace.settle_again())
  live held = held_run(id, @run, @ticks.unticked, on.show: @pace.settle_again())
  var listener = shortcuts.Listener()

  live chosen = @held.shown.chosen(@held.due)
  live unseen = @held.shown.unseen(@held.due)
  live may_press = @pace.has_settled and not @chosen.is_empty() and not press.running

  // A post's own Hide works during another press. It can't wait its turn here, since that press may
  // leave this screen.
  action press(button: Press) {
    overlap if running

    match button {
      :clear => await presses.clear(@held.shown, @held.due)
      :hide(seen, reason) => await presses.hide(id, seen, reason)
    }

    if @run.posts.is_empty() { return go_to(next_stop(@threads, @readers)) }
    if @held.still_open.is_empty() {
      @held.show(@run.posts)
      Window.scroll_to("run")
    } else {
      @held.show(@held.still_open)
    }
  }

  fn scroll_or_press(button: Press) {
    if not @may_press { return }
    if @unseen.first() is some(next) { return @pace.page_toward(next) }
    if not @pace.is_paging { press(button) }
  }

  fn obey(command: RunCommand) {
    match command {
      :clear => scroll_or_press(:clear)
      :hide => scroll_or_press(:hide(@held.shown.named(@held.due).map(as_seen), @usual_reason))
      :next => {
        position = @threads.find_where(thread => thread.id == id) else -1
        go_to(next_stop(@threads[position + 1..], @readers))
      }
    }
  }

  <title>"Patrol: {@run.title} · Lantern"</title>

  // A key that's held down mustn't work its way through the queue.
  <div
    class="stack"
    id="run"
    on.keydown={
      if not event.repeat and @listener.press(event, run_commands()) is some(command) {
        obey(command)
      }
    }
  >
    <header class="row">
      <RunHeader thread_id={id} run={@run}/><Readers thread_id={id} teammates={@readers}/>
    </header>
    if not @held.posts.is_empty() {
      <RunStatus drawn={@held.posts} chosen={@chosen} unseen={@unseen.size}/>
    }
    for post in @held.posts {
      <RunCard
        thread_id={id}
        post={post}
        latest={@run.posts.first_where(it => it.number == post.number)}
        freshness={@held.shown.freshness_of(post, @held.due)}
        is_ticked={@held.shown.is_ticked(post.number)}
        on.tick={@ticks.tick(post.number, value)}
        on.hide={press(:hide([as_seen(post)], value))}
      />
    }
    if @run.posts.is_empty() {
      <p class="empty">"There's nothing here for you to check."</p>
    }
    <RunButtons
      count={if @held.still_open.is_empty() { none } else { @chosen.size }}
      may_press={@may_press}
      reason={edit @usual_reason}
      on.choose={obey(value)}
    />
    <Arrivals latest={@run.posts} drawn={@held.still_open} on.show={@held.show(@run.posts)}/>
  </div>
}

fn go_to(thread_id: Int?) {
  if thread_id is some(id) { router.push("/patrol/{id}") } else { router.push("/patrol") }
}

view RunHeader(thread_id: Int, run: patrol.Run) {
  <hgroup>
    <h1>{run.title}</h1>
    <p>
      <a href="/threads/{thread_id}">"Read the whole thread"</a>
      if run.left_over > 0 { " · {run.left_over} more after this run" }
      if run.for_teammates > 0 { " · {posts_text(run.for_teammates)} left for a teammate" }
    </p>
  </hgroup>
}

// This stays when there's nothing to wait for, since the posts would jump if it went.
view RunStatus(drawn: [RunPost], chosen: [RunPost], unseen: Int) {
  <p id="run-status" class={if unseen > 0 { "warning" } else { "muted" }} role="status">
    if unseen > 0 {
      "{posts_text(unseen)} not seen to the end, so a press scrolls."
    } else if not chosen.is_empty() {
      "The end of every ticked post has been in view."
    } else {
      "No post is ticked."
    }
    if not reports_under(drawn).is_empty() {
      <strong class="to-dismiss">
        "Clear dismisses {reports_text(reports_under(chosen).size)}, for the whole team."
      </strong>
    }
  </p>
}

// Announces what the server's latest run has, and the screen hasn't.
view Arrivals(latest: [RunPost], drawn: [RunPost], on.show) {
  new_posts =
    latest.count(post => post.takes_my_check and not drawn.any(it => it.number == post.number))
  drawn_reports = Set.of(reports_under(drawn))
  new_reports = reports_under(latest).count(report => not drawn_reports.has(report))

  if new_posts + new_reports == 0 { return }

  <div class="alert warning row" role="status">
    <p>
      "Not on your screen yet: "
      if new_posts > 0 {
        {new_posts.with_noun("new or edited post", "new or edited posts")}
      }
      if new_posts > 0 and new_reports > 0 { " and " }
      if new_reports > 0 { {reports_text(new_reports)} }
      "."
    </p>
    <button class="small end" on.click={on.show()}>"Show the latest"</button>
  </div>
}
