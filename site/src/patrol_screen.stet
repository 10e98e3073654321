// Where a moderator begins.
import icons { Icon }
import ../../src/patrol
import ./patrol_layout { PatrolLayout, next_stop }
import ./presses

view PatrolScreen() at "/patrol" in PatrolLayout {
  live threads = await Server.patrol.queue()
  live for_me = @threads.sum(thread => thread.for_me)

  <title>"Patrol · Lantern"</title>
  <header class="row">
    <hgroup>
      <h1>"Patrol"</h1>
      <p>
        if @threads.is_empty() {
          "Every post has been looked at."
        } else if @for_me == 0 {
          "You've done your part. What's left needs a teammate."
        } else {
          "You can check {presses.posts(@for_me)}."
        }
      </p>
    </hgroup>
    if next_stop(@threads) is some(id) {
      <a class="button primary end" href="/patrol/{id}">
        "Start patrolling"<Icon name={icons.arrow_right}/>
      </a>
    }
  </header>
}
