// Where a moderator begins.
import icons { Icon }
import ../../src/backlog { Period }
import ../../src/patrol
import ../../src/people
import ../../src/presence
import ./backlog_panel { BacklogPanel }
import ./counts { posts_text }
import ./patrol_layout { PatrolLayout }
import ./queue_filter { listed }
import ./teammates { next_stop }

view PatrolScreen(edit period: Period = :day) at "/patrol" in PatrolLayout {
  live threads = await Server.patrol.queue()
  live readers = await Server.presence.teammates()
  live points = await Server.backlog.history(@period)
  live for_me = @threads.sum(thread => thread.for_me)

  <title>"Patrol · Lantern"</title>
  <header class="row">
    <hgroup>
      <h1>"Patrol"</h1>
      <p>
        if @threads.is_empty() {
          "Every post has been looked at."
        } else if @for_me == 0 {
          "You've done your part. What's left needs a teammate."
        } else {
          "You can check {posts_text(@for_me)}."
        }
      </p>
    </hgroup>
    if next_stop(listed(@threads, queue_filter.is_reported_only), @readers) is some(id) {
      <a class="button primary end" href="/patrol/{id}">
        "Start patrolling"<Icon name={icons.arrow_right}/>
      </a>
    }
  </header>
  <TeamWarning/>
  <BacklogPanel points={@points} period={edit @period}/>
}

view TeamWarning() {
  var is_alone = false

  // This goes through every account, so it's asked once and not followed.
  task ask { @is_alone = (await Server.people.team_size()) < 2 }

  if @is_alone {
    <div class="alert warning">
      <p>
        "You're the only moderator. Newcomers' posts and your own will stay unchecked until you "
        <a href="/people">"add another"</a>"."
      </p>
    </div>
  }
}
