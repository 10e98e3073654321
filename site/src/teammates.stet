// Keeps moderators who patrol at the same time out of each other's way.
import icons { Icon }
import locale
import ../../src/patrol { QueuedThread }
import ../../src/presence { Teammate }

// The first of these threads that has something for this moderator to do. One that a teammate is
// reading is left until there's no other.
pub fn next_stop(threads: [QueuedThread], teammates: [Teammate]) -> Int? {
  ids = threads.filter(thread => thread.for_me > 0).map(thread => thread.id)
  ids.min_by(id => teammates.count(teammate => teammate.thread_id == id))
}

// Tells the team which thread is open here. It stops after ten minutes, by when its moderator has
// probably walked away.
pub fn keep_announcing(thread_id: Int?) {
  for _ in 0..20 {
    // A hint that's lost isn't worth interrupting anyone for.
    await Server.presence.announce(thread_id) catch _ {}
    if thread_id is none { return }
    await sleep(30s)
  }
}

pub view Readers(thread_id: Int, teammates: List<Teammate>) {
  names = teammates.filter(it => it.thread_id == thread_id).map(it => it.name)

  if names.is_empty() { return }

  verb = if names.size == 1 { "is" } else { "are" }

  <span class="badge primary readers">
    <Icon name={icons.eye}/>"{locale.list(names)} {verb} reading"
  </span>
}
