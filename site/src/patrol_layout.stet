// The patrol's frame, which keeps the queue beside whatever is open.
import router
import tab
import widgets/relative_time { RelativeTime }
import ../../src/patrol { QueuedThread }
import ../../src/presence { Teammate }
import ./layout { Shell }
import ./queue_filter { ReportedOnlySwitch, listed }
import ./teammates { Readers, keep_announcing }

const rows_at_a_time = 100

pub view PatrolLayout(children: view()) in Shell {
  live queue = await Server.patrol.queue()
  live threads = listed(@queue, queue_filter.is_reported_only)
  live readers = await Server.presence.teammates()
  live open_id = router.segments().get(1)?.to_int()
  var most_rows = rows_at_a_time

  task announce {
    run while tab.visible
    restart on @open_id

    await keep_announcing(@open_id)
  }

  <main class="patrol" class.has-run={@open_id is not none}>
    <div class="work stack">children()</div>
    <aside class="queue" aria-label="Queue">
      <h2>"Oldest first" <small>{@threads.size.with_noun("thread", "threads")}</small></h2>
      <div class="filter"><ReportedOnlySwitch/></div>
      if @threads.is_empty() {
        <p class="empty">
          if @queue.is_empty() { "The queue is empty." } else { "No post is reported." }
        </p>
      }
      <ol>
        for thread in @threads[..min(@threads.size, @most_rows)] {
          <QueueRow readers={@readers} thread={thread} is_open={@open_id == thread.id}/>
        }
      </ol>
      if @threads.size > @most_rows {
        <button class="ghost" on.click={@most_rows += rows_at_a_time}>"Show more"</button>
      }
    </aside>
  </main>
}

view QueueRow(thread: QueuedThread, readers: List<Teammate>, is_open: Bool) {
  <li>
    <a
      href="/patrol/{thread.id}"
      class.for-others={thread.for_me == 0}
      aria-current={if is_open { "page" }}
    >
      <strong class="queued-title">{thread.title}</strong>
      <small class="muted queued-age">
        "{thread.waiting} {if thread.reported > 0 { "waiting" } else { "unchecked" }}, oldest "
        if queue_filter.is_reported_only and thread.reported_since is some(since) {
          "report " <RelativeTime at={since} is_past={true}/>
        } else {
          <RelativeTime at={thread.waiting_since} is_past={true}/>
        }
      </small>
      <span class="tags">
        if thread.reported > 0 {
          <span class="badge danger">"{thread.reported} reported"</span>
        }
        if thread.for_me > 0 {
          <span class="badge warning">"{thread.for_me} for you"</span>
        } else {
          <span class="badge">"Needs a teammate"</span>
        }
        if thread.from_newcomers > 0 {
          <span class="badge hue-3">"{thread.from_newcomers} from newcomers"</span>
        }
        <Readers thread_id={thread.id} teammates={readers}/>
      </span>
    </a>
  </li>
}
