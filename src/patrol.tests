import server/scenarios { TestClient, wait }
import ./account { joined }
import ./backlog
import ./cast { clear_by, hiding_of, moderator, offered_to, regular, reply_by, thread_by }
import ./main { play }
import ./patrol_log
import ./posting { rewording }
import ./reporting { report_of }

with scenarios

test "the thread with the oldest unchecked post is first, however busy it has been since" {
  play(() => {
    (ann, mo) = (joined("ann"), moderator("mo"))
    slugs = thread_by(ann, "Slugs", ["Help"])
    wait(1m)
    _ = thread_by(ann, "Seeds", ["Swap?"])
    wait(1m)
    reply_by(mo, slugs, "Try beer.")

    queued = mo.send(Server.patrol.queue())
    expect queued.map(it => "{it.title} {it.waiting} {it.for_me} {it.from_newcomers}")
      == ["Slugs 2 1 1", "Seeds 1 1 1"]
    expect mo.send(Server.patrol.count_for_me()) == 2
    expect offered_to(mo, slugs) == ["Help"]
  })
}

test "a long thread is offered twenty posts at a time" {
  play(() => {
    (ann, mo) = (joined("ann"), moderator("mo"))
    id = thread_by(mo, "Counting", ["0"])
    for number in 1..=23 { reply_by(ann, id, "{number}") }
    offered = mo.send(Server.patrol.run(id))
    expect (offered.posts.size, offered.to_check.size, offered.for_teammates) == (20, 23, 1)
    expect offered.posts[19].wording.body == "20"
    expect ann.send(Server.patrol.run(id)) fails e and e.message == "Only moderators can patrol."
  })
}

// ## Reports

fn hour_and_minute(at: Moment) -> Text { "{at}"[11..16] }

// Each thread's title, when its wait began, and how many of its posts wait and are reported.
pub fn queue_of(client: TestClient) -> List<Text> {
  client.send(Server.patrol.queue())
    .map(it => "{it.title} {hour_and_minute(it.waiting_since)} {it.waiting} {it.reported}")
}

test "a post waits since its oldest report or its unchecked wording, and counts once" {
  play(() => {
    (mo, reg, ann, sue) = (moderator("mo"), regular("reg"), joined("ann"), regular("sue"))
    slugs = thread_by(reg, "Slugs", ["Help", "You idiot"])
    clear_by(mo, slugs)
    wait(1h)
    seeds = thread_by(sue, "Seeds", ["Swap?"])
    wait(1h)
    ann.send(report_of(slugs, 2))
    wait(1h)
    sue.send(report_of(slugs, 2))
    ann.send(report_of(seeds, 1))
    expect queue_of(mo) == ["Seeds 10:00 1 1", "Slugs 11:00 1 1"]

    _ = reg.send(rewording(slugs, 2, "You idiot", "Well said"))
    _ = mo.send(hiding_of(seeds, 1))
    expect queue_of(mo) == ["Slugs 11:00 1 1"]
    chart = mo.send(Server.backlog.history(:day))
    expect chart[20..].map(point => point.waiting) == [0, 1, 2, 1]
    expect chart[23].longest_wait_minutes == 60

    mo.send(Server.patrol_log.undo(2))
    expect queue_of(mo) == ["Seeds 10:00 1 1", "Slugs 11:00 1 1"]
  })
}
