import server/scenarios { wait }
import ./account { joined }
import ./cast { moderator, offered_to, reply_by, thread_by }
import ./main { play }

with scenarios

test "the thread with the oldest unchecked post is first, however busy it has been since" {
  play(() => {
    (ann, mo) = (joined("ann"), moderator("mo"))
    slugs = thread_by(ann, "Slugs", ["Help"])
    wait(1m)
    _ = thread_by(ann, "Seeds", ["Swap?"])
    wait(1m)
    reply_by(mo, slugs, "Try beer.")

    queued = mo.send(Server.patrol.queue())
    expect queued.map(it => "{it.title} {it.waiting} {it.for_me} {it.from_newcomers}")
      == ["Slugs 2 1 1", "Seeds 1 1 1"]
    expect mo.send(Server.patrol.count_for_me()) == 2
    expect offered_to(mo, slugs) == ["Help"]
  })
}

test "a long thread is offered twenty posts at a time" {
  play(() => {
    (ann, mo) = (joined("ann"), moderator("mo"))
    id = thread_by(mo, "Counting", ["0"])
    for number in 1..=23 { reply_by(ann, id, "{number}") }
    offered = mo.send(Server.patrol.run(id))
    expect (offered.posts.size, offered.to_check.size, offered.for_teammates) == (20, 23, 1)
    expect offered.posts[19].wording.body == "20"
    expect ann.send(Server.patrol.run(id)) fails e and e.message == "Only moderators can patrol."
  })
}
