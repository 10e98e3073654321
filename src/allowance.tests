// How much a member may post and report in a day.
import tasks
import server/scenarios { wait }
import ./account { joined }
import ./cast { marked_for, moderator, reply_by, report_of, rewording, thread_by }
import ./main { play }
import ./posting

with scenarios

test "a member can't go on posting until the server is full" {
  play(() => {
    ann = joined("ann")
    replying = Server.posting.reply(thread_by(ann, "Pills", ["Cheap"]), "Very cheap")
    expect List.filled_by(400, _ => ann.post_call(replying).status()).last() == 403
  })
}

test "threads, replies and edits share a member's allowance, even when they're sent at once" {
  set_time_limit(5m)
  play(() => {
    (ann, bo) = (joined("ann"), joined("bo"))
    id = thread_by(ann, "Pills", ["Cheap"; 299])
    racing = [
      ann.new_call(Server.posting.start_thread("Slugs", "Help")),
      ann.new_call(Server.posting.reply(id, "Cheap")),
      ann.new_call(rewording(id, 2, "Cheap", "Free")),
    ]
    expect tasks.map_index(3, i => racing[i].send().status()).sorted() == [200, 403, 403]

    editing = rewording(id, 3, "Cheap", "Sorry")
    expect ann.send(editing) fails e and e.message.contains("300 times a day")
    reply_by(bo, id, "Enough!")
    wait(15h)
    expect ann.send(editing).body == "Sorry"
  })
}

test "a member has twenty reports a day, which repeats, refusals and posts don't use" {
  play(() => {
    (reg, ann, mo) = (joined("reg"), joined("ann"), moderator("mo"))
    id = thread_by(reg, "Pills", ["Cheap"; 22])
    reply_by(ann, id, "Stop it")
    for number in 1..=20 {
      expect ann.send(report_of(id, 23)) fails e and e.kind is :forbidden
      for _ in 0..2 { ann.send(report_of(id, number)) }
    }

    expect ann.send(report_of(id, 21)) fails e and e.message.contains("20 reports a day")
    ann.send(report_of(id, 20))
    reply_by(ann, id, "Please stop it")
    for number in 1..=22 { mo.send(report_of(id, number)) }
    expect (marked_for(ann, id).size, marked_for(mo, id).size) == (20, 22)

    wait(14h + 59m)
    expect ann.send(report_of(id, 21)) fails e and e.message.contains("20 reports a day")
    wait(1m)
    ann.send(report_of(id, 21))
    expect marked_for(ann, id).size == 21
  })
}

test "of three reports that race for a member's last of the day, one is taken" {
  play(() => {
    ann = joined("ann")
    id = thread_by(joined("reg"), "Pills", ["Cheap"; 22])
    for number in 1..=19 { ann.send(report_of(id, number)) }
    statuses = tasks.map_index(3, i => ann.post_call(report_of(id, 20 + i)).status())
    expect statuses.sorted() == [200, 403, 403] and marked_for(ann, id).size == 20
  })
}
