import test_tabs { css }
import server/scenarios { wait }
import ./account { joined }
import ./backlog
import ./cast {
  clear_by, hiding_of, moderator, offered_to, queue_of, regular, reply_by, report_of, rewording,
  seen_by, thread_by,
}
import ./main { play }
import ./patrol_log

with scenarios

test "the thread with the oldest unchecked post is first, however busy it has been since" {
  play(() => {
    (ann, mo) = (joined("ann"), moderator("mo"))
    slugs = thread_by(ann, "Slugs", ["Help"])
    wait(1m)
    _ = thread_by(ann, "Seeds", ["Swap?"])
    wait(1m)
    reply_by(mo, slugs, "Try beer.")

    queued = mo.send(Server.patrol.queue())
    expect queued.map(it => "{it.title} {it.waiting} {it.for_me} {it.from_newcomers}")
      == ["Slugs 2 1 1", "Seeds 1 1 1"]
    expect mo.send(Server.patrol.count_for_me()) == 2
    expect offered_to(mo, slugs) == ["Help"]
  })
}

test "a long thread is offered twenty posts at a time" {
  play(() => {
    (ann, mo) = (joined("ann"), moderator("mo"))
    id = thread_by(mo, "Counting", ["0"])
    for number in 1..=23 { reply_by(ann, id, "{number}") }
    offered = mo.send(Server.patrol.run(id))
    expect (offered.posts.size, offered.to_check.size, offered.for_teammates) == (20, 23, 1)
    expect offered.posts[19].wording.body == "20"
    expect ann.send(Server.patrol.run(id)) fails e and e.message == "Only moderators can patrol."
  })
}

test "a long queue is drawn a hundred threads at a time" with test_tabs {
  play(() => {
    (ann, titles) = (joined("ann"), List.filled_by(120, i => "Pills {i}"))
    for title in titles { _ = thread_by(ann, title, ["Cheap"]) }
    tab = moderator("mo").open_tab("/patrol")
    expect tab.texts(css(".queued-title")) == titles[..100] and tab.is_visible("120 threads")
    tab.click("Show more")
    expect tab.texts(css(".queued-title")) == titles and not tab.is_visible("Show more")
  })
}

// ## Reports

test "a post waits since its oldest report or its unchecked wording, and counts once" {
  play(() => {
    (mo, reg, ann, sue) = (moderator("mo"), regular("reg"), joined("ann"), regular("sue"))
    slugs = thread_by(reg, "Slugs", ["Help", "You idiot"])
    clear_by(mo, slugs)
    wait(1h)
    seeds = thread_by(sue, "Seeds", ["Swap?"])
    wait(1h)
    ann.send(report_of(slugs, 2))
    wait(1h)
    sue.send(report_of(slugs, 2))
    ann.send(report_of(seeds, 1))
    expect queue_of(mo) == ["Seeds 10:00 1 1", "Slugs 11:00 1 1"]

    _ = reg.send(rewording(slugs, 2, "You idiot", "Well said"))
    _ = mo.send(hiding_of(seeds, 1))
    expect queue_of(mo) == ["Slugs 11:00 1 1"]
    chart = mo.send(Server.backlog.history(:day))
    expect chart[20..].map(point => point.waiting) == [0, 1, 2, 1]
    expect chart[23].longest_wait_minutes == 60

    mo.send(Server.patrol_log.undo(2))
    expect queue_of(mo) == ["Seeds 10:00 1 1", "Slugs 11:00 1 1"]
  })
}

test "a reported post is in the run of every moderator but its author" {
  play(() => {
    (mo, pat, ann) = (moderator("mo"), moderator("pat"), joined("ann"))
    id = thread_by(mo, "Rules", ["Be kind."])
    clear_by(pat, id)
    ann.send(report_of(id, 1, note: "He isn't"))
    report = copy pat.send(Server.patrol.run(id)).posts[0].reports[0]
    expect (report.reporter, report.reason, report.note) == ("ann", :abuse, some("He isn't"))
    expect report.replaced_wording is none and pat.send(Server.patrol.count_for_me()) == 1

    own = mo.send(Server.patrol.run(id))
    expect own.posts.is_empty() and own.to_answer.is_empty() and own.for_teammates == 1
    expect queue_of(mo) == ["Rules 09:00 1 1"] and mo.send(Server.patrol.count_for_me()) == 0
  })
}

test "a full run takes the reported posts first, and has them in the thread's order" {
  play(() => {
    (mo, pat, ann) = (moderator("mo"), moderator("pat"), joined("ann"))
    id = thread_by(regular("reg"), "Counting", ["Help"; 30])
    for number in [28, 25] { ann.send(report_of(id, number)) }
    expect seen_by(mo, id).map(seen => seen.number) == List.filled_by(18, i => i + 1) + [25, 28]
    expect mo.send(Server.patrol.run(id)).left_over == 10

    for number in reverse 6..=30 { pat.send(report_of(id, number)) }
    expect seen_by(mo, id).map(seen => seen.number) == List.filled_by(20, i => i + 6)
  })
}
