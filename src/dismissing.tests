// What Clear, Hide and Undo do to reports.
import calls { Seen }
import tasks
import test_tabs { css }
import server/scenarios { kill, start, wait }
import ./account { joined, signed_in }
import ./cast {
  clear_by, clearing_by, moderator, offered_to, queue_of, regular, report_of, reporters_in,
  rewording, seen_by, thread_by,
}
import ./deciding
import ./main { play }
import ./patrol
import ./patrol_log
import ./people { invited }
import ./post { Hiding }

with scenarios

test "undoing a dismissal reopens the report as it was, and leaves an earlier check"
    with test_tabs {
  play(() => {
    (mo, pat, (ann, ann_id)) = (moderator("mo"), moderator("pat"), invited("ann"))
    id = thread_by(regular("reg"), "Slugs", ["You idiot"])
    clear_by(mo, id)
    wait(2h)
    ann.send(report_of(id, 1))
    wait(1h)
    clear_by(mo, id)
    expect queue_of(pat).is_empty()

    tab = mo.open_tab("/log")
    expect tab.texts(css("tbody tr"))[..2] == [
      "Slugs #1 1 report dismissed Dismissed mo now Undo",
      "Slugs #1 Checked mo 3 hours ago Undo",
    ]
    tab.click(css("tbody tr:first-child button"))
    expect queue_of(pat) == ["Slugs 11:00 1 1"]
    expect pat.send(Server.patrol.run(id)).posts[0].checked_by == ["mo"]

    signed_in("admin").send(Server.people.set_disabled(ann_id, true))
    kill()
    start([])
    expect queue_of(pat) == ["Slugs 11:00 1 1"] and reporters_in(pat, id) == ["ann"]
    clear_by(pat, id)
    expect queue_of(mo).is_empty()
  })
}

test "one moderator dismisses the report of a newcomer's post, and that isn't a second check" {
  play(() => {
    (mo, pat, ann) = (moderator("mo"), moderator("pat"), joined("ann"))
    id = thread_by(ann, "Hello", ["I'm new."])
    clear_by(mo, id)
    regular("sue").send(report_of(id, 1))
    outcome = mo.send(clearing_by(mo, id))
    expect (outcome.dismissed.size, outcome.covered.size, outcome.already_done) == (1, 0, 0)
    expect queue_of(mo) == ["Hello 09:00 1 0"] and offered_to(mo, id).is_empty()
    expect offered_to(pat, id) == ["I'm new."] and reporters_in(pat, id).is_empty()

    clear_by(pat, id)
    regular("reg").send(report_of(id, 1))
    expect queue_of(mo) == ["Hello 09:00 1 1"]
    clear_by([copy mo, pat][each(0, 1)], id)
    expect queue_of(mo).is_empty()
  })
}

test "a Clear leaves a report that came after it was drawn, and its Undo leaves a teammate's work" {
  play(() => {
    (mo, pat, ann, sue) = (moderator("mo"), moderator("pat"), joined("ann"), regular("sue"))
    id = thread_by(regular("reg"), "Slugs", ["You idiot"])
    wait(1h)
    ann.send(report_of(id, 1))
    clearing = clearing_by(mo, id)
    wait(5m)
    sue.send(report_of(id, 1))
    _ = mo.send(clearing)
    expect pat.send(Server.patrol.run(id)).posts[0].checked_by == ["mo"]
    expect queue_of(pat) == ["Slugs 10:05 1 1"] and reporters_in(pat, id) == ["sue"]

    clear_by(pat, id)
    mo.send(Server.patrol_log.undo(1))
    expect queue_of(pat) == ["Slugs 09:00 1 1"] and reporters_in(pat, id) == ["ann"]
  })
}

test "an edit closes no report, a Clear of the old wording dismisses none, and nor does hiding" {
  play(() => {
    (mo, pat, reg, ann) = (moderator("mo"), moderator("pat"), regular("reg"), joined("ann"))
    id = thread_by(reg, "Slugs", ["Help", "You idiot"])
    clear_by(mo, id)
    wait(1h)
    ann.send(report_of(id, 2))
    clearing = clearing_by(mo, id)
    wait(30m)
    _ = reg.send(rewording(id, 2, "You idiot", "Well said"))
    outcome = mo.send(clearing)
    expect outcome.decision_id is none and outcome.edited.size == 1
    expect queue_of(pat) == ["Slugs 10:00 1 1"] and offered_to(pat, id) == ["Well said"]

    ann.send(report_of(id, 2, revision: 2))
    reports = copy pat.send(Server.patrol.run(id)).posts[0].reports
    expect reports.map(it => it.replaced_wording?.body) == [some("You idiot"), none]

    late = clearing_by(mo, id)
    _ = pat.send(Server.deciding.hide(id, seen_by(pat, id), :abuse))
    expect mo.send(late).decision_id is none and queue_of(mo).is_empty()
    mo.send(Server.deciding.restore(id, 2, Seen.of(Hiding { reason: :abuse, decision_id: 2 })))
    expect queue_of(pat) == ["Slugs 10:00 1 1"]
    expect pat.send(Server.patrol.run(id)).posts[0].reports == reports
  })
}

test "neither its author nor a member can dismiss a post's report, and a repeat doesn't reopen it" {
  play(() => {
    (mo, pat, ann) = (moderator("mo"), moderator("pat"), joined("ann"))
    id = thread_by(mo, "Rules", ["Be kind."])
    clear_by(pat, id)
    ann.send(report_of(id, 1))
    drawn = pat.send(Server.patrol.run(id)).to_answer
    for clearing in [clearing_by(pat, id), Server.deciding.clear(id, [], drawn)] {
      expect mo.send(clearing) fails e and e.message.contains("Your own post")
      expect ann.send(clearing) fails e and e.message == "Only moderators can patrol."
    }

    expect reporters_in(pat, id) == ["ann"]
    clear_by(pat, id)
    ann.send(report_of(id, 1, note: "Look again"))
    expect queue_of(pat).is_empty()
  })
}

test "when two Clears race with a second report, the first is dismissed once and the second stays" {
  play(() => {
    (mo, pat, sue) = (moderator("mo"), moderator("pat"), joined("sue"))
    id = thread_by(regular("reg"), "Slugs", ["You idiot"])
    joined("ann").send(report_of(id, 1))
    racing = [
      mo.new_call(clearing_by(mo, id)),
      pat.new_call(clearing_by(pat, id)),
      sue.new_call(report_of(id, 1)),
    ]
    simulate(only: [], () => {
      expect tasks.map_index(3, i => racing[i].send().status()) == [200, 200, 200]
    })

    expect reporters_in(mo, id) == ["sue"]
    expect mo.send(Server.patrol_log.latest()).map(it => (it.covered, it.dismissed)) == [(1, 1)]
  })
}

test "a Clear's check and its dismissal are saved together, even if the server crashes" {
  play(() => {
    mo = moderator("mo")
    id = thread_by(regular("reg"), "Slugs", ["You idiot"])
    joined("ann").send(report_of(id, 1))
    clearing = clearing_by(mo, id)
    _ = simulate(() => mo.post_call(clearing))
    run = mo.send(Server.patrol.run(id))
    expect run.to_check.size == run.to_answer.size
  })
}
