import calls { Seen }
import test_tabs { css }
import server/scenarios { kill, start, wait }
import ../site/src/viewport { Viewport }
import ./account { joined }
import ./cast {
  TallWindow, clear_by, hiding_of, moderator, offered_to, reply_by, rewording, thread_by,
}
import ./deciding
import ./main { play }
import ./people { invited }
import ./post { Hiding }
import ./standing { Trust }

with scenarios, Viewport = TallWindow {}

test "a toast takes back the press that it reports" with test_tabs {
  play(() => {
    (mo, pat) = (moderator("mo"), moderator("pat"))
    id = thread_by(pat, "Slugs", ["Help", "Beer?"])
    tab = mo.open_tab("/patrol/{id}")
    wait(1s)
    tab.click(each("Clear 2 posts", "Hide 2 posts"))
    wait(2s)
    expect offered_to(mo, id).is_empty()
    tab.click("Undo")
    expect offered_to(mo, id) == ["Help", "Beer?"]
  })
}

test "the log lists the team's presses, and undoing one leaves a teammate's check" with test_tabs {
  play(() => {
    (mo, pat) = (moderator("mo"), moderator("pat"))
    id = thread_by(joined("ann"), "Hello", ["I'm new."])
    tab = mo.open_tab("/log")
    expect tab.is_visible("Nothing has been cleared or hidden yet.")
    clear_by(mo, id)
    clear_by(pat, id)
    wait(2s)
    tab.click("Undo in Hello")
    expect tab.texts(css("tbody td")).filter(cell => not cell.is_empty())
      == ["Hello", "#1", "Checked", "pat", "now", "Hello", "#1", "Checked", "mo", "now", "Undone"]
    expect mo.send(Server.patrol.run(id)).posts[0].checked_by == ["pat"]
    expect mo.send(Server.patrol_log.undo(1)) fails e and e.message.contains("undone already")
    expect mo.send(Server.patrol_log.undo(2)) fails e and e.message.contains("did yourself")
  })
}

test "a late undo doesn't bring back a post that a teammate has hidden since" {
  play(() => {
    (mo, pat) = (moderator("mo"), moderator("pat"))
    id = thread_by(joined("ann"), "Pills", ["Cheap"])
    _ = mo.send(hiding_of(id, 1))
    pat.send(Server.deciding.restore(id, 1, Seen.of(Hiding { reason: :spam, decision_id: 1 })))
    _ = pat.send(hiding_of(id, 1))
    mo.send(Server.patrol_log.undo(1))
    expect offered_to(mo, id).is_empty()
  })
}

test "an undo that comes after an edit leaves a teammate's clearing of an earlier wording" {
  play(() => {
    (mo, pat, quin) = (moderator("mo"), moderator("pat"), moderator("quin"))
    id = thread_by(pat, "Slugs", ["Help"])
    reply_by(quin, id, "Beer?")
    clear_by(pat, id)
    _ = quin.send(rewording(id, 2, "Beer?", "Salt?"))
    clear_by(mo, id)
    _ = quin.send(rewording(id, 2, "Salt?", "Wool?"))

    mo.send(Server.patrol_log.undo(2))
    expect pat.send(Server.patrol.run(id)).posts[0].cleared_wording?.body == "Beer?"
    expect mo.send(Server.people.list()).sum(person => person.cleared_posts) == 1

    pat.send(Server.patrol_log.undo(1))
    expect pat.send(Server.patrol.run(id)).posts[0].cleared_wording is none
    expect mo.send(Server.people.list()).sum(person => person.cleared_posts) == 0
  })
}

test "the log has each standing that's set by hand, with no Undo, and keeps it through a restart"
    with test_tabs {
  play(() => {
    (mo, pat, (_, ann_id)) = (moderator("mo"), moderator("pat"), invited("ann"))
    for trust in [Trust.automatic, :always_regular, :always_regular, :automatic] {
      mo.send(Server.people.set_trust(ann_id, trust))
      wait(1h)
    }

    kill()
    start([])
    for client in [mo, pat] {
      expect client.open_tab("/log").texts(css("tbody tr")) == [
        "ann To automatic Set standing mo 1 hour ago",
        "ann To regular Set standing mo 3 hours ago",
      ]
    }
  })
}

test "the log shows a check between the standings that were set round it" with test_tabs {
  play(() => {
    (mo, (ann, ann_id)) = (moderator("mo"), invited("ann"))
    mo.send(Server.people.set_trust(ann_id, :always_regular))
    clear_by(mo, thread_by(ann, "Hello", ["I'm new."]))
    mo.send(Server.people.set_trust(ann_id, :always_newcomer))
    expect mo.open_tab("/log").texts(css("tbody tr")) == [
      "ann To newcomer Set standing mo now",
      "Hello #1 Checked mo now Undo",
      "ann To regular Set standing mo now",
    ]
  })
}

test "a standing stays in the log, however many entries follow it" with test_tabs {
  set_time_limit(2m)
  play(() => {
    (mo, (_, ann_id), (_, bo_id)) = (moderator("mo"), invited("ann"), invited("bo"))
    mo.send(Server.people.set_trust(ann_id, :always_regular))
    for i in 1..=201 { mo.send(Server.people.set_trust(bo_id, Trust.all[i % 3])) }
    tab = mo.open_tab("/log")
    tab.type(css("input[type=search]"), "ann")
    wait(1s)
    expect tab.texts(css("tbody tr")) == ["ann To regular Set standing mo now"]
  })
}
