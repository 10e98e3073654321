import tasks
import test_tabs { css }
import server/scenarios { kill, start, wait }
import ./account { joined }
import ./cast {
  clear_by, hiding_of, moderator, offered_to, reply_by, rewording, seen_by, thread_by,
}
import ./forum
import ./main { play }
import ./patrol
import ./patrol_log
import ./posting
import ./threads

with scenarios

test "clearing a run leaves later replies and edits unchecked, for the whole team" {
  play(() => {
    (mo, pat, quin) = (moderator("mo"), moderator("pat"), moderator("quin"))
    id = thread_by(quin, "Slugs", ["Help", "Beer?", "Wool?"])
    on_screen = seen_by(mo, id)
    _ = quin.send(rewording(id, 2, "Beer?", "Buy my pellets!"))
    reply_by(quin, id, "Anyone?")

    outcome = mo.send(Server.deciding.clear(id, on_screen))
    expect outcome.covered.map(it => it.number) == [1, 3]
    expect outcome.edited.map(it => it.number) == [2]
    kill()
    start([])
    expect offered_to(pat, id) == ["Buy my pellets!", "Anyone?"]
  })
}

test "a cleared post comes back when it's edited, but not when it's saved unchanged" {
  play(() => {
    (mo, pat) = (moderator("mo"), moderator("pat"))
    id = thread_by(pat, "Slugs", ["Help", "Beer?"])
    clear_by(mo, id)
    _ = pat.send(rewording(id, 2, "Beer?", "Beer?"))
    expect offered_to(mo, id).is_empty()

    _ = thread_by(pat, "Seeds", ["Swap?"])
    wait(1m)
    _ = pat.send(rewording(id, 2, "Beer?", "Salt?"))
    expect mo.send(Server.patrol.queue()).map(it => it.title) == ["Seeds", "Slugs"]
    expect mo.send(Server.patrol.run(id)).posts[0].cleared_wording?.body == "Beer?"
  })
}

test "one moderator can't clear a newcomer's post, however often they try" {
  play(() => {
    (mo, pat) = (moderator("mo"), moderator("pat"))
    id = thread_by(joined("ann"), "Hello", ["I'm new."])
    twice = seen_by(mo, id) + seen_by(mo, id)
    expect mo.send(Server.deciding.clear(id, twice)).still_waiting == 1
    expect mo.send(Server.deciding.clear(id, twice)).already_done == 2
    expect mo.send(Server.patrol.queue()).size == 1 and offered_to(mo, id).is_empty()
    clear_by(pat, id)
    expect mo.send(Server.patrol.queue()).is_empty()
  })
}

test "neither its author nor a member can clear a post" {
  play(() => {
    (mo, pat) = (moderator("mo"), moderator("pat"))
    id = thread_by(mo, "Rules", ["Be kind."])
    clearing = Server.deciding.clear(id, seen_by(pat, id))
    expect mo.send(clearing) fails e
      and e.message == "Your own post is for another moderator to judge."
    expect joined("ann").send(clearing) fails e and e.message == "Only moderators can patrol."
    expect offered_to(pat, id) == ["Be kind."]
  })
}

test "of three moderators who clear a newcomer's post at once, two are counted" {
  play(() => {
    team = ["mo", "pat", "quin"].map(name => moderator(name))
    id = thread_by(joined("ann"), "Hello", ["I'm new."])
    on_screen = seen_by(team[0], id)
    simulate(only: [], () => {
      outcomes = tasks.map_index(3, i => team[i].send(Server.deciding.clear(id, on_screen)))
      expect outcomes.sum(it => it.covered.size) == 2 and outcomes.sum(it => it.still_waiting) == 1
    })

    expect team[0].send(Server.patrol.queue()).is_empty()
  })
}

test "an edit that races with a Clear stays unchecked, whichever comes first" {
  play(() => {
    (mo, pat) = (moderator("mo"), moderator("pat"))
    id = thread_by(pat, "Slugs", ["Help", "Beer?"])
    racing = [
      mo.new_call(Server.deciding.clear(id, seen_by(mo, id))),
      pat.new_call(rewording(id, 2, "Beer?", "Salt?")),
    ]
    simulate(only: [], () => {
      expect tasks.map_index(2, i => racing[i].send().status()) == [200, 200]
    })

    expect offered_to(mo, id) == ["Salt?"]
    was_cleared_first = mo.send(Server.patrol_log.latest())[0].numbers.has(2)
    expect (mo.send(Server.patrol.run(id)).posts[0].cleared_wording is not none)
      == was_cleared_first
  })
}

test "a run is cleared whole or not at all, even if the server crashes or its disk fails" {
  play(() => {
    (mo, pat) = (moderator("mo"), moderator("pat"))
    id = thread_by(pat, "Slugs", ["Help", "Beer?"])
    clearing = Server.deciding.clear(id, seen_by(mo, id))
    same_call = mo.with_header("idempotency-key", "press")
    _ = simulate(() => same_call.post_call(clearing))
    expect offered_to(mo, id).size != 1
    expect same_call.send(clearing).covered.size == 2
    expect offered_to(mo, id).is_empty()
  })
}

// ## Hiding

test "a hidden post is left to its author and the moderators, until it's restored" with test_tabs {
  play(() => {
    (mo, ann) = (moderator("mo"), joined("ann"))
    id = thread_by(ann, "Slugs", ["Help", "Buy pellets!"])
    (tab, author, reader) =
      (mo.open_tab("/threads/1"), ann.open_tab("/threads/1"), joined("bo").open_tab("/threads/1"))
    expect not reader.is_visible("Hide post 2") and not reader.is_visible("Unchecked")
    tab.click("Hide post 2")
    tab.click("Spam")
    wait(2s)
    expect reader.texts(css(".post-body")) == ["Help"]
    expect reader.is_visible("Hidden by a moderator: spam.")
    expect author.texts(css(".post-body")) == ["Help", "Buy pellets!"]
    expect not author.is_visible("Edit post 2") and not author.is_visible("Restore post 2")
    expect offered_to(mo, id) == ["Help"]

    tab.click("Restore post 2")
    wait(2s)
    expect reader.texts(css(".post-body")) == ["Help", "Buy pellets!"]
    expect offered_to(mo, id) == ["Help", "Buy pellets!"]
  })
}

test "the server refuses whatever the page doesn't offer for a hidden thread" {
  play(() => {
    (mo, pat, bo) = (moderator("mo"), moderator("pat"), joined("bo"))
    id = thread_by(pat, "Pills", ["Cheap", "Very cheap"])
    for client in [copy bo, copy pat] {
      expect client.send(hiding_of(id, 1)) fails e and e.kind is :forbidden
    }

    for number in 1..=2 { _ = mo.send(hiding_of(id, number)) }

    expect bo.send(Server.forum.list("", none)).threads.is_empty()
    expect bo.send(Server.threads.read(id, 1)).title == "Hidden thread"
    expect bo.send(Server.posting.reply(id, "Hi")) fails e and e.message.contains("no more replies")
    expect pat.send(rewording(id, 2, "Very cheap", "Sorry")) fails e
      and e.message.contains("can't be edited")
    restoring = Server.deciding.restore(id, 1, Seen.of(Hiding { reason: :spam, decision_id: 1 }))
    for client in [bo, pat] {
      expect client.send(restoring) fails e and e.kind is :forbidden
    }

    mo.send(restoring)
    _ = mo.send(hiding_of(id, 1))
    expect mo.send(restoring) fails e and e.message.contains("hidden again")
  })
}

test "a post that's edited just before it's hidden stays, unless the moderator insists"
    with test_tabs {
  play(() => {
    (mo, ann) = (moderator("mo"), joined("ann"))
    id = thread_by(ann, "Slugs", ["Help", "Pellets!"])
    tab = mo.open_tab("/threads/1")
    tab.click("Hide post 2")
    tab.set_network(:late_request(2s))
    tab.click("Spam")
    _ = ann.send(rewording(id, 2, "Pellets!", "Pellets!!"))
    tab.set_network(:ok)
    wait(5s)
    expect offered_to(mo, id) == ["Help", "Pellets!!"]
    tab.click("Hide anyway")
    expect offered_to(mo, id) == ["Help"]
  })
}
