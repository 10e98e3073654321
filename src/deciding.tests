import tasks
import server/scenarios { kill, start, wait }
import ./account { joined }
import ./cast { clear_by, moderator, offered_to, reply_by, seen_by, thread_by }
import ./main { play }
import ./patrol
import ./posting { rewording }

with scenarios

test "clearing a run leaves later replies and edits unchecked, for the whole team" {
  play(() => {
    (mo, pat, quin) = (moderator("mo"), moderator("pat"), moderator("quin"))
    id = thread_by(quin, "Slugs", ["Help", "Beer?", "Wool?"])
    on_screen = seen_by(mo, id)
    _ = quin.send(rewording(id, 2, "Beer?", "Buy my pellets!"))
    reply_by(quin, id, "Anyone?")

    outcome = mo.send(Server.deciding.clear(id, on_screen))
    expect outcome.covered.map(it => it.number) == [1, 3]
    expect outcome.edited.map(it => it.number) == [2]
    kill()
    start([])
    expect offered_to(pat, id) == ["Buy my pellets!", "Anyone?"]
  })
}

test "a cleared post comes back when it's edited, but not when it's saved unchanged" {
  play(() => {
    (mo, pat) = (moderator("mo"), moderator("pat"))
    id = thread_by(pat, "Slugs", ["Help", "Beer?"])
    clear_by(mo, id)
    _ = pat.send(rewording(id, 2, "Beer?", "Beer?"))
    expect offered_to(mo, id).is_empty()

    _ = thread_by(pat, "Seeds", ["Swap?"])
    wait(1m)
    _ = pat.send(rewording(id, 2, "Beer?", "Salt?"))
    expect mo.send(Server.patrol.queue()).map(it => it.title) == ["Seeds", "Slugs"]
    expect mo.send(Server.patrol.run(id)).posts[0].cleared_wording?.body == "Beer?"
  })
}

test "one moderator can't clear a newcomer's post, however often they try" {
  play(() => {
    (mo, pat) = (moderator("mo"), moderator("pat"))
    id = thread_by(joined("ann"), "Hello", ["I'm new."])
    twice = seen_by(mo, id) + seen_by(mo, id)
    expect mo.send(Server.deciding.clear(id, twice)).still_waiting == 1
    expect mo.send(Server.deciding.clear(id, twice)).already_done == 2
    expect mo.send(Server.patrol.queue()).size == 1 and offered_to(mo, id).is_empty()
    clear_by(pat, id)
    expect mo.send(Server.patrol.queue()).is_empty()
  })
}

test "neither its author nor a member can clear a post" {
  play(() => {
    (mo, pat) = (moderator("mo"), moderator("pat"))
    id = thread_by(mo, "Rules", ["Be kind."])
    clearing = Server.deciding.clear(id, seen_by(pat, id))
    expect mo.send(clearing) fails e
      and e.message == "Your own post is for another moderator to judge."
    expect joined("ann").send(clearing) fails e and e.message == "Only moderators can patrol."
    expect offered_to(pat, id) == ["Be kind."]
  })
}

test "of three moderators who clear a newcomer's post at once, two are counted" {
  play(() => {
    team = ["mo", "pat", "quin"].map(name => moderator(name))
    id = thread_by(joined("ann"), "Hello", ["I'm new."])
    on_screen = seen_by(team[0], id)
    simulate(only: [], () => {
      outcomes = tasks.map_index(3, i => team[i].send(Server.deciding.clear(id, on_screen)))
      expect outcomes.sum(it => it.covered.size) == 2 and outcomes.sum(it => it.still_waiting) == 1
    })

    expect team[0].send(Server.patrol.queue()).is_empty()
  })
}

test "a run is cleared whole or not at all, even if the server crashes or its disk fails" {
  play(() => {
    (mo, pat) = (moderator("mo"), moderator("pat"))
    id = thread_by(pat, "Slugs", ["Help", "Beer?"])
    clearing = Server.deciding.clear(id, seen_by(mo, id))
    same_call = mo.with_header("idempotency-key", "press")
    _ = simulate(() => same_call.post_call(clearing))
    expect offered_to(mo, id).size != 1
    expect same_call.send(clearing).covered.size == 2
    expect offered_to(mo, id).is_empty()
  })
}
