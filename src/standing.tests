import test_tabs { css }
import server/scenarios { TestClient }
import ./account { joined, signed_in }
import ./cast { clear_by, hiding_of, moderator, reply_by, rewording, thread_by }
import ./main { play }
import ./patrol
import ./people { invited }
import ./roles { Role }
import ./threads

with scenarios

fn checks_needed_in(client: TestClient, thread_id: Int) -> List<Int> {
  client.send(Server.patrol.run(thread_id)).posts.map(post => post.checks_needed)
}

test "five cleared posts make a regular, and a hidden one stops counting" {
  play(() => {
    (mo, pat, ann) = (moderator("mo"), moderator("pat"), joined("ann"))
    id = thread_by(ann, "Counting", ["1", "2", "3", "4"])
    clear_by(mo, id)
    clear_by(pat, id)
    reply_by(ann, id, "5")
    expect checks_needed_in(mo, id) == [2]

    clear_by(mo, id)
    clear_by(pat, id)
    reply_by(ann, id, "6")
    _ = mo.send(hiding_of(id, 2))
    reply_by(ann, id, "7")
    expect checks_needed_in(mo, id) == [1, 2]
  })
}

test "a moderator sets someone's standing, but not for posts that already wait" with test_tabs {
  play(() => {
    (mo, (ann, ann_id)) = (moderator("mo"), invited("ann"))
    expect ann.send(Server.people.set_trust(ann_id, :always_regular)) fails e
      and e.kind is :forbidden
    id = thread_by(ann, "Hello", ["I'm new."])

    tab = mo.open_tab("/people")
    tab.click("Change ann@example.com")
    tab.click("Treat as a regular")
    expect tab.texts(css("tbody .badge")) == ["Moderator", "Admin", "Regular", "Moderator"]
    for _ in 0..5 { reply_by(ann, id, "Thanks!") }
    expect checks_needed_in(mo, id) == [2, 1, 1, 1, 1, 1]

    clear_by(mo, id)
    tab.reload()
    expect tab.texts(css("tbody td:nth-child(4)")) == ["0", "5", "0"]
    tab.click("Change ann@example.com")
    tab.click("Treat as a newcomer")
    reply_by(ann, id, "Oh.")
    expect checks_needed_in(mo, id) == [2]
  })
}

test "a moderator can't make themselves a regular, ready for when they leave the team" {
  play(() => {
    (mo, mo_id) = invited("mo", :moderator)
    expect mo.send(Server.people.set_trust(mo_id, :always_regular)) fails e and e.kind is :forbidden
  })
}

test "each role can set the standing of just those below it" {
  play(() => {
    (role, their_role) = (Role.all[each(0..3)], Role.all[each(0..3)])
    ((ann, ann_id), (_, bo_id)) = (invited("ann", role), invited("bo", their_role))
    for trust in Trust.all {
      expect ann.post_call(Server.people.set_trust(bo_id, trust)).status()
        == if role.rank() > their_role.rank() { 200 } else { 403 }
      expect ann.post_call(Server.people.set_trust(ann_id, trust)).status() == 403
    }
  })
}

type Rise = by_hand | by_cleared_posts | to_moderator

test "a newcomer's post needs two moderators, even if its author rises and then edits it" {
  play(() => {
    (mo, pat, (ann, ann_id)) = (moderator("mo"), moderator("pat"), invited("ann"))
    id = thread_by(pat, "Slugs", ["Help"])
    reply_by(ann, id, "Beer")
    clear_by(mo, id)
    match Rise.all[each(0..3)] {
      :by_hand => mo.send(Server.people.set_trust(ann_id, :always_regular))
      :by_cleared_posts => {
        other_id = thread_by(ann, "Counting", ["1", "2", "3", "4", "5"])
        clear_by(mo, other_id)
        clear_by(pat, other_id)
      }
      :to_moderator => signed_in("admin").send(Server.people.set_role(ann_id, :moderator))
    }

    _ = ann.send(rewording(id, 2, "Beer", "Beer."))
    clear_by(mo, id)
    expect checks_needed_in(pat, id) == [2]
    clear_by(pat, id)
    expect not pat.send(Server.threads.read(id, 1)).posts[1].is_waiting

    _ = ann.send(rewording(id, 2, "Beer.", "Beer!"))
    expect checks_needed_in(mo, id) == [1]
    clear_by(mo, id)
    expect not pat.send(Server.threads.read(id, 1)).posts[1].is_waiting
  })
}

test "only moderators see the Newcomer badge, and everyone sees the Moderator badge"
    with test_tabs {
  play(() => {
    (mo, pat, ann, (reg, reg_id)) =
      (moderator("mo"), moderator("pat"), joined("ann"), invited("reg"))
    mo.send(Server.people.set_trust(reg_id, :always_regular))
    id = thread_by(ann, "Slugs", ["Help"])
    reply_by(reg, id, "Beer?")
    reply_by(mo, id, "Wool?")

    (address, badges) = ("/threads/{id}", css(".author + .badge"))
    expect pat.open_tab(address).texts(badges) == ["Newcomer", "Moderator"]
    for member in [ann, reg] {
      expect member.open_tab(address).texts(badges) == ["Moderator"]
    }
  })
}
