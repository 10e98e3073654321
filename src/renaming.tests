// Changing someone's name.
import tasks
import test_tabs { css }
import server/scenarios
import ./account { joined, signed_in }
import ./account_change { Setting }
import ./cast { hiding_of, moderator, name_change, reply_by, thread_by }
import ./main { play }
import ./patrol_log
import ./people { invited }
import ./roles { Role }

with scenarios

test "a moderator takes the spam out of a disabled account's name" with test_tabs {
  play(() => {
    (mo, reg) = (moderator("mo"), joined("reg"))
    id = thread_by(reg, "Slugs", ["Help"])
    reply_by(joined("buy-pills"), id, "Cheap")
    _ = mo.send(hiding_of(id, 2))

    tab = mo.open_tab("/people")
    tab.click("Change buy-pills@example.com")
    tab.click("Disable account")
    tab.click("Change buy-pills@example.com")
    tab.click("Rename")
    for name in [Text(" "), "x".repeat(101)] {
      tab.type("New name", name)
      tab.click("Save")
      expect tab.is_visible("Enter a name of up to 100 characters.")
    }

    tab.type("New name", "Removed")
    tab.click("Save")
    tab.click("Log")
    expect tab.texts(css("tbody tr")) == [
      "Removed From “buy-pills” to “Removed” Renamed mo now",
      "Slugs #2 Hid as spam mo now Undo",
    ]

    for address in ["/threads/1", "/"] {
      reader = reg.open_tab(address)
      expect reader.has_text(css("main"), "Removed")
      expect not reader.received_text().contains("buy-pills")
    }
  })
}

test "each role can rename just those below it, and only a real change is logged" {
  play(() => {
    (role, their_role) = (Role.all[each(0..3)], Role.all[each(0..3)])
    ((ann, ann_id), (bo, bo_id)) = (invited("ann", role), invited("bo", their_role))
    is_higher = role.rank() > their_role.rank()
    for call in [name_change(bo_id, "bo", "bo"), name_change(bo_id, "bo", "Bob")] {
      expect ann.post_call(call).status() == if is_higher { 200 } else { 403 }
    }

    expect ann.post_call(name_change(ann_id, "ann", "Amy")).status() == 403
    expect bo.send(Server.account.my_name()) == if is_higher { "Bob" } else { "bo" }
    expect signed_in("admin").send(Server.patrol_log.account_changes()).size
      == if is_higher { 1 } else { 0 }
  })
}

test "an admin isn't offered to rename another" with test_tabs {
  play(() => {
    _ = (invited("ann", :admin), moderator("mo"))
    (tab, name) = (signed_in("admin").open_tab("/people"), each("ann", "mo"))
    tab.click("Change {name}@example.com")
    expect tab.is_visible("Rename") == (name == "mo")
  })
}

test "of two moderators who rename someone at once, one is refused and the other is logged" {
  play(() => {
    (mo, pat, (ann, id)) = (moderator("mo"), moderator("pat"), invited("ann"))
    racing = [
      mo.new_call(name_change(id, "ann", "Amy")),
      pat.new_call(name_change(id, "ann", "Ada")),
    ]
    expect tasks.map_index(2, i => racing[i].send().status()).count(it => it == 200) == 1
    expect mo.send(Server.patrol_log.account_changes()).map(entry => entry.setting)
      == [Setting.name(ann.send(Server.account.my_name()))]
  })
}

test "a second invitation renames only someone of a lower role, and logs that" {
  play(() => {
    (admin, role) = (signed_in("admin"), Role.all[each(0..3)])
    for _ in 0..2 {
      admin.send(Server.people.invite("Ann", "ann@example.com", role))
    }

    admin.send(Server.people.invite("Amy", "ann@example.com", role))

    invitees = admin.send(Server.people.list()).filter(person => person.is_invited)
    expect invitees.map(it => it.name) == [if role is :admin { "Ann" } else { "Amy" }]

    // The entry outlasts the invitation.
    admin.send(Server.people.withdraw(invitees[0].id))
    logged = admin.send(Server.patrol_log.account_changes()).map(entry => entry.member)
    expect if role is :admin { logged.is_empty() } else { logged == ["Ann"] }
  })
}
