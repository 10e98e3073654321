// Changing someone's name.
import test_tabs { css }
import server/scenarios
import ./account { joined, signed_in }
import ./cast { hiding_of, moderator, reply_by, thread_by }
import ./main { play }
import ./patrol_log
import ./people
import ./roles { Role }

with scenarios

test "a moderator takes the spam out of a disabled account's name" with test_tabs {
  play(() => {
    (mo, reg) = (moderator("mo"), joined("reg"))
    id = thread_by(reg, "Slugs", ["Help"])
    reply_by(joined("buy-pills"), id, "Cheap")
    _ = mo.send(hiding_of(id, 2))

    tab = mo.open_tab("/people")
    tab.click("Change buy-pills@example.com")
    tab.click("Disable account")
    tab.click("Change buy-pills@example.com")
    tab.click("Rename")
    for name in [Text(" "), "x".repeat(101)] {
      tab.type("New name", name)
      tab.click("Save")
      expect tab.is_visible("Enter a name of up to 100 characters.")
    }

    tab.type("New name", "Removed")
    tab.click("Save")
    tab.click("Log")
    expect tab.texts(css("tbody tr")) == [
      "Removed From “buy-pills” to “Removed” Renamed mo now",
      "Slugs #2 Hid as spam mo now Undo",
    ]

    for address in ["/threads/1", "/"] {
      reader = reg.open_tab(address)
      expect reader.has_text(css("main"), "Removed")
      expect not reader.received_text().contains("buy-pills")
    }
  })
}

test "a second invitation renames only someone of a lower role, and logs that" {
  play(() => {
    (admin, role) = (signed_in("admin"), Role.all[each(0..3)])
    for _ in 0..2 {
      admin.send(Server.people.invite("Ann", "ann@example.com", role))
    }

    admin.send(Server.people.invite("Amy", "ann@example.com", role))

    invitees = admin.send(Server.people.list()).filter(person => person.is_invited)
    expect invitees.map(it => it.name) == [if role is :admin { "Ann" } else { "Amy" }]

    // The entry outlasts the invitation.
    admin.send(Server.people.withdraw(invitees[0].id))
    logged = admin.send(Server.patrol_log.account_changes()).map(entry => entry.member)
    expect if role is :admin { logged.is_empty() } else { logged == ["Ann"] }
  })
}
