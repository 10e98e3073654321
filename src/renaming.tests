// Changing someone's name.
import test_tabs { css }
import server/scenarios
import ./account { joined }
import ./cast { hiding_of, moderator, reply_by, thread_by }
import ./main { play }

with scenarios

test "a moderator takes the spam out of a disabled account's name" with test_tabs {
  play(() => {
    (mo, reg) = (moderator("mo"), joined("reg"))
    id = thread_by(reg, "Slugs", ["Help"])
    reply_by(joined("buy-pills"), id, "Cheap")
    _ = mo.send(hiding_of(id, 2))

    tab = mo.open_tab("/people")
    tab.click("Change buy-pills@example.com")
    tab.click("Disable account")
    tab.click("Change buy-pills@example.com")
    tab.click("Rename")
    for name in [Text(" "), "x".repeat(101)] {
      tab.type("New name", name)
      tab.click("Save")
      expect tab.is_visible("Enter a name of up to 100 characters.")
    }

    tab.type("New name", "Removed")
    tab.click("Save")
    tab.click("Log")
    expect tab.texts(css("tbody tr")) == [
      "Removed From “buy-pills” to “Removed” Renamed mo now",
      "Slugs #2 Hid as spam mo now Undo",
    ]

    for address in ["/threads/1", "/"] {
      reader = reg.open_tab(address)
      expect reader.has_text(css("main"), "Removed")
      expect not reader.received_text().contains("buy-pills")
    }
  })
}
