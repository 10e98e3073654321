// What a moderator is told when they leave the page after a press.
import test_tabs { BrowserTab }
import server/scenarios { wait }
import ../site/src/viewport { Viewport }
import ./account { joined }
import ./cast { TallWindow, moderator, offered_to, rewording, thread_by }
import ./main { play }

with scenarios, test_tabs, Viewport = TallWindow {}

// Reloads the page, and says whether it warned on leaving, and then whether it did afterward.
fn warnings_on_reload(tab: BrowserTab) -> (Bool, Bool) {
  tab.reload()
  (tab.browser_messages().has("Leave site?"), tab.screen().contains("may not have been saved"))
}

test "a saved press offers Undo, and brings no warning on a reload" {
  play(() => {
    (mo, pat) = (moderator("mo"), moderator("pat"))
    id = thread_by(pat, "Slugs", ["Help"])
    tab = mo.open_tab("/patrol/{id}")
    wait(1s)
    tab.click(each("Clear 1 post", "Hide 1 post"))
    wait(each(0s, 7s))
    expect tab.is_visible("Undo")
    expect warnings_on_reload(tab) == (false, false)

    tab.visit("/log")
    tab.click("Undo in Slugs")
    expect offered_to(mo, id) == ["Help"]
  })
}

test "nor does a Hide that's still asking about an edit" {
  play(() => {
    ann = joined("ann")
    id = thread_by(ann, "Slugs", ["Help", "Pills"])
    tab = moderator("mo").open_tab("/patrol/{id}")
    wait(1s)
    tab.set_network(:late_request(2s), only: "deciding")
    tab.click("Hide 2 posts")
    _ = ann.send(rewording(id, 2, "Pills", "Sorry"))
    wait(3s)
    expect tab.is_visible("Hide anyway")
    expect warnings_on_reload(tab) == (false, false)
  })
}

test "a press or an Undo that's still on its way does bring the warning" {
  play(() => {
    id = thread_by(moderator("pat"), "Slugs", ["Help"])
    (tab, is_undo) = (moderator("mo").open_tab("/patrol/{id}"), each(false, true))
    wait(1s)
    if is_undo { tab.click("Clear 1 post") }
    wait(1s)
    tab.set_network(:late_request(20s), only: if is_undo { "patrol_log" } else { "deciding" })
    tab.click(if is_undo { "Undo" } else { "Clear 1 post" })
    expect warnings_on_reload(tab) == (true, true)
    wait(30s)
  })
}
