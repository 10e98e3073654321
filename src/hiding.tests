// The page's ways to hide a post.
import test_tabs { BrowserTab }
import server/scenarios { wait }
import ../site/src/viewport { Viewport }
import ./account { joined }
import ./cast { TallWindow, moderator, offered_to, rewording, thread_by }
import ./main { play }
import ./threads
import ./patrol_log

with scenarios, test_tabs, Viewport = TallWindow {}

fn pick_reason(tab: BrowserTab, number: Int, reason: Str) {
  tab.click("Hide post {number}")
  tab.click(reason)
  wait(1s)
}

test "a post can be hidden while the last press is still on its way" {
  play(() => {
    mo = moderator("mo")
    id = thread_by(joined("ann"), "Slugs", ["Help", "Pills", "Loans"])
    tab = mo.open_tab("/patrol/{id}")
    tab.set_network(:late_request(3s), only: "deciding")
    for number in 2..=3 { pick_reason(tab, number, "Spam") }
    wait(10s)
    expect offered_to(mo, id) == ["Help"]
  })
}

type EarlierPress = clear_run | hide_in_run | hide_in_thread

test "every Hide takes effect, whatever came just before it and whatever the network does" {
  play(() => {
    (mo, earlier) = (moderator("mo"), EarlierPress.all[each(0..3)])
    id = thread_by(joined("ann"), "Slugs", ["Help", "Pills", "You fools"])
    tab = mo.open_tab(if earlier is :hide_in_thread { "/threads/1" } else { "/patrol/1" })
    wait(1s)
    tab.set_network(each(:late_request(5s), :lost_request(3), :lost_reply(3)), only: "deciding")
    if earlier is :clear_run { tab.press("c") } else { pick_reason(tab, 2, "Spam") }
    pick_reason(tab, 3, "Abuse")
    wait(45s)
    expect mo.send(Server.threads.read(id, 1)).posts[2].hidden_for == :abuse
    expect mo.send(Server.patrol_log.latest()).size == 2
    if earlier is :clear_run { expect tab.address() == "/patrol" }
  })
}

test "a post that's edited while its Hide menu is open isn't hidden unasked" {
  play(() => {
    (mo, ann) = (moderator("mo"), joined("ann"))
    id = thread_by(ann, "Slugs", ["Help", "Ring 555 0100"])
    tab = mo.open_tab("/threads/{id}")
    tab.click("Hide post 2")
    _ = ann.send(rewording(id, 2, "Ring 555 0100", "Ask me on Sunday"))
    wait(200ms)
    tab.click("Personal details")
    expect offered_to(mo, id) == ["Help", "Ask me on Sunday"]
  })
}

type EditTime = before_menu | in_menu | after_press

test "on either screen, Hide asks about an edit whenever that comes, and obeys the answer" {
  play(() => {
    (mo, ann, time) = (moderator("mo"), joined("ann"), EditTime.all[each(0..3)])
    id = thread_by(ann, "Slugs", ["Help", "Pills"])
    tab = mo.open_tab(each("/patrol/1", "/threads/1"))
    for now in EditTime.all {
      if now is :in_menu { tab.click("Hide post 2") }
      if now is :after_press {
        tab.set_network(:late_request(3s), only: "deciding")
        tab.click("Spam")
      }

      if now == time { _ = ann.send(rewording(id, 2, "Pills", "Sorry")) }
      wait(1s)
    }

    tab.set_network(:ok)
    wait(5s)
    expect offered_to(mo, id) == ["Help", "Sorry"]
    if each(true, false) {
      tab.click("Hide anyway")
    } else {
      tab.click("Read it first")
      if tab.is_visible("Show the latest") { tab.click("Show the latest") }
      wait(1s)
      expect offered_to(mo, id) == ["Help", "Sorry"]
      pick_reason(tab, 2, "Spam")
    }

    expect offered_to(mo, id) == ["Help"]
  })
}
