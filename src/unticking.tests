// What a moderator has unticked, when they look elsewhere and come back.
import test_tabs { BrowserTab, css }
import server/scenarios { wait }
import ../site/src/viewport { Viewport }
import ./account { joined }
import ./cast { TallWindow, moderator, offered_to, regular, reply_by, thread_by }
import ./dismissing { reporters_in }
import ./main { play }
import ./posting { rewording }
import ./reporting { report_of }

with scenarios, test_tabs, Viewport = TallWindow {}

const queue_row = ".queue [href='/patrol/1']"

// Gives the page time to settle afterward, as someone who reads it would.
fn press(tab: BrowserTab, label: Str) {
  tab.click(label)
  wait(2s)
}

fn ticks(tab: BrowserTab) -> List<Bool> {
  [1, 2, 3].map(number => tab.is_checked("Include post {number}"))
}

test "a post is still unticked after Back, for that moderator alone" {
  play(() => {
    (mo, pat, ann) = (moderator("mo"), moderator("pat"), joined("ann"))
    id = thread_by(regular("reg"), "Slugs", ["Help"])
    for body in ["Pills", "More pills"] { reply_by(ann, id, body) }
    tab = mo.open_tab("/patrol/{id}")
    press(tab, "Include post 1")
    press(tab, "Read the whole thread")
    tab.back()
    wait(2s)
    expect ticks(tab) == [false, true, true] and tab.is_visible("Hide 2 posts")
    expect ticks(pat.open_tab(tab.address())) == [true, true, true]

    tab.press("h")
    wait(2s)
    expect offered_to(pat, id) == ["Help"]
  })
}

test "it stays unticked through a reload and an edit, until its run is opened from the queue" {
  play(() => {
    (mo, reg) = (moderator("mo"), regular("reg"))
    id = thread_by(reg, "Slugs", ["Help", "You fools", "Anyone?"])
    regular("sue").send(report_of(id, 2))
    tab = mo.open_tab("/patrol/{id}")
    tab.click("Include post 2")
    tab.reload()
    expect ticks(tab) == [true, false, true]

    press(tab, "#3")
    _ = reg.send(rewording(id, 2, "You fools", "You dears"))
    tab.back()
    wait(2s)
    expect ticks(tab) == [true, false, true]

    press(tab, "Clear 2 posts")
    expect offered_to(mo, id) == ["You dears"] and reporters_in(mo, id) == ["sue"]

    // The queue is beside the run too.
    if each(false, true) { press(tab, css("nav [href='/patrol']")) }
    press(tab, css(queue_row))
    expect tab.is_checked("Include post 2")
  })
}
