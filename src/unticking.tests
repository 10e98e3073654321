// What a moderator has unticked, when they look elsewhere and come back.
import test_tabs { BrowserTab, css }
import server/scenarios { wait }
import ../site/src/viewport { Viewport }
import ./account { joined, sign_in_by_form, signed_in }
import ./cast {
  TallWindow, moderator, offered_to, open_run, press, regular, reply_by, report_of, reporters_in,
  rewording, thread_by,
}
import ./main { play }
import ./people { invited }

with scenarios, test_tabs, Viewport = TallWindow {}

const queue_row = ".queue [href='/patrol/1']"

fn ticks(tab: BrowserTab) -> List<Bool> {
  [1, 2, 3].map(number => tab.is_checked("Include post {number}"))
}

test "with no post ticked, neither the buttons nor their keys do anything" {
  play(() => {
    mo = moderator("mo")
    id = thread_by(regular("reg"), "Slugs", ["Help"])
    tab = open_run(mo, id)
    press(tab, "Include post 1")
    expect tab.is_visible("No post is ticked.")
    expect tab.is_disabled("Clear 0 posts") and tab.is_disabled("Hide 0 posts")
    for key in ["c", "h"] {
      tab.press(key)
      wait(2s)
    }

    expect offered_to(mo, id) == ["Help"]
  })
}

test "a post is still unticked after Back, for that moderator alone" {
  play(() => {
    (mo, pat, ann) = (moderator("mo"), moderator("pat"), joined("ann"))
    id = thread_by(regular("reg"), "Slugs", ["Help"])
    for body in ["Pills", "More pills"] { reply_by(ann, id, body) }
    tab = mo.open_tab("/patrol/{id}")
    press(tab, "Include post 1")
    press(tab, "Read the whole thread")
    tab.back()
    wait(2s)
    expect ticks(tab) == [false, true, true] and tab.is_visible("Hide 2 posts")
    expect ticks(pat.open_tab(tab.address())) == [true, true, true]

    tab.press("h")
    wait(2s)
    expect offered_to(pat, id) == ["Help"]
  })
}

test "it stays unticked through a reload and an edit, until its run is opened from the queue" {
  play(() => {
    (mo, reg) = (moderator("mo"), regular("reg"))
    id = thread_by(reg, "Slugs", ["Help", "You fools", "Anyone?"])
    regular("sue").send(report_of(id, 2))
    tab = mo.open_tab("/patrol/{id}")
    tab.click("Include post 2")
    tab.reload()
    expect ticks(tab) == [true, false, true]

    press(tab, "#3")
    _ = reg.send(rewording(id, 2, "You fools", "You dears"))
    tab.back()
    wait(2s)
    expect ticks(tab) == [true, false, true]

    press(tab, "Clear 2 posts")
    expect offered_to(mo, id) == ["You dears"] and reporters_in(mo, id) == ["sue"]

    // The queue is beside the run too.
    if each(false, true) { press(tab, css("nav [href='/patrol']")) }
    press(tab, css(queue_row))
    expect tab.is_checked("Include post 2")
  })
}

test "a run has to settle again if its address brings other ticks, but not after a tick" {
  play(() => {
    tab = open_run(moderator("mo"), thread_by(regular("reg"), "Slugs", ["A", "B", "C"]))
    tab.click("Include post 1")
    expect tab.address() == "/patrol/1?since=0" and not tab.is_disabled("Clear 2 posts")

    tab.click(css(queue_row))
    expect tab.address() == "/patrol/1?since=1" and tab.is_disabled("Clear 3 posts")
    wait(1s)
    tab.click(css(queue_row))
    expect not tab.is_disabled("Clear 3 posts")
  })
}

test "a run keeps its ticks when its moderator has to sign in again" {
  play(() => {
    (admin, (mo, mo_id)) = (signed_in("admin"), invited("mo", :moderator))
    id = thread_by(regular("reg"), "Slugs", ["A", "B", "C"])
    tab = open_run(mo, id)
    for target in [css("[aria-label='Include post 1']"), css(queue_row)] { press(tab, target) }
    press(tab, "Include post 2")
    for is_disabled in [true, false] {
      admin.send(Server.people.set_disabled(mo_id, is_disabled))
      wait(1m)
    }

    sign_in_by_form(tab, "mo", "a-password")
    wait(2s)
    expect ticks(tab) == [true, false, true]
    press(tab, "Clear 2 posts")
    expect offered_to(signed_in("mo"), id) == ["B"]
  })
}

// ## Any way of looking elsewhere

type Move =
  | toggle(pick: u8)
  | reword(pick: u8)
  | read_thread
  | open_afresh
  | back
  | forward
  | reload

type Moves = List<Move> where it.size <= 14

// Mo's tab, and what he has done in it. Each stop in its history has the ticks that he should find
// there, or none if it isn't the run.
type Browsing { tab: BrowserTab, stops: List<List<Bool>?>, position: Int = 0 }

fn Browsing.ticks_due(self) -> List<Bool>? { @stops[@position] }

fn Browsing.follow(edit self, link: Str, ticks_due: List<Bool>?) {
  press(@tab, link)
  @position += 1
  @stops.truncate(@position)
  @stops.push(ticks_due)
}

fn Browsing.open_afresh(edit self) {
  if @tab.address() != "/patrol" { @follow(css("nav [href='/patrol']"), none) }
  @follow(css(queue_row), [true, true, true])
}

// His choice holds wherever he comes back to a run that he had opened by then.
fn Browsing.toggle(edit self, index: Int) {
  due = @ticks_due() else return
  @tab.click("Include post {index + 1}")
  for edit stop in @stops {
    if edit stop is some(boxes) { boxes[index] = not due[index] }
  }
}

fn Browsing.go_back(edit self) {
  if @position == 0 { return }
  @tab.back()
  @position -= 1
}

fn Browsing.go_forward(edit self) {
  if @position == @stops.size - 1 { return }
  @tab.forward()
  @position += 1
}

test "however a moderator comes back to a run, a press leaves out just what they unticked" (
  moves: Moves,
  hides: Bool,
) {
  set_time_limit(5m)
  play(() => {
    (mo, reg, sue) = (moderator("mo"), regular("reg"), joined("sue"))
    var bodies: List<Text> = ["Help", "Beer", "Wool"]
    id = thread_by(reg, "Slugs", bodies)
    for number in 1..=3 { sue.send(report_of(id, number)) }
    var browsing = Browsing { tab: mo.open_tab("/patrol/1"), stops: [[true, true, true]] }
    tab = copy browsing.tab
    for move in [Move.toggle(0)] + moves + [Move.read_thread] {
      match move {
        :toggle(pick) => browsing.toggle(pick % 3)
        :reword(pick) => if browsing.ticks_due() is none {
          index = 1 + Int(pick) % 2
          bodies[index] = reg.send(rewording(id, index + 1, bodies[index], "{bodies[index]}!")).body
        }
        :read_thread => if browsing.ticks_due() is not none {
          browsing.follow("Read the whole thread", none)
        }
        :open_afresh => browsing.open_afresh()
        :back => browsing.go_back()
        :forward => browsing.go_forward()
        :reload => tab.reload()
      }

      wait(2s)
      if browsing.ticks_due() is some(due) { expect ticks(tab) == due }
    }

    while browsing.ticks_due() is none { browsing.go_back() }
    wait(2s)
    due = browsing.ticks_due() else panic("he's back at the run")
    count = due.count(it => it).with_noun("post", "posts")
    if due.has(true) {
      press(tab, if hides { "Hide {count}" } else { "Clear {count}" })
    }

    left_out = [0, 1, 2].filter(index => not due[index]).map(index => copy bodies[index])
    expect offered_to(mo, id) == left_out and reporters_in(mo, id).size == left_out.size
  })
}

test "a post can be unticked when the browser's storage is full" {
  play(() => {
    tab = moderator("mo").open_tab("/patrol/{thread_by(regular("reg"), "Slugs", ["A", "B", "C"])}")
    tab.set_storage_full(true)
    press(tab, "Include post 1")
    press(tab, "Include post 3")
    expect ticks(tab) == [false, true, false]
  })
}

test "an open run keeps its ticks if the browser erases its storage, and takes more" {
  play(() => {
    tab = open_run(moderator("mo"), thread_by(regular("reg"), "Slugs", ["A", "B", "C"]))
    press(tab, "Include post 1")
    for key in tab.stored_keys(:session) { tab.store(:session, key, none) }
    press(tab, "Include post 3")
    expect ticks(tab) == [false, true, false]
  })
}

test "a run keeps its ticks while the next screen is slow to come, and takes more" {
  play(() => {
    reg = regular("reg")
    for title in ["Slugs", "Seeds"] { _ = thread_by(reg, title, ["A", "B", "C"]) }
    (tab, goes_on) = (moderator("mo").open_tab("/patrol/1"), each(false, true))
    press(tab, "Include post 1")
    tab.set_network(:late_reply(3s), only: if goes_on { "patrol/run" } else { "threads/read" })
    tab.click(if goes_on { "Next thread" } else { "Read the whole thread" })
    wait(1s)
    tab.click("Include post 2")
    expect ticks(tab) == [false, false, true]

    tab.set_network(:ok)
    wait(10s)
    expect tab.address() == (if goes_on { "/patrol/2" } else { "/threads/1" })
    if goes_on { expect ticks(tab) == [true, true, true] }
    tab.back()
    wait(2s)
    expect ticks(tab) == [false, false, true]
  })
}
