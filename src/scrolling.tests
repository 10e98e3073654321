// A run that's longer than the window. These scenes measure the page, so they run in Chromium.
import test_tabs { BrowserTab, css }
import server/scenarios { TestClient, wait }
import ./account { joined }
import ./cast { moderator, offered_to, open_window, report_of, rewording, seen_by, thread_by }
import ./main { play }
import ./patrol_log
import ./report { Note }

with scenarios, test_tabs

// Mo has opened the run of Pat's posts.
type Reading { mo: TestClient, pat: TestClient, tab: BrowserTab, height: F64 }

fn Reading.new(bodies: [Str], width: Int = 1280, height: Int = 800) -> Reading {
  (mo, pat) = (moderator("mo"), moderator("pat"))
  tab = open_window(mo, "/patrol/{thread_by(pat, "Slugs", bodies)}", width, height)
  Reading { mo, pat, tab, height: F64(height) }
}

// How far each post's last line ends below the top of the window.
fn Reading.ends(self) -> List<F64> {
  @tab.bounding_boxes(css("#run .post-body:not(dialog *)")).map(box => box.y + box.height)
}

fn Reading.shows_end_of(self, number: Int) -> Bool {
  bar = @tab.bounding_box(css(".shell > header"))
  bar.y + bar.height < @ends()[number - 1] <= @height
}

fn Reading.status(self) -> Text { @tab.texts(css("#run-status"))[0] }

const all_seen = "The end of every ticked post has been in view."

fn Reading.has_decided(self) -> Bool { not @mo.send(Server.patrol_log.latest()).is_empty() }

fn Reading.press(self, key: Str) {
  @tab.press(key)
  wait(1s)
}

fn Reading.scroll(self, pixels: F64) {
  @tab.scroll_by(css(".shell > header"), 0.0, pixels)
  wait(1s)
}

test "C and H page through a long run, and decide only once its end has been in the window" {
  set_time_limit(3m)
  play(() => {
    (reading, key) = (Reading(["Help"; 20]), each("c", "h"))
    expect reading.status() == "16 posts not seen to the end, so a press scrolls."
    while not reading.shows_end_of(20) {
      expect 0.0 < reading.tab.bounding_box(css("#run-status")).y < 800.0
      before = reading.ends()[0]
      reading.press(key)
      expect not reading.has_decided() and offered_to(reading.mo, 1).size == 20
      expect 0.0 < before - reading.ends()[0] <= 800.0
    }

    expect reading.status() == all_seen
    reading.press(key)
    expect offered_to(reading.mo, 1).is_empty()
  })
}

test "a run that fits the window takes one press" {
  set_time_limit(3m)
  play(() => {
    reading = Reading(["Help", "Beer?"])
    expect reading.shows_end_of(2)
    reading.press("c")
    expect offered_to(reading.mo, 1).is_empty()
  })
}

test "a post that's edited after it was scrolled past has to be in the window again" {
  set_time_limit(3m)
  play(() => {
    reading = Reading(["Help"; 20])
    while not reading.shows_end_of(20) { reading.scroll(500.0) }
    _ = reading.pat.send(rewording(1, 2, "Help", "Pills"))
    wait(2s)
    reading.tab.click("Show the latest")
    wait(1s)
    while not reading.shows_end_of(2) {
      reading.press("c")
      expect not reading.has_decided()
    }

    reading.press("c")
    expect offered_to(reading.mo, 1).is_empty()
  })
}

type Twice = held_key | held_enter | quick_keys | double_click

test "a held key or a double press scrolls, and doesn't go on to decide" {
  set_time_limit(3m)
  play(() => {
    // The jump to the buttons passes over the fifth post.
    reading = Reading(["Help"; 11])
    tab = reading.tab
    reading.scroll(9_000.0)
    expect reading.status() != all_seen
    match Twice.all[each(0..4)] {
      :held_key => hold(tab, "c")
      :held_enter => {
        tab.focus("Hide 11 posts")
        hold(tab, "enter")
      }
      :quick_keys => {
        tab.press("c")
        wait(500ms)
        tab.press("c")
      }
      :double_click => tab.double_click("Clear 11 posts")
    }

    wait(1s)
    expect reading.status() == all_seen and not reading.has_decided()
    tab.click("Clear 11 posts")
    expect offered_to(reading.mo, 1).is_empty()
  })
}

fn hold(tab: BrowserTab, key: Str) {
  tab.key_down(key)
  wait(1s)
  tab.key_repeat(key)
  tab.key_up(key)
}

test "a press doesn't wait for an unticked post, and nor does a post's own Hide" {
  set_time_limit(3m)
  play(() => {
    reading = Reading(["Pills", "Help", "Wool?\n".repeat(60)])
    reading.tab.click("Hide post 1")
    reading.tab.click("Spam")
    reading.tab.click("Include post 3")
    wait(1s)
    reading.press("c")
    expect seen_by(reading.mo, 1).map(seen => seen.number) == [3]
  })
}

test "the run that follows a long one starts unseen, in the same thread or the next" {
  set_time_limit(3m)
  play(() => {
    reading = Reading(List.filled(each(20, 40), "Help"[..]))
    _ = thread_by(reading.pat, "Seeds", ["Help"; 20])
    while not reading.has_decided() { reading.press("c") }
    unseen = 20 - reading.ends_in_view().size
    expect reading.shows_end_of(1)
    expect reading.status() == "{unseen} posts not seen to the end, so a press scrolls."
  })
}

test "a post that comes into the window behind a dialog isn't seen until that closes" {
  set_time_limit(3m)
  play(() => {
    reading = Reading(["Help"; 6])
    _ = reading.pat.send(rewording(1, 2, "Help", "Beer?"))
    reading.tab.reload()
    wait(1s)
    reading.tab.click("History of post 2")
    reading.tab.resize(1280, 1400)
    wait(1s)
    expect 800.0 < reading.ends()[5] < 1400.0 and reading.status() != all_seen
    reading.press("escape")
    expect reading.status() == all_seen
  })
}

test "C gets past a title that fills the window" {
  set_time_limit(3m)
  play(() => {
    reading = Reading(["Help"], width: 320, height: 260)
    id = thread_by(reading.pat, "Slugs ".repeat(20), ["Help"])
    reading.tab.visit("/patrol/{id}")
    wait(1s)
    while not reading.has_decided() { reading.press("c") }
    expect offered_to(reading.mo, id).is_empty()
  })
}

// The posts whose last line is in the window, and isn't behind the bar or a phone's links.
fn Reading.ends_in_view(self) -> List<Int> {
  (bar, links) = (@tab.bounding_box(css(".shell > header")), @tab.bounding_box(css(".shell nav")))
  (top, ends) = (bar.y + bar.height, @ends())
  bottom = if links.y > top { links.y } else { @height }
  List.filled_by(ends.size, i => i + 1).filter(number => top + 20.0 <= ends[number - 1] <= bottom)
}

test "in any window and from any place, C decides just when every ticked end has been in view" {
  set_time_limit(5m)
  play(() => {
    (width, height) = each((1280, 800), (390, 700), (700, 360))
    (short, medium, tall) = ("Help", "Beer?\n".repeat(12), "Wool?\n".repeat(45))
    reading = Reading([short, medium, tall, short, short, medium, tall], width, height)
    var seen = reading.ends_in_view()
    reading.scroll(each(0.0, 1_100.0, 9_000.0))
    loop {
      seen += reading.ends_in_view()
      (is_all_seen, before) = (Set.of(seen).size == 7, reading.ends()[0])
      reading.press("c")
      expect reading.has_decided() == is_all_seen
      if is_all_seen { break }
      expect 0.0 < (before - reading.ends()[0]).abs() <= reading.height
    }
  })
}

// ## Reports

fn Reading.shows_end_of_notes(self) -> Bool {
  last = @tab.bounding_boxes(css(".note")).last() else panic("a note is drawn")
  last.y + last.height <= @height
}

// Presses C until the last note's end is in the window, which mustn't decide anything.
fn Reading.page_to_end_of_notes(self) {
  expect not @shows_end_of_notes()
  while not @shows_end_of_notes() {
    @press("c")
    expect not @has_decided()
  }
}

const tall_note: Note = "No\n".repeat(100).trim()

test "C scrolls until the end of a tall note has been in the window, and only then clears" {
  set_time_limit(3m)
  play(() => {
    (reading, ann) = (Reading(["Help"; 30]), joined("ann"))
    ann.send(report_of(1, 25))
    ann.send(report_of(1, 28, note: tall_note))
    reading.tab.reload()
    wait(2s)
    expect reading.tab.texts(css(".post-number"))
      == (List.filled_by(18, i => i + 1) + [25, 28]).map(number => "#{number}")
    reading.page_to_end_of_notes()
    reading.press("c")
    expect seen_by(reading.mo, 1).map(seen => seen.number)
      == [19, 20, 21, 22, 23, 24, 26, 27, 29, 30]
  })
}

test "a post whose end was seen has to be seen again once it's drawn with another report" {
  set_time_limit(3m)
  play(() => {
    reading = Reading(["Help"])
    expect reading.status() == all_seen
    joined("ann").send(report_of(1, 1, note: tall_note))
    wait(2s)
    reading.tab.click("Show the latest")
    wait(1s)
    reading.page_to_end_of_notes()
    reading.press("c")
    expect offered_to(reading.mo, 1).is_empty()
  })
}

test "C pages through long reported wordings, which are only laid out as they come near" {
  set_time_limit(3m)
  play(() => {
    bodies = List.filled_by(5, i => "Wording {i} of mine\n".repeat(70) + "End")
    (reading, ann) = (Reading(["Help", bodies[0]]), joined("ann"))
    for revision in 1..bodies.size {
      ann.send(report_of(1, 2, revision))
      _ = reading.pat.send(rewording(1, 2, bodies[revision - 1], bodies[revision]))
    }

    reading.tab.reload()
    wait(2s)
    while reading.status().contains("not seen to the end") {
      before = reading.ends()[0]
      reading.press("c")
      expect not reading.has_decided() and 0.0 < before - reading.ends()[0] <= 800.0

      // Whatever has reached the window has its full height.
      boxes = reading.tab.bounding_boxes(css(".report"))
      expect boxes.all(box => box.y > 800.0 or box.height > 1_200.0)
    }

    last = reading.tab.bounding_boxes(css(".report"))[3]
    expect last.y + last.height <= 800.0
    reading.press("c")
    expect offered_to(reading.mo, 1).is_empty()
  })
}
