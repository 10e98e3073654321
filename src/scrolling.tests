// A run that's longer than the window. These scenes measure the page, so they run in Chromium.
import test_tabs { BrowserTab, css }
import server/scenarios { TestClient, wait }
import ./cast { moderator, offered_to, thread_by }
import ./main { play }
import ./patrol_log
import ./posting { rewording }

with scenarios, test_tabs

// Mo has opened the run of Pat's posts.
type Reading { mo: TestClient, pat: TestClient, tab: BrowserTab, height: F64 }

fn Reading.new(bodies: [Str], width: Int = 1280, height: Int = 800) -> Reading {
  (mo, pat) = (moderator("mo"), moderator("pat"))
  tab = mo.open_tab("/account")
  tab.resize(width, height)
  tab.visit("/patrol/{thread_by(pat, "Slugs", bodies)}")
  wait(2s)
  Reading { mo, pat, tab, height: F64(height) }
}

// How far each post's last line ends below the top of the window.
fn Reading.ends(self) -> List<F64> {
  @tab.bounding_boxes(css("#run .post-body")).map(box => box.y + box.height)
}

fn Reading.shows_end_of(self, number: Int) -> Bool {
  bar = @tab.bounding_box(css(".shell > header"))
  bar.y + bar.height < @ends()[number - 1] <= @height
}

fn Reading.has_decided(self) -> Bool { not @mo.send(Server.patrol_log.latest()).is_empty() }

fn Reading.press(self, key: Str) {
  @tab.press(key)
  wait(1s)
}

fn Reading.scroll(self, pixels: F64) {
  @tab.scroll_by(css(".shell > header"), 0.0, pixels)
  wait(1s)
}

test "C and H page through a long run, and decide only once its end has been in the window" {
  set_time_limit(3m)
  play(() => {
    (reading, key) = (Reading(["Help"; 20]), each("c", "h"))
    while not reading.shows_end_of(20) {
      before = reading.ends()[0]
      reading.press(key)
      expect not reading.has_decided() and offered_to(reading.mo, 1).size == 20
      expect 0.0 < before - reading.ends()[0] <= 800.0
    }

    reading.press(key)
    expect offered_to(reading.mo, 1).is_empty()
  })
}

test "a run that fits the window takes one press" {
  play(() => {
    reading = Reading(["Help", "Beer?"])
    expect reading.shows_end_of(2)
    reading.press("c")
    expect offered_to(reading.mo, 1).is_empty()
  })
}

test "a post that's edited after it was scrolled past has to be in the window again" {
  set_time_limit(3m)
  play(() => {
    reading = Reading(["Help"; 20])
    while not reading.shows_end_of(20) { reading.scroll(500.0) }
    _ = reading.pat.send(rewording(1, 2, "Help", "Pills"))
    wait(2s)
    reading.tab.click("Show the latest")
    wait(1s)
    while not reading.shows_end_of(2) {
      reading.press("c")
      expect not reading.has_decided()
    }

    reading.press("c")
    expect offered_to(reading.mo, 1).is_empty()
  })
}

// The posts whose last line is in the window, and isn't behind the bar or a phone's links.
fn Reading.ends_in_view(self) -> List<Int> {
  (bar, links) = (@tab.bounding_box(css(".shell > header")), @tab.bounding_box(css(".shell nav")))
  (top, ends) = (bar.y + bar.height, @ends())
  bottom = if links.y > top { links.y } else { @height }
  List.filled_by(ends.size, i => i + 1).filter(number => top + 20.0 <= ends[number - 1] <= bottom)
}

test "in any window and from any place, C decides just when every ticked end has been in view" {
  set_time_limit(5m)
  play(() => {
    (width, height) = each((1280, 800), (390, 700), (700, 360))
    (short, medium, tall) = ("Help", "Beer?\n".repeat(12), "Wool?\n".repeat(45))
    reading = Reading([short, medium, tall, short, short, medium, tall], width, height)
    var seen = reading.ends_in_view()
    reading.scroll(each(0.0, 1_100.0, 9_000.0))
    loop {
      seen += reading.ends_in_view()
      (is_all_seen, before) = (Set.of(seen).size == 7, reading.ends()[0])
      reading.press("c")
      expect reading.has_decided() == is_all_seen
      if is_all_seen { break }
      expect 0.0 < (before - reading.ends()[0]).abs() <= reading.height
    }
  })
}
