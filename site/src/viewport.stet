// Where a run's wordings are in the window. This is a port so that tests which aren't about
// scrolling can do without Chromium.
import page
import ../../src/decision { SeenPost }

pub port Viewport {
  shows_end_of(id: Str) -> Bool
  scroll_toward(id: Str)
}

// The id of the element that has this wording and its reports, and nothing after them.
pub fn wording_id(seen: SeenPost) -> HtmlName { "wording-{seen.number}-{seen.revision}" }

pub data BrowserViewport {}

pub BrowserViewport is Viewport {
  fn shows_end_of(self, id: Str) -> Bool {
    (some(wording), some(room)) = (band_of("#{id}"), uncovered_band()) else return false
    room.top + room.line() <= wording.bottom <= room.bottom and not page.exists(":modal")
  }

  // This aims to put the post at the top, or its end at the bottom if it's too tall for that. It
  // keeps a line in view, so that none is skipped.
  fn scroll_toward(self, id: Str) {
    (some(wording), some(post)) = (band_of("#{id}"), band_of(".post:has(#{id})")) else return
    (some(whole_page), some(uncovered)) = (band_of("html"), uncovered_band()) else return

    // Until it has scrolled away, a long title may fill a small window.
    room = Band { ..uncovered, top: min(uncovered.top, uncovered.bottom / 2.0) }
    wanted = max(post.top - room.top, wording.bottom + room.line() - room.bottom)
    windowful = room.bottom - room.top - room.line()
    position = wanted.clamp(-windowful, windowful) - whole_page.top
    Window.scroll("html", 0, position.round().to_int() else panic("a page's height is finite"))
  }
}

// In pixels from the top of the window.
data Band { top: F64, bottom: F64 }

// The height of a line of text, or less in a tiny window.
fn Band.line(self) -> F64 { min(24.0, (@bottom - @top) / 3.0) }

fn band_of(selector: Str) -> Band? {
  page.rect(selector).map(box => Band { top: box.y, bottom: box.y + box.height })
}

// The part of the window that's below the top bar and the run's status, and above a phone's links.
fn uncovered_band() -> Band? {
  (bar, links) = (try band_of(".shell > header"), try band_of(".shell > header nav"))
  Band {
    top: max(bar.bottom, (try band_of("#run-status")).bottom),
    bottom: if links.top > bar.bottom { links.top } else { F64(Window.size().1) },
  }
}
