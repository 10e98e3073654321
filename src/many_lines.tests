// A wording with very many lines. These scenes measure the page, so they run in Chromium.
import test_tabs { BrowserTab, css }
import server/scenarios { TestClient, wait }
import ./account { joined }
import ./cast { moderator, offered_to, regular, thread_by }
import ./main { play }

with scenarios, test_tabs

const notice = "This has over 200 lines, so its lines were run together."

fn open(client: TestClient, address: Str) -> BrowserTab {
  tab = client.open_tab("/account")
  tab.resize(1280, 800)
  tab.set_frame_rate(5)
  tab.visit(address)
  wait(1s)
  tab
}

fn heights(tab: BrowserTab, selector: Str) -> List<F64> {
  tab.bounding_boxes(css(selector)).map(box => box.height)
}

test "a post of blank lines fits the window, keeps its text, and takes one press to hide" {
  set_time_limit(3m)
  play(() => {
    (mo, ann, body) = (moderator("mo"), joined("ann"), "Buy pills{"\n".repeat(9_990)}.")
    id = thread_by(ann, "Pills", [body])
    (thread, run) = (open(regular("sue"), "/threads/1"), open(mo, "/patrol/1"))
    for tab in [copy thread, copy run] {
      expect heights(tab, ".post")[0] < 300.0 and tab.is_visible(notice)
    }

    editing = open(ann, "/threads/1")
    editing.click("Edit post 1")
    expect editing.value("Your post") == body

    run.press("h")
    wait(1s)
    expect offered_to(mo, id).is_empty()
  })
}

test "200 lines are kept, and more are run together, even if they're quoted" {
  set_time_limit(3m)
  play(() => {
    ann = joined("ann")
    _ = thread_by(ann, "Hi", [
      "Hi\n".repeat(200),
      "Hi\n".repeat(200) + "Hi",
      "> Hi\n".repeat(2_000),
    ])
    tab = open(ann, "/threads/1")
    expect [1, 2, 3].map(number => tab.has_text(css("#post-{number}"), notice))
      == [false, true, true]
    found = heights(tab, ".post-body")
    expect found[0] > 200.0 * 24.0 and found[1] < 10.0 * 24.0 and found[2] < 100.0 * 24.0
  })
}
