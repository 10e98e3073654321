// A wording with very many lines. These scenes measure the page, so they run in Chromium.
import test_tabs { BrowserTab, css }
import server/scenarios { wait }
import ./account { joined }
import ./cast {
  clear_by, moderator, offered_to, open_window, regular, reply_by, report_of, rewording, thread_by,
}
import ./main { play }

with scenarios, test_tabs

const notice = "This has over 200 lines, so its lines were run together."

fn heights(tab: BrowserTab, selector: Str) -> List<F64> {
  tab.bounding_boxes(css(selector)).map(box => box.height)
}

test "a post of blank lines fits the window, keeps its text, and takes one press to hide" {
  set_time_limit(3m)
  play(() => {
    (mo, ann, body) = (moderator("mo"), joined("ann"), "Buy pills{"\n".repeat(9_990)}.")
    id = thread_by(ann, "Pills", [body])
    (thread, run) = (open_window(regular("sue"), "/threads/1"), open_window(mo, "/patrol/1"))
    for tab in [copy thread, copy run] {
      expect heights(tab, ".post")[0] < 300.0 and tab.is_visible(notice)
    }

    editing = open_window(ann, "/threads/1")
    editing.click("Edit post 1")
    expect editing.value("Your post") == body

    run.press("h")
    wait(1s)
    expect offered_to(mo, id).is_empty()
  })
}

test "200 lines are kept, and more are run together, even if they're quoted" {
  set_time_limit(3m)
  play(() => {
    ann = joined("ann")
    _ = thread_by(ann, "Hi", [
      "Hi\n".repeat(200),
      "Hi\n".repeat(200) + "Hi",
      "> Hi\n".repeat(2_000),
    ])
    tab = open_window(ann, "/threads/1")
    expect [1, 2, 3].map(number => tab.has_text(css("#post-{number}"), notice))
      == [false, true, true]
    found = heights(tab, ".post-body")
    expect found[0] > 200.0 * 24.0 and found[1] < 10.0 * 24.0 and found[2] < 100.0 * 24.0
  })
}

test "any mix of many short lines fits the window and says so, wherever it's drawn" {
  set_time_limit(5m)
  play(() => {
    (mo, reg) = (moderator("mo"), regular("reg"))
    lines = ["\n", "\r\n", "a\n", "> b\n", ">\n"]
    units = lines.flat_map(first => ["\n", "a\n", "> b\n"].map(second => "{first}{second}\n"))
    bodies = (units + ["a\n> b\n\n> b\na\n", "http://c\n\n\n"]).map(unit => unit.repeat(70) + "End")
    id = thread_by(reg, "Slugs", ["Help"])
    for body in bodies { reply_by(reg, id, body) }
    clear_by(mo, id)
    for i, body in bodies {
      mo.send(report_of(id, i + 2, note: "No{"\n".repeat(250)}!"))
      _ = reg.send(rewording(id, i + 2, body, "{body}!"))
    }

    (thread, run) = (open_window(mo, "/threads/1"), open_window(mo, "/patrol/1"))
    expect_run_together(thread, ".post:not(#post-1) .post-body", bodies.size)
    for part in [".post-body", ".note", ".report blockquote"] {
      expect_run_together(run, part, bodies.size)
    }

    expect run.count(css("small", text: notice)) == 3 * bodies.size
    thread.click("History of post 5")
    expect_run_together(thread, "dialog .post-body", 2)
    expect thread.count(css("small", text: notice)) == bodies.size + 2
  })
}

fn expect_run_together(tab: BrowserTab, selector: Str, count: Int) {
  found = heights(tab, selector)
  expect found.size == count and found.all(height => height < 700.0)
}
