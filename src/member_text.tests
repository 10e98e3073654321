// What a member writes mustn't swamp the page, or lead a reader astray. many_lines.tests has the
// scenes that need Chromium.
import test_tabs { css }
import server/scenarios
import ../site/src/viewport { Viewport }
import ./account { joined }
import ./cast { TallWindow, clear_by, moderator, rewording, thread_by }
import ./main { play }

with scenarios, test_tabs, Viewport = TallWindow {}

test "a post of thousands of short quotes doesn't swamp the patrol" {
  play(() => {
    id = thread_by(joined("ann"), "Slugs", ["a\n>b\n".repeat(2_000)])
    expect moderator("mo").open_tab("/patrol/{id}").count(css(".post *")) < 2_000
  })
}

table Mark | text: Str {
  word     | "a "
  line     | "\n"
  old_line | "\r"
  quote    | "\n>b\n"
  link     | "http://c "
}

type Pattern = List<Mark> where 1 <= it.size <= 6

test "any mix of lines, quotes and links is drawn to its last word, in few enough elements" (
  pattern: Pattern,
  is_longest: Bool,
  repeats: u8,
) {
  set_time_limit(5m)
  play(() => {
    (mo, pat, unit) = (moderator("mo"), moderator("pat"), pattern.map(it => Text(it.text)).join(""))
    most = 9_990 / unit.size
    body = "{unit.repeat(if is_longest { most } else { min(most, Int(repeats)) })} Pills"
    id = thread_by(pat, "Slugs", ["Help", "Beer?"])
    clear_by(mo, id)
    _ = pat.send(rewording(id, 2, "Beer?", body))
    for address in ["/patrol/1", "/threads/1"] {
      tab = mo.open_tab(address)
      expect tab.count(css(".post *")) < 2_000 and tab.has_text(css(".post"), "Pills")
    }
  })
}

test "an address that could be read as another is drawn whole, and no part of it is a link" {
  play(() => {
    (false_ones, true_ones) = (
      "https://b\u{430}nk.example/login https://bank.example\u{2215}login\u{2215}.evil.example/",
      ["https://example.com:8443/page", "https://de.wikipedia.org/wiki/Gemüse"],
    )
    body = "{false_ones} {true_ones.join(" ")}"
    id = thread_by(joined("ann"), "Banks", [body])
    tab = moderator("mo").open_tab(each("/threads/{id}", "/patrol/{id}"))
    expect tab.texts(css(".post-body")) == [copy body]
    expect tab.texts(css(".post-body a")) == true_ones.map(it => Text(it))
  })
}

test "a post has up to 99 links, and one with more is drawn whole with none" {
  play(() => {
    (count, links) = each((99, 99), (100, 0))
    body = "https://example.com ".repeat(count).trim()
    id = thread_by(joined("ann"), "Links", [body])
    tab = moderator("mo").open_tab(each("/threads/{id}", "/patrol/{id}"))
    expect tab.texts(css(".post-body")) == [Text(body)] and tab.count(css(".post-body a")) == links
  })
}
