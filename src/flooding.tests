// One member mustn't be able to stop the patrol, or the forum, by what they write.
import tasks
import test_tabs { css }
import server/scenarios { wait }
import server/scenarios
import ../site/src/viewport { Viewport }
import ./account { joined }
import ./cast { TallWindow, clear_by, moderator, reply_by, rewording, thread_by }
import ./main { play }
import ./posting

with scenarios, Viewport = TallWindow {}

test "a post of thousands of short quotes doesn't swamp the patrol" with test_tabs {
  play(() => {
    id = thread_by(joined("ann"), "Slugs", ["a\n>b\n".repeat(2_000)])
    expect moderator("mo").open_tab("/patrol/{id}").count(css(".post *")) < 2_000
  })
}

table Mark | text: Str {
  word     | "a "
  line     | "\n"
  old_line | "\r"
  quote    | "\n>b\n"
  link     | "http://c "
}

type Pattern = List<Mark> where 1 <= it.size <= 6

test "any mix of lines, quotes and links is drawn to its last word, in few enough elements" (
  pattern: Pattern,
  is_longest: Bool,
  repeats: u8,
) with test_tabs {
  set_time_limit(5m)
  play(() => {
    (mo, pat, unit) = (moderator("mo"), moderator("pat"), pattern.map(it => Text(it.text)).join(""))
    most = 9_990 / unit.size
    body = "{unit.repeat(if is_longest { most } else { min(most, Int(repeats)) })} Pills"
    id = thread_by(pat, "Slugs", ["Help", "Beer?"])
    clear_by(mo, id)
    _ = pat.send(rewording(id, 2, "Beer?", body))
    for address in ["/patrol/1", "/threads/1"] {
      tab = mo.open_tab(address)
      expect tab.count(css(".post *")) < 2_000 and tab.has_text(css(".post"), "Pills")
    }
  })
}

test "a long post's small edit is marked, and its rewriting is drawn whole" with test_tabs {
  play(() => {
    (mo, pat, half) = (moderator("mo"), moderator("pat"), "Slugs eat my beans daily. ".repeat(150))
    (was, edited, rewritten) =
      ("{half}wool {half}End", "{half}salt {half}End", "Buy pills. ".repeat(700).trim())
    id = thread_by(pat, "Slugs", ["Help", was])
    clear_by(mo, id)
    _ = pat.send(rewording(id, 2, was, edited))
    tab = mo.open_tab("/patrol/{id}")
    expect tab.texts(css(".changes :is(del, ins)")) == ["wool", "salt"]

    _ = pat.send(rewording(id, 2, edited, rewritten))
    tab.reload()
    expect tab.texts(css(".post-body")) == [Text(rewritten)]
    expect tab.is_visible("So much of this has changed that its changes aren't marked.")
  })
}

test "a long queue is drawn a hundred threads at a time" with test_tabs {
  play(() => {
    (ann, titles) = (joined("ann"), List.filled_by(120, i => "Pills {i}"))
    for title in titles { _ = thread_by(ann, title, ["Cheap"]) }
    tab = moderator("mo").open_tab("/patrol")
    expect tab.texts(css(".queued-title")) == titles[..100] and tab.is_visible("120 threads")
    tab.click("Show more")
    expect tab.texts(css(".queued-title")) == titles and not tab.is_visible("Show more")
  })
}

// ## A day's allowance

test "a member can't go on posting until the server is full" {
  play(() => {
    ann = joined("ann")
    replying = Server.posting.reply(thread_by(ann, "Pills", ["Cheap"]), "Very cheap")
    expect List.filled_by(400, _ => ann.post_call(replying).status()).last() == 403
  })
}

test "threads, replies and edits share a member's allowance, even when they're sent at once" {
  set_time_limit(5m)
  play(() => {
    (ann, bo) = (joined("ann"), joined("bo"))
    id = thread_by(ann, "Pills", ["Cheap"; 299])
    racing = [
      ann.new_call(Server.posting.start_thread("Slugs", "Help")),
      ann.new_call(Server.posting.reply(id, "Cheap")),
      ann.new_call(rewording(id, 2, "Cheap", "Free")),
    ]
    expect tasks.map_index(3, i => racing[i].send().status()).sorted() == [200, 403, 403]

    editing = rewording(id, 3, "Cheap", "Sorry")
    expect ann.send(editing) fails e and e.message.contains("300 times a day")
    reply_by(bo, id, "Enough!")
    wait(15h)
    expect ann.send(editing).body == "Sorry"
  })
}
