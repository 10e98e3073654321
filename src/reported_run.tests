// The patrol's screens, when posts are reported.
import test_tabs { BrowserTab, css }
import server/scenarios { TestClient, wait }
import ../site/src/viewport { Viewport }
import ./account { joined }
import ./cast {
  TallWindow, clear_by, moderator, offered_to, open_run, press, queue_of, regular, reply_by,
  report_of, reporters_in, rewording, thread_by,
}
import ./main { play }
import ./people

with scenarios, test_tabs, Viewport = TallWindow {}

fn drawn_reporters(tab: BrowserTab) -> List<Text> { tab.texts(css(".reporter bdi")) }

test "a report is drawn under its post, and Clear says that it will dismiss it if that's ticked" {
  play(() => {
    (mo, ann) = (moderator("mo"), joined("ann"))
    clear_by(mo, thread_by(regular("reg"), "Slugs", ["You idiot", "Fool"]))
    ann.send(report_of(1, 1, note: "<b>Me</b> https://example.org\n> too"))
    ann.send(report_of(1, 2))
    wait(1h)
    tab = open_run(mo, 1)
    expect tab.texts(css(".report .badge")) == ["Abuse", "Abuse"]
      and drawn_reporters(tab) == ["ann", "ann"]
    expect tab.has_text(css(".report"), "1 hour ago")
    expect tab.texts(css(".note")) == ["<b>Me</b> https://example.org > too"]
      and tab.count(css(".note *")) == 0
    expect tab.has_text(css(".remark"), "Cleared already, so only its reports wait.")
    expect tab.is_visible("Clear dismisses 2 reports, for the whole team.")

    press(tab, "Include post 2")
    expect tab.is_visible("Clear dismisses 1 report, for the whole team.")
    press(tab, "Clear 1 post")
    expect tab.is_visible("Dismissed 1 report.") and offered_to(mo, 1) == ["Fool"]
    press(tab, "Undo")
    expect offered_to(mo, 1) == ["You idiot", "Fool"]
  })
}

test "a report that arrives while a run is open stays off the screen until the run is finished" {
  play(() => {
    (mo, reg, sue) = (moderator("mo"), regular("reg"), joined("sue"))
    joined("ann").send(report_of(thread_by(reg, "Slugs", ["You idiot"]), 1))
    tab = open_run(mo, 1)
    wait(5m)
    sue.send(report_of(1, 1))
    wait(2s)
    expect drawn_reporters(tab) == ["ann"] and tab.is_visible("Not on your screen yet: 1 report.")
    reply_by(reg, 1, "Sorry")
    wait(2s)
    expect tab.is_visible("Not on your screen yet: 1 new or edited post and 1 report.")

    press(tab, "Clear 1 post")
    expect tab.is_visible("Cleared 1 post. Dismissed 1 report.")
    expect queue_of(mo) == ["Slugs 09:05 2 1"] and drawn_reporters(tab) == ["sue"]
  })
}

test "of twelve reports, a run draws the first ten, and then the last two" {
  set_time_limit(2m)
  play(() => {
    (mo, names) = (moderator("mo"), List.filled_by(12, i => "member{i}"))
    clear_by(mo, thread_by(regular("reg"), "Slugs", ["You idiot"]))
    members = names.map(name => regular(name))
    for member in reverse members { member.send(report_of(1, 1)) }
    tab = open_run(mo, 1)
    expect drawn_reporters(tab) == names.reversed()[..10]
    expect tab.is_visible("These are the oldest of 12 reports. Clear leaves the rest open.")
    press(tab, "Clear 1 post")
    expect drawn_reporters(tab) == ["member1", "member0"] and reporters_in(mo, 1).size == 2
    press(tab, "Clear 1 post")
    expect tab.is_visible("Every post has been looked at.")
  })
}

test "a reported post that's edited leaves the press, and is then drawn with the wording reported" {
  play(() => {
    (mo, reg) = (moderator("mo"), regular("reg"))
    clear_by(mo, thread_by(reg, "Slugs", ["Help", "You idiot"]))
    joined("ann").send(report_of(1, 2))
    tab = open_run(mo, 1)
    expect tab.count(css(".report blockquote")) == 0
    _ = reg.send(rewording(1, 2, "You idiot", "Well said"))
    wait(2s)
    expect tab.is_visible("Edited since you opened it, so your press leaves it out.")
    expect tab.is_visible("Clear dismisses 0 reports, for the whole team.")
    press(tab, "Show the latest")
    expect tab.has_text(css(".changes ins"), "said")
    expect tab.texts(css(".report blockquote")) == ["You idiot"]
  })
}

test "a post whose drawn reports a teammate has dismissed is dealt with, even if it has another" {
  play(() => {
    (mo, pat, sue) = (moderator("mo"), moderator("pat"), joined("sue"))
    clear_by(mo, thread_by(joined("ann"), "Hello", ["I'm new."]))
    regular("reg").send(report_of(1, 1))
    tab = open_run(mo, 1)
    expect tab.texts(css(".remark"))
      == ["You've checked this, and it still needs a second moderator."]
    clear_by(pat, 1)
    sue.send(report_of(1, 1))
    wait(2s)
    expect tab.texts(css(".remark")) == ["Dealt with since you opened it."]
    tab.press("c")
    expect reporters_in(mo, 1) == ["sue"] and tab.is_visible("Not on your screen yet: 1 report.")
  })
}

// ## The queue

test "a cleared post that's reported joins the queue, and Reported only goes straight to it" {
  play(() => {
    (mo, pat, ann, reg, sue) =
      (moderator("mo"), moderator("pat"), joined("ann"), regular("reg"), regular("sue"))
    clear_by(mo, thread_by(reg, "Slugs", ["You idiot"]))
    wait(1h)
    _ = thread_by(sue, "Seeds", ["Swap?"])
    wait(1h)
    ann.send(report_of(1, 1, note: "He means me"))
    wait(1h)

    tab = mo.open_tab("/patrol")
    expect tab.texts(css(".queued-title")) == ["Seeds", "Slugs"]
    expect tab.texts(css(".queued-age"))
      == ["1 unchecked, oldest 2 hours ago", "1 waiting, oldest 1 hour ago"]
    expect tab.texts(css(".queue .badge")) == ["1 for you", "1 reported", "1 for you"]
    expect tab.texts(css(".stats dd"))[0] == "2" and cleared_posts_of(pat, "reg") == 1
    press(tab, "Reported only")
    expect tab.texts(css(".queued-title")) == ["Slugs"]
    press(tab, "Start patrolling")
    expect tab.texts(css(".post-body, .report .badge, .reporter, .note"))
      == ["You idiot", "Abuse", "Reported by ann", "He means me"]

    press(tab, "Clear 1 post")
    expect tab.address() == "/patrol" and tab.is_visible("No post is reported.")
    expect not tab.is_visible("Start patrolling")
    expect queue_of(pat) == ["Seeds 10:00 1 0"] and cleared_posts_of(pat, "reg") == 1
  })
}

fn cleared_posts_of(client: TestClient, name: Str) -> Int? {
  client.send(Server.people.list()).first_where(person => person.name == name)?.cleared_posts
}

test "Reported only goes by each thread's oldest report, and so do Next thread and a finished run" {
  play(() => {
    (mo, reg, ann) = (moderator("mo"), regular("reg"), joined("ann"))
    for title in ["Slugs", "Seeds", "Sheds", "Spades"] {
      _ = thread_by(reg, title, ["Help", "Please"])
    }

    for (thread_id, number) in [(4, 2), (3, 1), (1, 1), (4, 1)] {
      wait(1h)
      ann.send(report_of(thread_id, number))
    }

    tab = mo.open_tab("/patrol")
    expect tab.texts(css(".queued-title")) == ["Slugs", "Seeds", "Sheds", "Spades"]
    press(tab, "Reported only")
    expect tab.texts(css(".queued-title")) == ["Spades", "Sheds", "Slugs"]
    expect tab.texts(css(".queued-age"))[0] == "2 waiting, oldest report 3 hours ago"
    expect tab.texts(css(".queue .danger")) == ["2 reported", "1 reported", "1 reported"]
    for (button, address) in [
      ("Start patrolling", "/patrol/4"),
      ("Clear 2 posts", "/patrol/3"),
      ("Next thread", "/patrol/1"),
      ("Reported only", "/patrol/1"),
      ("Next thread", "/patrol/2"),
    ] {
      press(tab, button)
      expect tab.address() == address
    }
  })
}
