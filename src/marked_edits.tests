// Which edits are drawn with their changes marked, and which are drawn whole.
import calls { Edit }
import test_tabs { BrowserTab, css }
import server/scenarios
import ../site/src/viewport { Viewport }
import ./cast { TallWindow, clear_by, moderator, open_run, regular, rewording, thread_by }
import ./main { play }
import ./posting
import ./wording { Wording }

with scenarios, test_tabs, Viewport = TallWindow {}

test "an edit of a cleared post is shown with its changes marked" {
  play(() => {
    (mo, pat) = (moderator("mo"), moderator("pat"))
    id = thread_by(pat, "Slugs", ["Help", "Try a ring of wool round each plant"])
    clear_by(mo, id)
    _ = pat.send(
      rewording(id, 2, "Try a ring of wool round each plant", "Try a ring of salt round each plant")
    )
    tab = open_run(mo, id)
    expect tab.has_text(css(".changes del"), "wool") and tab.has_text(css(".changes ins"), "salt")
  })
}

test "a changed title is marked, and drawn with all of a long post" {
  play(() => {
    (mo, pat) = (moderator("mo"), moderator("pat"))
    paragraphs = List.filled_by(40, i => "This is paragraph {i}.")
    was = Wording { title: "Slugs", body: paragraphs.join("\n\n") }
    id = thread_by(pat, "Slugs", [was.body])
    clear_by(mo, id)
    _ = pat.send(Server.posting.reword(id, 1, Edit.of(was, Wording { ..was, title: "Pills" })))
    tab = open_run(mo, id)
    expect tab.has_text(css(".changes ins"), "Pills")
    expect paragraphs.all(text => tab.has_text(css(".changes"), text))
  })
}

test "a long post's small edit is marked, and its rewriting is drawn whole" {
  play(() => {
    (mo, pat, half) = (moderator("mo"), moderator("pat"), "Slugs eat my beans daily. ".repeat(150))
    (was, edited, rewritten) =
      ("{half}wool {half}End", "{half}salt {half}End", "Buy pills. ".repeat(700).trim())
    id = thread_by(pat, "Slugs", ["Help", was])
    clear_by(mo, id)
    _ = pat.send(rewording(id, 2, was, edited))
    tab = mo.open_tab("/patrol/{id}")
    expect tab.texts(css(".changes :is(del, ins)")) == ["wool", "salt"]

    _ = pat.send(rewording(id, 2, edited, rewritten))
    tab.reload()
    expect tab.texts(css(".post-body")) == [Text(rewritten)]
    expect tab.is_visible("So much of this has changed that its changes aren't marked.")
  })
}

const too_many_lines = "This has too many lines for its changes to be marked."

test "an edit that's drawn whole gives only the first reason that it isn't marked" {
  play(() => {
    (unbroken, words, invisible) = (" {"a".repeat(600)}", " word".repeat(251), " \u{200b}!")
    run_together = "This has over 200 lines, so its lines were run together."
    cases: List<(Text, List<Text>)> = [
      (unbroken + "\nHi".repeat(201), [too_many_lines, run_together]),
      (unbroken + words, ["This has too much unbroken text for its changes to be marked."]),
      (words + invisible, ["So much of this has changed that its changes aren't marked."]),
      (invisible, ["Marks could change how this reads, so its changes aren't marked."]),
    ]
    (addition, notes) = cases[each(0..4)]
    (mo, reg) = (moderator("mo"), regular("reg"))
    id = thread_by(reg, "Slugs", ["Help", "Hello."])
    clear_by(mo, id)
    _ = reg.send(rewording(id, 2, "Hello.", "Hello.{addition}"))
    tab = open_run(mo, id)
    expect tab.texts(css(".wording small")) == notes and tab.count(css(".changes")) == 0
    expect tab.has_text(css(".post-body"), "Hello.")
  })
}

test "a title counts as a line for marking, but not for running lines together" {
  play(() => {
    (mo, reg) = (moderator("mo"), regular("reg"))
    (was, now) = ("Hi\n".repeat(199) + "Hi", "Hi\n".repeat(199) + "Bye")
    id = thread_by(reg, "Slugs", [was, was])
    clear_by(mo, id)
    opening = Wording { title: "Slugs", body: was }
    _ = reg.send(Server.posting.reword(id, 1, Edit.of(opening, Wording { ..opening, body: now })))
    _ = reg.send(rewording(id, 2, was, now))
    tab = open_run(mo, id)
    expect tab.texts(css("#wording-1-2 small")) == [too_many_lines]
    expect tab.texts(css("#wording-2-2 :is(del, ins)")) == ["Hi", "Bye"]
    expect tab.count(css(".changes")) == 1 and tab.count(css(".run-together")) == 0
  })
}

// ## Marks mustn't keep a moderator from reading what members read

const thanks = Wording { title: "Gardens", body: "Thanks for the photos of your garden." }

// Mo's run of a post that was cleared and then edited, with its History open.
fn run_after(edited: Wording, was: Wording = thanks) -> BrowserTab {
  (mo, reg) = (moderator("mo"), regular("reg"))
  clear_by(mo, thread_by(reg, "Gardens", [was.body]))
  _ = reg.send(Server.posting.reword(1, 1, Edit.of(was, edited)))
  tab = mo.open_tab("/patrol/1")
  tab.click("History of post 1")
  tab
}

test "an edit that's written backward is drawn whole, as the thread draws it" {
  play(() => {
    threat = " \u{202e}evil uoy erehw wonk I"
    edited = if each(false, true) {
      Wording { ..thanks, title: "Gardens{threat}" }
    } else {
      Wording { ..thanks, body: "{thanks.body}{threat}" }
    }

    tab = run_after(edited)
    expect tab.count(css(".changes")) == 0
    for place in [".wording", "dialog .post:last-child"] {
      expect tab.has_text(css(place), threat) and tab.has_text(css(place), "changes aren't marked")
    }
  })
}

test "an ordinary edit is marked, in any script" {
  play(() => {
    addition = each(
      " They're lovely.",
      " شكرا على 12 صورة.",
      " תודה",
      " می\u{200c}خواهم",
      " ขอบคุณ",
      " 谢谢",
      " ❤\u{fe0f} 👩\u{200d}🌾 1\u{fe0f}\u{20e3}",
    )
    tab = run_after(Wording { ..thanks, body: "{thanks.body}{addition}" })
    expect tab.texts(css(".changes ins")) == [Text(addition.trim()), Text(addition.trim())]
  })
}

test "so is a word or a number that's replaced in a right-to-left line" {
  play(() => {
    was = Wording { ..thanks, body: "شكرا على 12 صورة من حديقتك." }
    tab = run_after(Wording { ..was, body: "شكرا على 13 صورة من بيتك." }, was: was)
    expect tab.texts(css(".wording :is(del, ins)")) == ["12", "13", "حديقتك", "بيتك"]
  })
}
