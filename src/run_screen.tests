import test_tabs { BrowserTab, css }
import server/scenarios { TestClient, wait }
import ../site/src/viewport { Viewport }
import ./account { joined }
import ./cast {
  TallWindow, clear_by, moderator, offered_to, open_run, press, regular, reply_by, report_of,
  rewording, thread_by,
}
import ./main { play }
import ./patrol
import ./patrol_log
import ./threads

with scenarios, test_tabs, Viewport = TallWindow {}

test "a moderator works through the queue, oldest thread first" {
  play(() => {
    (mo, pat, ann) = (moderator("mo"), moderator("pat"), joined("ann"))
    slugs = thread_by(pat, "Slugs", ["Help", "Beer?"])
    wait(1h)
    _ = thread_by(ann, "Pills", ["Cheap", "Very cheap"])
    reply_by(ann, slugs, "Wool?")
    reply_by(mo, slugs, "Frogs!")

    tab = mo.open_tab("/patrol")
    expect tab.texts(css(".queued-title")) == ["Slugs", "Pills"]
    expect tab.texts(css(".queued-age"))
      == ["4 unchecked, oldest 1 hour ago", "2 unchecked, oldest now"]
    expect tab.is_visible("You can check 5 posts.") and tab.texts(css(".patrol-count")) == ["5"]
    press(tab, "Start patrolling")
    expect tab.texts(css(".post-body")) == ["Help", "Beer?", "Wool?"]
    press(tab, "Clear 3 posts")
    expect tab.is_visible("Checked 3 posts. A second moderator has to see 1 of them.")

    // What's left of Slugs is newer than Pills.
    expect tab.texts(css(".queued-title")) == ["Pills", "Slugs"]
    expect tab.texts(css(".queue .badge"))
      == ["2 for you", "2 from newcomers", "Needs a teammate", "1 from newcomers"]
    press(tab, "Hide 2 posts")
    expect tab.is_visible("You've done your part. What's left needs a teammate.")

    teammate = open_run(pat, slugs)
    expect teammate.texts(css(".post-body")) == ["Wool?", "Frogs!"]
    expect teammate.texts(css(".remark")) == ["mo has checked this. Your check clears it."]
    press(teammate, "Clear 2 posts")
    expect tab.is_visible("Every post has been looked at.")
    expect ann.open_tab("/patrol").is_visible("Only moderators can patrol.")
  })
}

test "what arrives while a run is open stays off the screen, and out of the press" {
  play(() => {
    (mo, pat) = (moderator("mo"), moderator("pat"))
    id = thread_by(pat, "Slugs", ["Help", "Beer?"])
    tab = open_run(mo, id)
    _ = pat.send(rewording(id, 2, "Beer?", "Salt?"))
    reply_by(pat, id, "Anyone?")
    wait(2s)
    expect tab.texts(css(".post-body")) == ["Help", "Beer?"]
    expect tab.is_visible("Not on your screen yet: 2 new or edited posts.")
    press(tab, "Clear 1 post")
    expect offered_to(mo, id) == ["Salt?", "Anyone?"]
    expect tab.texts(css(".post-body")) == ["Salt?", "Anyone?"]
  })
}

test "an edit that overtakes a press is left out of it" {
  play(() => {
    (mo, pat) = (moderator("mo"), moderator("pat"))
    id = thread_by(pat, "Slugs", ["Help", "Beer?"])
    tab = open_run(mo, id)
    tab.set_network(:late_request(2s))
    tab.click("Clear 2 posts")
    _ = pat.send(rewording(id, 2, "Beer?", "Salt?"))
    tab.set_network(:ok)
    wait(3s)
    expect tab.is_visible("Cleared 1 post. Left out 1 post that had just been edited.")
    expect offered_to(mo, id) == ["Salt?"]
  })
}

test "an unticked post stays unchecked, and a teammate's work shows as it's done" {
  play(() => {
    (mo, pat, quin) = (moderator("mo"), moderator("pat"), moderator("quin"))
    id = thread_by(quin, "Slugs", ["Help", "Beer?"])
    tab = open_run(mo, id)
    press(tab, "Include post 2")
    tab.set_network(each(:ok, :lost_reply(1)))
    press(tab, "Clear 1 post")
    wait(45s)
    expect offered_to(pat, id) == ["Beer?"] and tab.is_disabled("Clear 0 posts")

    clear_by(pat, id)
    reply_by(quin, id, "Anyone?")
    wait(2s)
    expect tab.texts(css(".remark")) == ["Dealt with since you opened it."]
    press(tab, "Show the latest")
    expect tab.texts(css(".post-body")) == ["Anyone?"]
  })
}

test "a run that has only just appeared can't be cleared, and can be skipped" {
  play(() => {
    (mo, pat) = (moderator("mo"), moderator("pat"))
    for title in ["Slugs", "Seeds", "Sheds"] { _ = thread_by(pat, title, ["Help"]) }
    tab = open_run(mo, 1)
    tab.click("Clear 1 post")
    expect tab.address() == "/patrol/2" and tab.is_disabled("Clear 1 post")
    wait(1s)
    press(tab, "Next thread")
    expect tab.address() == "/patrol/3"
  })
}

test "what has just been brought onto the screen can't be cleared at once" {
  play(() => {
    (mo, pat) = (moderator("mo"), moderator("pat"))
    id = thread_by(pat, "Slugs", ["Help"])
    tab = open_run(mo, id)
    reply_by(pat, id, "Anyone?")
    wait(2s)
    tab.click("Show the latest")
    tab.press(each("c", "h"))
    expect tab.is_disabled("Clear 2 posts") and offered_to(mo, id) == ["Help", "Anyone?"]
  })
}

test "a full run stays whole when an earlier post rejoins the patrol" {
  play(() => {
    (mo, pat) = (moderator("mo"), moderator("pat"))
    id = thread_by(pat, "Counting", ["1", "2"])
    clear_by(mo, id)
    for number in 3..=22 { reply_by(pat, id, "{number}") }
    tab = open_run(mo, id)
    _ = pat.send(rewording(id, 2, "2", "Two"))
    wait(2s)
    expect tab.is_visible("Not on your screen yet: 1 new or edited post.")
    press(tab, "Clear 20 posts")
    expect offered_to(mo, id) == ["Two"]
  })
}

test "keys clear, hide and skip, but one that's held down acts only once" {
  play(() => {
    (mo, pat) = (moderator("mo"), moderator("pat"))
    for title in ["Slugs", "Seeds", "Pills"] { _ = thread_by(pat, title, ["Help"]) }
    tab = mo.open_tab("/patrol")
    press(tab, css(each("header [href='/patrol/1']", ".queue [href='/patrol/1']")))
    tab.key_down("c")
    wait(2s)
    tab.key_repeat("c")
    tab.key_up("c")

    // A letter that's typed in a menu is only for finding one of its items.
    tab.click("Hide post 1")
    tab.press("c")
    tab.press("escape")
    tab.press("n")
    wait(2s)
    tab.press("h")
    expect tab.is_visible("Hid 1 post.")
    expect tab.texts(css(".queued-title")) == ["Seeds"]
  })
}

test "a wording that was replaced before anyone checked it can be read from the run" {
  play(() => {
    (mo, ann) = (moderator("mo"), joined("ann"))
    id = thread_by(ann, "Slugs", ["Help", "You fools"])
    _ = ann.send(rewording(id, 2, "You fools", "Thank you"))
    tab = open_run(mo, id)
    tab.click("History of post 2")
    expect tab.texts(css("dialog .post-body")) == ["You fools"]
  })
}

test "the thread shows a moderator what's hidden, why, and what's still unchecked" {
  play(() => {
    (mo, pat) = (moderator("mo"), moderator("pat"))
    id = thread_by(pat, "Slugs", ["Help"])
    clear_by(mo, id)
    reply_by(pat, id, "Who won the match?")
    tab = open_run(mo, id)
    tab.type("Reason for hiding", "as off topic")
    press(tab, "Hide 1 post")
    reply_by(pat, id, "Sorry.")

    tab.visit("/threads/{id}")
    expect tab.has_text(css("#post-2"), "Hidden by a moderator: off topic.")
    expect tab.texts(css(".is-waiting .post-body")) == ["Sorry."]
  })
}

test "a run says how many posts come after it, and how many are left for a teammate" {
  play(() => {
    mo = moderator("mo")
    id = thread_by(regular("reg"), "Slugs", ["Help"; 23])
    for body in ["Beer?", "Wool?"] { reply_by(mo, id, body) }
    tab = open_run(mo, id)
    expect tab.count(css(".post")) == 20
    expect tab.texts(css("#run hgroup p"))
      == ["Read the whole thread · 3 more after this run · 2 posts left for a teammate"]
  })
}

test "the reason for hiding is kept for the next thread, until a reload" {
  play(() => {
    reg = regular("reg")
    for title in ["Slugs", "Seeds"] { _ = thread_by(reg, title, ["Help"]) }
    tab = open_run(moderator("mo"), 1)
    expect tab.value("Reason for hiding") == "against_rules"
    tab.type("Reason for hiding", "as spam")
    press(tab, "Next thread")
    expect tab.address() == "/patrol/2" and tab.value("Reason for hiding") == "spam"
    tab.reload()
    expect tab.value("Reason for hiding") == "against_rules"
  })
}

// ## What's drawn is what's cleared
// No claim can say what a view draws. So this reads the screen before each press, and compares it
// with what the server then clears.

// `pick` chooses a reply. An edit may also be made while the press is on its way.
type Event =
  | reply
  | reword(pick: u8)
  | report(pick: u8)
  | teammate_clears
  | toggle(pick: u8)
  | show_latest
  | clear(overtaken_at: u8?)

// With no more than these, the thread fits in one run.
type Events = List<Event> where it.size <= 16

// Quin writes the posts, and Mo has their run open. No wording or note is a part of any other.
type Sitting {
  mo: TestClient,
  quin: TestClient,
  tab: BrowserTab,
  bodies: List<Text>,
  time: Int = 0,
}

fn Sitting.new_body(edit self) -> Text {
  @time += 1
  "w{@time}w"
}

fn Sitting.reply_number(self, pick: u8) -> Int { 2 + Int(pick) % (@bodies.size - 1) }

fn Sitting.reword(edit self, pick: u8) {
  (number, body) = (@reply_number(pick), @new_body())
  _ = @quin.send(rewording(1, number, @bodies[number - 1], body))
  @bodies[number - 1] = body
}

fn notes_under(posts: [patrol.RunPost]) -> List<Text> {
  posts.flat_map(post => post.reports.filter_map(report => report.note.map(note => Text(note))))
}

fn Sitting.open_notes(self) -> List<Text> { notes_under(@mo.send(Server.patrol.run(1)).posts) }

fn Sitting.clear(edit self, overtaken_at: u8?) {
  ticked = @mo.send(Server.patrol.run(1)).posts.filter(post => {
    @tab.has_text(css("#run"), post.wording.body) and @tab.is_checked("Include post {post.number}")
  })

  if ticked.is_empty() { return }

  is_drawn = Map.of(@open_notes(), note => (copy note, @tab.has_text(css("#run"), note)))
  logged_before = @mo.send(Server.patrol_log.latest()).size
  @tab.set_network(:late_request(2s))
  @tab.click("Clear {ticked.size.with_noun("post", "posts")}")
  if overtaken_at is some(pick) { @reword(pick) }
  @tab.set_network(:ok)
  wait(5s)

  log = @mo.send(Server.patrol_log.latest())
  unedited = ticked.filter(post => @bodies.has(post.wording.body))
  expect log[..log.size - logged_before].flat_map(entry => entry.numbers)
    == unedited.map(post => post.number)
  dismissed = notes_under(unedited).filter(note => is_drawn[note])
  expect @open_notes() == is_drawn.keys().filter(note => not dismissed.has(note))
  if not @tab.address().starts_with("/patrol/1") { @tab.visit("/patrol/1") }
}

test "whatever happens while a run is open, Clear covers just what's drawn and ticked" (
  events: Events,
) {
  set_time_limit(5m)
  play(() => {
    (mo, pat, quin) = (moderator("mo"), moderator("pat"), moderator("quin"))
    tab = open_run(mo, thread_by(quin, "Slugs", ["Help", "Beer", "Wool"]))
    var sitting = Sitting { mo, quin, tab, bodies: ["Help", "Beer", "Wool"] }
    for event in events + [Event.clear(none)] {
      match event {
        :reply => {
          body = sitting.new_body()
          reply_by(quin, 1, body)
          sitting.bodies.push(body)
        }
        :reword(pick) => sitting.reword(pick)
        :report(pick) => {
          post = copy pat.send(Server.threads.read(1, 1)).posts[sitting.reply_number(pick) - 1]
          reporter = if pick / 4 % 2 == 0 { copy pat } else { copy sitting.mo }
          reporter.send(report_of(1, post.number, post.revision, sitting.new_body()))
        }
        :teammate_clears => clear_by(pat, 1)
        :toggle(pick) => {
          box = "Include post {sitting.reply_number(pick)}"
          if tab.is_visible(box) and not tab.is_disabled(box) { tab.click(box) }
        }
        :show_latest => if tab.is_visible("Show the latest") { tab.click("Show the latest") }
        :clear(overtaken_at) => sitting.clear(overtaken_at)
      }

      wait(2s)
    }
  })
}
