// What a moderator's open run does while their teammates work on the same posts.
import calls { Seen }
import test_tabs { BrowserTab, css }
import server/scenarios { TestClient, wait }
import ../site/src/viewport { Viewport }
import ./account { joined, signed_in }
import ./cast {
  TallWindow, clear_by, hiding_of, moderator, offered_to, open_run, press, queue_of, regular,
  reply_by, rewording, seen_by, thread_by,
}
import ./deciding
import ./decision { SeenPost }
import ./main { play }
import ./patrol_log
import ./people { invited }
import ./threads

with scenarios, test_tabs, Viewport = TallWindow {}

test "a post that was shown as dealt with doesn't slip back into the press" {
  play(() => {
    (mo, pat) = (moderator("mo"), moderator("pat"))
    id = thread_by(moderator("quin"), "Slugs", ["Help", "Pills"])
    tab = mo.open_tab("/patrol/{id}")
    _ = pat.send(hiding_of(id, 2))
    wait(2s)
    expect tab.texts(css(".is-stale .post-body")) == ["Pills"]

    pat.send(Server.patrol_log.undo(1))
    wait(300ms)
    tab.press("c")
    expect offered_to(mo, id) == ["Pills"] and tab.is_disabled("Clear 1 post")
  })
}

test "a moderator isn't told that theirs is the first check once a teammate has given it" {
  play(() => {
    (mo, pat) = (moderator("mo"), moderator("pat"))
    id = thread_by(joined("ann"), "Hello", ["I'm new."])
    tab = mo.open_tab("/patrol/{id}")
    expect tab.texts(css(".remark")) == ["Needs two moderators. Yours is the first check."]
    clear_by(pat, id)
    wait(2s)
    expect tab.texts(css(".remark")) == ["pat has checked this. Your check clears it."]
  })
}

test "a post whose Clear a teammate undoes is back on the patrol, but out of the press" {
  play(() => {
    (mo, pat) = (moderator("mo"), moderator("pat"))
    id = thread_by(regular("reg"), "Slugs", ["Help", "Beer?"])
    tab = open_run(mo, id)
    _ = pat.send(Server.deciding.clear(id, [SeenPost { number: 2, revision: 1 }]))
    wait(2s)
    expect tab.texts(css(".remark")) == ["Dealt with since you opened it."]

    pat.send(Server.patrol_log.undo(1))
    wait(2s)
    expect tab.texts(css(".remark")) == ["Back on the patrol, but your press leaves it out."]
    press(tab, "Clear 1 post")
    expect offered_to(mo, id) == ["Beer?"]
  })
}

test "a check still counts once its moderator has been disabled" {
  play(() => {
    (mo, (pat, pat_id)) = (moderator("mo"), invited("pat", :moderator))
    id = thread_by(joined("ann"), "Hello", ["I'm new."])
    clear_by(pat, id)
    signed_in("admin").send(Server.people.set_disabled(pat_id, true))
    tab = open_run(mo, id)
    expect tab.texts(css(".remark")) == ["pat has checked this. Your check clears it."]
    press(tab, "Clear 1 post")
    expect queue_of(mo).is_empty()
  })
}

// ## Generated teamwork
// Ann is a newcomer with two replies, and Mo has their run open. `pick` chooses the teammate who
// acts, and the reply.

type Deed = check | hide_or_restore | undo | reword | show_latest
type Step { deed: Deed, pick: u8 }
type Steps = List<Step> where it.size <= 12

type Team { ann: TestClient, mo: TestClient, teammates: List<TestClient>, tab: BrowserTab }

// The first reply begins as an edit of a cleared wording, and the second as half checked.
fn Team.new() -> Team {
  (ann, mo, pat, quin) = (joined("ann"), moderator("mo"), moderator("pat"), moderator("quin"))
  id = thread_by(ann, "Slugs", ["Help", "Beer"])
  clear_by(pat, id)
  clear_by(quin, id)
  reply_by(ann, id, "Wool")
  clear_by(quin, id)
  _ = ann.send(rewording(id, 2, "Beer", "Salt"))
  tab = mo.open_tab("/patrol/{id}")
  wait(1s)
  Team { ann, mo, teammates: [pat, quin], tab }
}

fn Team.take_step(self, step: Step) {
  (teammate, number) = (@teammates[step.pick % 2], 2 + Int(step.pick) / 2 % 2)
  post = copy teammate.send(Server.threads.read(1, 1)).posts[number - 1]
  seen = SeenPost { number, revision: post.revision }
  match step.deed {
    :check => _ = teammate.send(Server.deciding.clear(1, [seen]))
    :hide_or_restore => match post.hiding_to_restore {
      some(hiding) => teammate.send(Server.deciding.restore(1, number, Seen.of(hiding)))
      none => _ = teammate.send(Server.deciding.hide(1, [seen], :spam))
    }
    :undo => {
      latest = copy teammate.send(Server.patrol_log.latest()).first_where(entry => entry.may_undo)
      if latest is some(entry) { teammate.send(Server.patrol_log.undo(entry.id)) }
    }
    :reword => if post.hidden_for is none and post.wording is some(wording) {
      _ = @ann.send(rewording(1, number, wording.body, "{wording.body}!"))
    }
    :show_latest => if @tab.is_visible("Show the latest") { @tab.click("Show the latest") }
  }

  wait(2s)
}

fn ticked_in(tab: BrowserTab) -> List<Int> {
  [1, 2, 3].filter(
    number => tab.is_visible("Include post {number}") and tab.is_checked("Include post {number}")
  )
}

test "nothing that others do puts a post into a moderator's press" (steps: Steps) {
  set_time_limit(5m)
  play(() => {
    team = Team()
    for step in steps {
      before = ticked_in(team.tab)
      team.take_step(step)
      if step.deed is :show_latest {
        expect ticked_in(team.tab) == seen_by(team.mo, 1).map(seen => seen.number)
      } else {
        expect ticked_in(team.tab).all(number => before.has(number))
      }
    }
  })
}

// What a card says of a post's checks, and which of its words it marks as changed.
fn notes_on(tab: BrowserTab, number: Int) -> List<Text> {
  tab.texts(css(".post:has([aria-label='Include post {number}']) :is(.remark, ins, del)"))
}

test "each ticked post is described as it would be in a run that had just been opened" (
  steps: Steps,
) {
  set_time_limit(5m)
  play(() => {
    team = Team()
    for step in steps { team.take_step(step) }

    fresh = team.mo.open_tab("/patrol/1")
    for number in ticked_in(team.tab) {
      expect not notes_on(fresh, number).is_empty()
      expect notes_on(team.tab, number) == notes_on(fresh, number)
    }
  })
}
