// Takes each step of a generated history on the server and in plain_forum.tests, and compares them.
import calls { Edit, ExportCall, Seen }
import server/scenarios { TestClient, wait }
import ./account { signed_in }
import ./account_change { Setting }
import ./backlog
import ./cast { report_of }
import ./deciding
import ./decision { SeenPost, SeenReport }
import ./main { play }
import ./patrol
import ./patrol_log
import ./people { invited }
import ./plain_forum { Forum, Person, PlainPost, Treatment }
import ./post { Hiding }
import ./posting
import ./standing { Trust }
import ./threads
import ./wording { Wording }

type World {
  admin: TestClient,  // who only gives out roles, sets standings and watches
  accounts: List<(TestClient, Text)>,
  began_at: Moment,
  model: Forum = Forum {},
  screens: Map<Person, List<PlainPost>> = Map(),  // the run that each last looked at
  patrollers: List<Person> = [:mo, :pat],         // One who has been demoted keeps trying.
}

// Newt begins with four cleared posts and a fifth that's half checked, so that a few steps can make
// a regular of him and unmake him again. Reg's opening post has been cleared, edited and cleared,
// and then both its wordings reported.
fn World.new() -> World {
  accounts = [
    invited("mo", :moderator), invited("pat", :moderator), invited("reg"), invited("newt"),
  ]
  var world = World { admin: signed_in("admin"), accounts, began_at: Clock.now().round_down(1h) }
  world.treat(:reg, :as_regular)
  world.write(:reg, 1, title: "Slugs")
  world.look_and_clear(:pat, 1)
  world.reword(0)
  world.look_and_clear(:mo, 1)
  world.write(:newt, 2, title: "Seeds")
  for _ in 0..3 { world.write(:newt, 2) }
  world.look_and_clear(:pat, 2)
  world.write(:newt, 2)
  world.look_and_clear(:mo, 2)
  world.report(:newt, 0, edits_ago: 1)
  world.report(:pat, 0)
  world.write(:newt, 1)
  world.look(:mo, 1)
  world.look(:pat, 2)
  world
}

// Steps are taken ten seconds into a minute and read back at thirty, so a wait's minutes are exact.
fn World.wait_for_second(self, second: Int) {
  wait(@began_at + 1m * @model.minute + 1s * second - Clock.now())
}

// Moves time on, and gives a text that hasn't been used.
fn World.tick(edit self) -> Text {
  @model.pass_minutes(1)
  @wait_for_second(10)
  "Written at {@model.minute}"
}

fn World.client(self, who: Person) -> TestClient { @accounts[Int(who)].0 }

fn World.send<T: Owned>(self, who: Person, call: ExportCall<T>, is_allowed: Bool) {
  expect @client(who).post_call(call).status() == if is_allowed { 200 } else { 403 }
}

// ## Steps

fn World.write(edit self, author: Person, thread: Int, title: Text? = none) {
  body = @tick()
  is_allowed = @model.write(author, thread, title, body)
  match title {
    some(text) => @send(author, Server.posting.start_thread(text, body), is_allowed)
    none => @send(author, Server.posting.reply(thread, body), is_allowed)
  }
}

fn World.reword(edit self, index: Int, is_title: Bool = false) {
  (text, post) = (@tick(), copy @model.posts[index])
  was = Wording { title: post.words.title, body: post.words.body }
  now = if is_title { Wording { ..was, title: text } } else { Wording { ..was, body: text } }
  is_allowed = @model.reword(index, now.title, now.body)
  @send(post.author, Server.posting.reword(post.thread, post.number, Edit.of(was, now)), is_allowed)
}

fn World.report(edit self, who: Person, index: Int, edits_ago: Int = 0) {
  (_, post) = (@tick(), copy @model.posts[index])
  wordings = post.earlier + [post.words]
  revision = max(1, wordings.size - edits_ago)
  is_allowed = @model.report(who, index, wordings[revision - 1])
  @send(who, report_of(post.thread, post.number, revision), is_allowed)
}

fn World.look(edit self, who: Person, thread: Int) { @screens[who] = @model.run(who, thread) }
fn World.screen(self, who: Person) -> List<PlainPost> { @screens.get(who) else [] }

// What a page that shows these posts would send: their thread, and their wordings.
fn as_sent(posts: [PlainPost]) -> (Int, List<SeenPost>) {
  run = posts.map(post => SeenPost { number: post.number, revision: post.earlier.size + 1 })
  (posts.first()?.thread else 1, run)
}

fn World.reports_sent(self, posts: [PlainPost]) -> List<SeenReport> {
  posts.flat_map(post => {
    texts = (post.earlier + [post.words]).map(words => words.text())
    post.drawn_reports().map(report => SeenReport {
      post: SeenPost { number: post.number, revision: texts.size },
      revision: (texts.find(report.about) else panic("no wording is lost")) + 1,
      reporter_id: @accounts[Int(report.by)].1,
    })
  })
}

fn World.clear(edit self, who: Person) {
  seen = @screen(who)
  ((thread, run), is_allowed) = (as_sent(seen), @model.clear(who, seen))
  @send(who, Server.deciding.clear(thread, run, @reports_sent(seen)), is_allowed)
}

fn World.look_and_clear(edit self, who: Person, thread: Int) {
  @look(who, thread)
  @clear(who)
}

fn World.hide(edit self, who: Person, take seen: List<PlainPost>, insists: Bool = false) {
  ((thread, run), is_allowed) = (as_sent(seen), @model.hide(who, seen, insists))
  @send(who, Server.deciding.hide(thread, run, :spam, insists), is_allowed)
}

fn World.restore(edit self, who: Person, pick: Int) {
  hidden =
    List.filled_by(@model.posts.size, i => i).filter(i => @model.posts[i].hidden_by is not none)
  if hidden.is_empty() { return }
  index = hidden[pick % hidden.size]
  post = copy @model.posts[index]
  seen =
    Seen.of(Hiding { reason: :spam, decision_id: (post.hidden_by else panic("it's hidden")) + 1 })
  is_allowed = @model.restore(who, index)
  @send(who, Server.deciding.restore(post.thread, post.number, seen), is_allowed)
}

fn World.undo(edit self, who: Person, index: Int) {
  is_allowed = @model.undo(who, index)
  @send(who, Server.patrol_log.undo(index + 1), is_allowed)
}

table trust_for(treatment: Treatment) -> Trust {
  :by_their_posts => :automatic
  :as_regular     => :always_regular
  :as_newcomer    => :always_newcomer
}

fn World.treat(edit self, who: Person, treatment: Treatment) {
  @model.treat(who, treatment)
  @admin.send(Server.people.set_trust(@accounts[Int(who)].1, trust_for(treatment)))
}

fn World.swap_role(edit self, who: Person) {
  id = copy @accounts[Int(who)].1
  if @model.moderators.has(who) {
    @model.moderators.retain(it => it != who)
    @admin.send(Server.people.set_role(id, :member))
  } else {
    @model.moderators.push(who)
    @patrollers.push(who)
    @admin.send(Server.people.set_role(id, :moderator))
  }
}

type Deed =
  | write
  | reword
  | retitle
  | report
  | report_earlier
  | look
  | clear
  | look_and_clear
  | hide_run
  | insist_on_hiding
  | hide_post
  | restore
  | undo_own
  | undo_any
  | treat
  | swap_role
  | idle

// `pick` chooses the thread, the post, the press or the treatment. Small ones are the commonest, so
// posts and presses count back from the latest.
type Step { who: Person, deed: Deed, pick: u8 }

fn World.take_step(edit self, step: Step) {
  pick = Int(step.pick)
  (thread, on_duty) = (pick % 2 + 1, @patrollers[(Int(step.who) + pick / 2) % @patrollers.size])
  post_index = @model.posts.size - 1 - pick % @model.posts.size
  press_index = @model.presses.size - 1 - pick % @model.presses.size
  _ = @tick()
  match step.deed {
    :write => @write(step.who, thread)
    :reword => @reword(post_index)
    :retitle => @reword(thread - 1, is_title: true)
    :report => @report(step.who, post_index)
    :report_earlier => @report(step.who, post_index, edits_ago: 1)
    :look => @look(on_duty, thread)
    :clear => @clear(on_duty)
    :look_and_clear => @look_and_clear(on_duty, thread)
    :hide_run => @hide(on_duty, @screen(on_duty))
    :insist_on_hiding => @hide(on_duty, @screen(on_duty), insists: true)
    :hide_post => @hide(on_duty, [@model.posts[post_index]])
    :restore => @restore(on_duty, pick)
    :undo_own => @undo(@model.presses[press_index].by, press_index)
    :undo_any => @undo(on_duty, press_index)
    :treat => @treat(step.who, Treatment.all[pick % 3])
    :swap_role => @swap_role(step.who)
    :idle => @model.pass_minutes(40 * (pick % 4 + 1))
  }
}

// ## Comparing

fn text_of(wording: Wording) -> Text { "{wording.title else ""}: {wording.body}" }

fn World.compare_patrol(self, who: Person) {
  queue = @client(who).send(Server.patrol.queue())
  expect queue.map(row => (row.id, some(row.title), row.waiting, row.for_me, row.from_newcomers))
    == @model.queue().map(
      posts => (
        posts[0].thread,
        @model.opening(posts[0].thread).words.title,
        posts.size,
        posts.count(post => post.is_for(who)),
        posts.count(post => post.words.needs == 2),
      )
    )
  expect queue.map(row => (row.reported, row.reported_since.map(at => (at - @began_at) / 1m)))
    == @model.queue().map(
      posts => (
        posts.count(post => post.is_reported()),
        posts.flat_map(post => post.waiting_reports()).map(report => report.minute).min(),
      )
    )
  expect @client(who).send(Server.patrol.count_for_me()) == @model.posts.count(it => it.is_for(who))

  for thread in 1..=2 {
    (run, plain) = (@client(who).send(Server.patrol.run(thread)).posts, @model.run(who, thread))
    expect run.map(it => SeenPost { number: it.number, revision: it.revision }) == as_sent(plain).1
    expect run.map(it => text_of(it.wording)) == plain.map(it => it.words.text())
    expect run.map(it => it.cleared_wording.map(text_of)) == plain.map(it => it.compared_with())
    expect run.flat_map(it => it.reports.map(report => report.seen)) == @reports_sent(plain)
    expect run.map(it => it.open_reports) == plain.map(it => it.waiting_reports().size)
    expect run.flat_map(
      it => it.reports.map(
        report => (copy report.reporter, text_of(report.replaced_wording else it.wording))
      )
    )
      == plain.flat_map(
        it => it.drawn_reports().map(report => (Text(report.by.name), copy report.about))
      )
    expect run.map(it => (it.checks_needed, it.checked_by))
      == plain.map(it => (it.words.needs, it.words.readers.map(reader => Text(reader.name))))
  }
}

fn World.compare_thread(self, who: Person, thread: Int) {
  shown = @client(who).send(Server.threads.read(thread, 1)).posts
  plain = @model.posts.filter(post => post.thread == thread and post.number <= 25)
  is_moderator = @model.moderators.has(who)
  expect shown.map(it => it.is_waiting) == plain.map(it => is_moderator and it.is_unchecked())
  expect shown.map(it => it.is_reported_by_me) == plain.map(it => it.has_report(who, it.words))
  expect shown.map(it => it.wording.map(text_of)) == plain.map(it => {
    if it.hidden_by is none or is_moderator or it.author == who {
      some(it.words.text())
    } else {
      none
    }
  })
}

// `reader` is none for the admin, who has no posts.
fn World.compare_figures(self, everyone: [people.Person], reader: Person?) {
  for who in Person.all {
    listed = everyone.first_where(it => it.name == who.name) else panic("everyone is listed")
    expect listed.reports.map(it => (it.sent, it.dismissed, it.upheld))
      == @model.report_figures(who, reader)
  }
}

fn World.compare(self) {
  @wait_for_second(30)
  for who in @model.moderators {
    @compare_patrol(who)
    @compare_figures(@client(who).send(Server.people.list()), who)
  }

  everyone = @admin.send(Server.people.list())
  @compare_figures(everyone, none)
  for who in Person.all {
    listed = everyone.first_where(it => it.name == who.name) else panic("everyone is listed")
    expect listed.standing.name == @model.standing(who)
    expect listed.cleared_posts == @model.cleared_count(who)
    for thread in 1..=2 { @compare_thread(who, thread) }
  }

  log = @admin.send(Server.patrol_log.latest()).reversed()
  expect log.all(it => it.dismissed > 0 or it.numbers.size == it.covered)
  expect log.map(it => (it.moderator, it.covered, it.dismissed, it.is_undone))
    == @model.presses.map(it => (Text(it.by.name), it.texts.size, it.dismissed, it.is_undone))

  changes = @admin.send(Server.patrol_log.account_changes()).reversed()
  expect changes.map(it => (it.member, it.setting))
    == @model.treatment_log.map(it => (Text(it.0.name), Setting.standing(trust_for(it.1))))

  chart = @admin.send(Server.backlog.history(:day))
  expect chart.map(point => (point.waiting, point.longest_wait_minutes)) == @model.day_chart()
}

test "the queue, runs, threads, People, log and charts agree with the model" (steps: List<Step>)
    with scenarios {
  set_time_limit(10m)
  play(() => {
    var world = World()
    world.compare()
    for step in steps {
      world.take_step(step)
      world.compare()
    }
  })
}

test "the model agrees about a member's allowance, and the next day's" with scenarios {
  set_time_limit(5m)
  play(() => {
    var world = World()
    for _ in 0..301 { world.reword(0) }
    world.compare()
    world.model.pass_minutes(10 * 60)
    world.reword(0)
    world.compare()
  })
}

test "the model agrees about a flood of reports, and the runs that answer it" with scenarios {
  set_time_limit(5m)
  play(() => {
    var world = World()
    for _ in 0..24 { world.write(:reg, 1) }
    for _ in 0..12 {
      world.reword(0)
      world.report(:newt, 0)
    }

    for index in reverse 7..world.model.posts.size {
      world.report(:newt, index)
      world.report(:pat, index)
      if index % 4 == 0 { world.compare() }
    }

    for who in [Person.mo, :pat, :mo] {
      world.look_and_clear(who, 1)
      world.compare()
    }

    world.model.pass_minutes(15 * 60)
    world.report(:newt, 7)
    world.compare()
  })
}
