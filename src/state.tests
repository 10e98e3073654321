// These tests break each rule in `State.rules` on purpose. The mutations never do, so nothing else
// would notice if a rule were weakened or removed. Each names its rule, since another one might
// refuse the same change.
import server/password_reset
import ./account_change { Setting }
import ./allowance { Allowance, tally_key, used_today }
import ./decision { SeenPost, SeenReport }

// Ann is a newcomer. She has started a thread, and Mo has checked it.
fn sample_state() -> State {
  var sample = State {}
  sample.names.insert("ann", "Ann")
  sample.wordings.insert((1, 1, 1), words_by("ann"))
  sample.posts.insert((1, 1), anns_post())
  sample.decisions.insert(1, mos_press())
  sample
}

fn mos_press() -> Decision {
  Decision { moderator_id: "mo", at: Moment.epoch(), verdict: :cleared, thread_id: 1, posts: [] }
}

fn anns_post() -> Post { Post("ann", :newcomer, Moment.epoch()).checked("mo", 1) }

fn words_by(author_id: Str, body: Str = "Hello") -> Private<Version> {
  Private(author_id, Version { wording: wording.Wording { body }, written_at: Moment.epoch() })
}

const moderator = Role.moderator.rank()

// The rule that a change to `before` breaks, if any.
fn rule_broken(
  before: State,
  user_id: Str,
  role: Int = 0,
  now: Moment = Moment.epoch(),
  make_edit: fn(edit State),
) -> Text? {
  var after = copy before, tx = saved_state.fake_tx(user_id, now, role)
  make_edit(edit after)
  saved_state.run_rules(before, after, edit tx)
  tx.broken_rule.map(it => "{it}")
}

fn broken_by(user_id: Str, role: Int = 0, make_edit: fn(edit State)) -> Text? {
  rule_broken(sample_state(), user_id, role, make_edit)
}

// This saves a wording too if the post needs one, so that only the post can break a rule.
fn save(edit db: State, user_id: Str, post: Post, number: Int = 1) {
  db.posts.put((1, number), post)
  key = (1, number, post.revision)
  if not db.wordings.has(key) { add_wording(edit db, user_id, key) }
}

fn add_wording(edit db: State, user_id: Str, key: (Int, Int, Int)) {
  db.wordings.put(key, words_by(user_id))
  set_tally(edit db, user_id, :wordings, used_today(db, user_id, :wordings, Moment.epoch()) + 1)
}

fn set_tally(edit db: State, user_id: Str, kind: Allowance, used: Int) {
  db.tallies.put(tally_key(user_id, kind), Tally { day: Moment.epoch(), used })
}

fn broken_by_saving(user_id: Str, role: Int, post: Post, number: Int = 1) -> Text? {
  broken_by(user_id, role, db => save(edit db, user_id, post, number))
}

fn state_with(post: Post) -> State {
  var sample = sample_state()
  save(edit sample, "ann", post)
  sample
}

const later = Moment.epoch() + 1h

// The rule that Ann breaks, if any, by changing her post an hour after she wrote it.
fn broken_by_ann(was: Post, now: Post) -> Text? {
  rule_broken(state_with(was), "ann", now: later, db => save(edit db, "ann", now))
}

test "only moderators can set someone else's name" {
  rule = "only moderators can set someone else's name"
  expect broken_by("cy", db => db.names.put("cy", "Cy")) is none
  expect broken_by("bo", db => db.names.put("cy", "Cy")) == rule
  expect broken_by("mo", moderator, db => db.names.put("cy", "Cy")) is none
}

fn mos_change(setting: Setting) -> AccountChange {
  AccountChange {
    moderator_id: "mo",
    at: Moment.epoch(),
    member_id: "ann",
    member_name: "Ann",
    setting,
  }
}

// The rule that a moderator breaks, if any, by renaming Ann to Amy and logging this.
fn broken_by_renaming(user_id: Str, change: AccountChange?) -> Text? {
  broken_by(user_id, moderator, db => {
    db.names.put("ann", "Amy")
    if change is some(entry) { db.account_changes.put(1, entry) }
  })
}

// The rule that Mo breaks, if any, by doing this to the account of another moderator.
fn broken_on_teammate(make_edit: fn(edit State, Str)) -> Text? {
  var before = State {}, tx = saved_state.fake_tx("mo", Moment.epoch(), moderator)
  pat = password_reset.invite(edit tx, "pat@example.com", members.allowed_by_app(), database)
  members.set_role(edit tx, pat.id, moderator, members.allowed_by_app(), database)
  before.names.insert(pat.id, "Pat")
  var after = copy before
  make_edit(edit after, pat.id)
  saved_state.run_rules(before, after, edit tx)
  tx.broken_rule.map(it => "{it}")
}

test "a name stays as long as its account" {
  expect broken_on_teammate((db, id) => db.names.remove(id))
    == "a name stays as long as its account"
}

test "a name is only changed by someone of a higher rank" {
  rule = "a name is only changed by someone of a higher rank"
  change = mos_change(:name("Amy"))
  expect broken_by_renaming("mo", change) is none
  expect broken_by_renaming("ann", AccountChange { ..change, moderator_id: "ann" }) == rule
  expect broken_on_teammate((db, id) => db.names.put(id, "Amy")) == rule
}

test "a change of name is logged" {
  rule = "a change of name is logged"
  expect broken_by_renaming("mo", none) == rule
  expect broken_by_renaming("mo", mos_change(:name("Bo"))) == rule
  expect broken_by_renaming("mo", AccountChange { ..mos_change(:name("Amy")), member_name: "Bo" })
    == rule
}

// The rule that Mo breaks, if any, by making Ann a regular and logging this.
fn broken_by_promoting(change: AccountChange?) -> Text? {
  broken_by("mo", moderator, db => {
    db.trust.put("ann", :always_regular)
    if change is some(entry) { db.account_changes.put(1, entry) }
  })
}

test "only a moderator says who is a regular" {
  rule = "only a moderator says who is a regular"
  expect broken_by_promoting(mos_change(:standing(:always_regular))) is none
  expect broken_by("ann", db => db.trust.put("ann", :always_regular)) == rule
}

test "a standing is only set by someone of a higher rank" {
  rule = "a standing is only set by someone of a higher rank"
  expect broken_by("mo", moderator, db => db.trust.put("mo", :always_regular)) == rule
  expect broken_on_teammate((db, id) => db.trust.put(id, :always_regular)) == rule
}

test "a standing that's set by hand is logged" {
  rule = "a standing that's set by hand is logged"
  change = mos_change(:standing(:always_regular))
  expect broken_by_promoting(none) == rule
  expect broken_by_promoting(mos_change(:standing(:automatic))) == rule
  expect broken_by_promoting(AccountChange { ..change, member_id: "bo" }) == rule
  expect broken_by_promoting(AccountChange { ..change, member_name: "Bo" }) == rule

  var promoted = sample_state()
  promoted.trust.put("ann", :always_regular)
  expect rule_broken(promoted, "mo", moderator, db => db.trust.remove("ann")) == rule
}

test "a change to an account is logged by its moderator, for good" {
  rule = "a change to an account is logged by its moderator, for good"
  change = mos_change(:standing(:always_regular))
  expect broken_by_promoting(AccountChange { ..change, moderator_id: "pat" }) == rule
  expect broken_by_promoting(AccountChange { ..change, at: later }) == rule
  expect broken_by("mo", role: 0, db => db.account_changes.put(1, change)) == rule

  var logged = sample_state()
  logged.account_changes.put(1, mos_change(:standing(:automatic)))
  expect rule_broken(logged, "mo", moderator, db => db.account_changes.put(1, change)) == rule
  expect rule_broken(logged, "mo", moderator, db => db.account_changes.remove(1)) == rule
}

test "nobody writes in another's name" {
  rule = "nobody writes in another's name"
  expect broken_by("ann", db => add_wording(edit db, "ann", (1, 1, 2))) is none
  expect broken_by("mo", moderator, db => db.wordings.put((1, 1, 2), words_by("ann"))) == rule
  expect broken_by_saving("bo", 0, Post("ann", :newcomer, Moment.epoch()), number: 2) == rule
}

test "no wording is lost or rewritten" {
  rule = "no wording is lost or rewritten"
  expect broken_by("ann", db => db.wordings.put((1, 1, 1), words_by("ann", "Goodbye"))) == rule
  expect broken_by("ann", db => db.wordings.remove((1, 1, 1))) == rule
}

test "a post stays, and only its author can edit it" {
  rule = "a post stays, and only its author can edit it"
  edited = anns_post().edited(:newcomer, Moment.epoch())
  expect broken_by_saving("ann", 0, edited) is none
  expect broken_by_saving("bo", 0, edited) == rule
  expect broken_by_saving("bo", 0, Post { ..edited, author_id: "bo" }) == rule
  expect broken_by(each("ann", "mo"), moderator, db => db.posts.remove((1, 1))) == rule
}

test "a wording is only added to its writer's own post" {
  rule = "a wording is only added to its writer's own post"
  expect broken_by("bo", db => db.wordings.put((1, each(1, 2), 2), words_by("bo"))) == rule
}

test "a member adds at most 300 wordings a day" {
  rule = "a member adds at most 300 wordings a day"
  var busy = sample_state()
  set_tally(edit busy, "ann", :wordings, 299)
  expect rule_broken(busy, "ann", db => add_wording(edit db, "ann", (1, 1, 2))) is none
  expect rule_broken(busy, "ann", db => db.wordings.put((1, 1, 2), words_by("ann"))) == rule
  expect rule_broken(busy, "ann", db => db.tallies.remove(tally_key("ann", :wordings))) == rule
  expect rule_broken(busy, "bo", db => db.tallies.remove(tally_key("ann", :wordings)))
    == "nobody changes another's tally"

  set_tally(edit busy, "ann", :wordings, 300)
  expect rule_broken(busy, "ann", db => add_wording(edit db, "ann", (1, 1, 2))) == rule
  expect rule_broken(busy, "ann", moderator, db => add_wording(edit db, "ann", (1, 1, 2))) is none
}

test "a new wording needs all of its author's checks" {
  rule = "a new wording needs all of its author's checks"
  expect broken_by_saving("ann", 0, Post { ..anns_post(), revision: 2 }) == rule
  expect broken_by_saving("ann", 0, anns_post().edited(:regular, Moment.epoch())) == rule
  expect broken_by_saving("mo", moderator, Post { ..anns_post(), standing: :regular }) == rule
  expect broken_by_saving("bo", 0, Post("bo", :regular, Moment.epoch()), number: 2) == rule

  cleared = anns_post().checked("pat", 1)
  for post in [cleared, cleared.edited(:newcomer, later)] {
    expect broken_by_ann(cleared, Post { ..post, inherits_two_checks: true }) == rule
  }
}

// The standings that the rules let Bo give to a new post, when he has already written these.
fn standings_open_to_bo(posts: [Post], trust: Trust? = none, role: Int = 0) -> List<Standing> {
  var before = sample_state()
  for i, post in posts { save(edit before, "bo", post, number: i + 2) }
  if trust is some(set_by_hand) { before.trust.put("bo", set_by_hand) }
  Standing.all.filter(standing => {
    next = Post("bo", standing, Moment.epoch())
    rule_broken(before, "bo", role, db => save(edit db, "bo", next, posts.size + 2)) is none
  })
}

test "a new wording takes the standing that its author is due, and no other" {
  half_checked = Post("bo", :newcomer, Moment.epoch()).checked("mo", 1)
  cleared = half_checked.checked("pat", 1)
  hidden = Post { ..cleared, hiding: post.Hiding { reason: :spam, decision_id: 1 } }
  four = List.filled(4, cleared)
  for fifth in [half_checked, hidden, Post { ..cleared, author_id: "ann" }] {
    expect standings_open_to_bo(four + [fifth]) == [:newcomer]
  }

  for fifth in [cleared, cleared.edited(:newcomer, later)] {
    expect standings_open_to_bo(four + [fifth]) == [:regular]
  }

  expect standings_open_to_bo(four + [cleared], :always_newcomer) == [:newcomer]
  expect standings_open_to_bo([], :always_regular) == [:regular]
  expect standings_open_to_bo([], :always_newcomer, moderator) == [:moderator]
}

test "a post that needs two checks does until it has them" {
  var before = sample_state()
  before.trust.put("ann", :always_regular)
  eased = Post { ..Post("ann", :regular, Moment.epoch()), revision: 2 }
  expect rule_broken(before, "ann", db => save(edit db, "ann", eased))
    == "a post that needs two checks does until it has them"
}

fn pats_press() -> Decision {
  Decision { ..mos_press(), moderator_id: "pat", posts: [SeenPost { number: 1, revision: 1 }] }
}

// The rule that Pat breaks, if any, by checking Ann's post and logging this.
fn broken_by_checking(press: Decision?) -> Text? {
  broken_by("pat", moderator, db => {
    db.posts.put((1, 1), anns_post().checked("pat", 1))
    if press is some(entry) { db.decisions.put(2, entry) }
  })
}

test "a check is only given by a logged Clear of that wording" {
  rule = "a check is only given by a logged Clear of that wording"
  expect broken_by_checking(none) == rule
  expect broken_by_checking(Decision { ..pats_press(), thread_id: 2 }) == rule
  expect broken_by_checking(Decision { ..pats_press(), verdict: :restored }) == rule
  for other in [SeenPost { number: 1, revision: 2 }, SeenPost { number: 2, revision: 1 }] {
    expect broken_by_checking(Decision { ..pats_press(), posts: [other] }) == rule
  }
}

test "a moderator gives or takes back only their own check" {
  rule = "a moderator gives or takes back only their own check"
  expect broken_by_checking(pats_press()) is none
  expect broken_by_saving("bo", 0, anns_post().checked("bo", 1)) == rule
  expect broken_by_saving("mo", moderator, anns_post().checked("pat", 1)) == rule
  expect broken_by_saving("mo", moderator, Post { ..anns_post(), checked_by: [] }) is none
  expect broken_by_saving("pat", moderator, Post { ..anns_post(), checked_by: [] }) == rule
}

test "only a moderator hides or restores a post, and never their own" {
  rule = "only a moderator hides or restores a post, and never their own"
  hidden = Post { ..anns_post(), hiding: post.Hiding { reason: :spam, decision_id: 1 } }
  expect broken_by_saving("mo", moderator, hidden) is none
  expect broken_by_saving("bo", 0, hidden) == rule
  expect broken_by_saving("ann", moderator, hidden) == rule
}

test "a hidden post takes no edits, and a hidden thread no replies" {
  rule = "a hidden post takes no edits, and a hidden thread no replies"
  hidden = Post { ..anns_post(), hiding: post.Hiding { reason: :spam, decision_id: 1 } }
  expect broken_by_ann(hidden, hidden.edited(:newcomer, later)) == rule

  reply = Post("bo", :newcomer, Moment.epoch())
  expect rule_broken(state_with(hidden), "bo", db => save(edit db, "bo", reply, number: 2)) == rule
}

test "a post keeps its place, until it's edited after being cleared" {
  rule = "a post keeps its place, until it's edited after being cleared"
  (waiting, cleared) = (anns_post(), anns_post().checked("pat", 1))
  (still_waiting, back) = (waiting.edited(:newcomer, later), cleared.edited(:newcomer, later))
  expect broken_by_ann(waiting, still_waiting) is none and broken_by_ann(cleared, back) is none
  expect broken_by_ann(waiting, Post { ..still_waiting, waiting_since: later }) == rule
  expect broken_by_ann(cleared, Post { ..back, waiting_since: later + each(-1h, 1s) }) == rule
  expect broken_by_ann(cleared, Post { ..back, posted_at: later }) == rule
  expect broken_by_ann(cleared, Post { ..cleared, waiting_since: later }) == rule

  reply = Post { ..Post("bo", :newcomer, Moment.epoch()), waiting_since: later }
  expect broken_by_saving("bo", 0, reply, number: 2) == rule
}

test "a replaced wording counts as cleared just if it was" {
  rule = "a replaced wording counts as cleared just if it was"
  (waiting, cleared) = (anns_post(), anns_post().checked("pat", 1))
  expect broken_by_ann(waiting, Post { ..waiting.edited(:newcomer, later), cleared_revisions: [1] })
    == rule
  expect broken_by_ann(cleared, Post { ..cleared.edited(:newcomer, later), cleared_revisions: [] })
    == rule
  expect broken_by_ann(cleared, Post { ..cleared.edited(:newcomer, later), cleared_revisions: [2] })
    == rule
  expect broken_by_ann(waiting, Post { ..waiting, cleared_revisions: [1] }) == rule

  reply = Post { ..Post("bo", :newcomer, Moment.epoch()), cleared_revisions: [1] }
  expect broken_by_saving("bo", 0, reply, number: 2) == rule
}

// The rule that Mo breaks, if any, by forgetting that Ann's first wording was cleared.
fn broken_by_forgetting(press: Decision, is_undone: Bool = true) -> Text? {
  edited = anns_post().checked("pat", 1).edited(:newcomer, later)
  var before = state_with(edited)
  before.decisions.put(1, press)
  rule_broken(before, "mo", moderator, db => {
    db.posts.put((1, 1), Post { ..edited, cleared_revisions: [] })
    db.decisions.put(1, Decision { ..press, is_undone })
  })
}

test "a replaced wording stays cleared, unless a check of it is undone" {
  rule = "a replaced wording stays cleared, unless a check of it is undone"
  press = Decision { ..mos_press(), posts: [SeenPost { number: 1, revision: 1 }] }
  expect broken_by_forgetting(press) is none
  expect broken_by_forgetting(press, is_undone: false) == rule
  expect broken_by_forgetting(Decision { ..press, thread_id: 2 }) == rule
  expect broken_by_forgetting(Decision { ..press, verdict: :hid(:spam) }) == rule
  expect broken_by_forgetting(Decision { ..press, posts: [SeenPost { number: 1, revision: 2 }] })
    == rule
}

test "a moderator can only add to the log, or mark their own entry undone" {
  rule = "a moderator can only add to the log, or mark their own entry undone"
  undone = Decision { ..mos_press(), is_undone: true }
  expect broken_by("mo", moderator, db => db.decisions.put(each(1, 2), undone)) is none
  expect broken_by("pat", moderator, db => db.decisions.put(each(1, 2), undone)) == rule
  expect broken_by("mo", moderator, db => db.decisions.put(1, Decision { ..undone, thread_id: 2 }))
    == rule
  expect broken_by("mo", moderator, db => db.decisions.remove(1)) == rule
  expect broken_by("mo", role: 0, db => db.decisions.put(each(1, 2), undone)) == rule
}

test "the charts change only for the present hour" {
  rule = "the charts change only for the present hour"
  for hour in [Moment.epoch(), later, later + 1h] {
    broken = rule_broken(
      sample_state(),
      "mo",
      moderator,
      now: later + 5m,
      db => db.backlogs.put(hour, db.backlog()),
    )
    expect if hour == later { broken is none } else { broken == rule }
  }
}

test "every post has a wording" {
  rule = "every post has a wording"
  reply = Post("bo", :newcomer, Moment.epoch())
  expect broken_by_saving("bo", 0, reply, number: 2) is none
  expect broken_by("bo", db => db.posts.put((1, 2), reply)) == rule
}

// ## Reports

const bos_key: ReportKey = (1, 1, 1, "bo")
const bos_report = Report { at: Moment.epoch(), reason: :abuse }

fn add_report(edit db: State, user_id: Str, key: ReportKey = bos_key, filed: Report = bos_report) {
  if db.posts.has((key.0, key.1)) { db.save_report(key, filed) } else { db.reports.put(key, filed) }
  set_tally(edit db, user_id, :reports, used_today(db, user_id, :reports, Moment.epoch()) + 1)
}

// Bo has reported Ann's post.
fn reported_state() -> State {
  var sample = sample_state()
  add_report(edit sample, "bo")
  sample
}

test "a report is its sender's own, about another's post that's in view" {
  rule = "a report is its sender's own, about another's post that's in view"
  expect broken_by("bo", db => add_report(edit db, "bo")) is none
  expect broken_by("mo", moderator, db => add_report(edit db, "mo")) == rule
  expect broken_by("ann", db => add_report(edit db, "ann", (1, 1, 1, "ann"))) == rule
  expect broken_by("bo", db => add_report(edit db, "bo", filed: Report { ..bos_report, at: later }))
    == rule
  for (number, revision) in [(1, 0), (1, 2), (2, 1)] {
    expect broken_by("bo", db => add_report(edit db, "bo", (1, number, revision, "bo"))) == rule
  }

  hidden = Post { ..anns_post(), hiding: post.Hiding { reason: :spam, decision_id: 1 } }
  expect rule_broken(state_with(hidden), "bo", db => add_report(edit db, "bo")) == rule
}

test "no report is lost or rewritten" {
  (rule, user_id) = ("no report is lost or rewritten", each("bo", "mo"))
  expect rule_broken(reported_state(), user_id, moderator, db => db.reports.remove(bos_key)) == rule
  for other in [Report { ..bos_report, at: later }, Report { ..bos_report, note: "Sorry" }] {
    expect rule_broken(reported_state(), user_id, moderator, db => db.reports.put(bos_key, other))
      == rule
  }
}

test "a member adds at most 20 reports a day" {
  rule = "a member adds at most 20 reports a day"
  var busy = sample_state()
  set_tally(edit busy, "bo", :reports, 19)
  expect rule_broken(busy, "bo", db => add_report(edit db, "bo")) is none
  expect rule_broken(busy, "bo", db => db.reports.put(bos_key, bos_report)) == rule
  expect rule_broken(busy, "bo", db => db.tallies.remove(tally_key("bo", :reports))) == rule
  expect rule_broken(busy, "ann", db => db.tallies.remove(tally_key("bo", :reports)))
    == "nobody changes another's tally"

  set_tally(edit busy, "bo", :reports, 20)
  expect rule_broken(busy, "bo", db => add_report(edit db, "bo")) == rule
  expect rule_broken(busy, "bo", moderator, db => add_report(edit db, "bo")) is none
}

test "a post is reported since its oldest open report" {
  rule = "a post is reported since its oldest open report"
  expect broken_by_saving("bo", 0, Post { ..anns_post(), reported_since: later }) == rule
  expect broken_by("bo", db => {
    add_report(edit db, "bo")
    db.posts.put((1, 1), anns_post())
  }) == rule

  for reported_since in [none, some(later)] {
    moved = Post { ..anns_post(), reported_since }
    expect rule_broken(reported_state(), "mo", moderator, db => db.posts.put((1, 1), moved)) == rule
  }
}

const bos_report_as_seen = SeenReport {
  post: SeenPost { number: 1, revision: 1 },
  revision: 1,
  reporter_id: "bo",
}

fn dismissal_by(moderator_id: Str) -> Decision {
  Decision { ..mos_press(), moderator_id, dismissed: [bos_report_as_seen] }
}

// The rule that a moderator breaks, if any, by dismissing Bo's report and logging this.
fn broken_by_dismissing(
  user_id: Str,
  press: Decision?,
  before: State = reported_state(),
  id: Int = 2,
) -> Text? {
  rule_broken(before, user_id, moderator, db => {
    db.save_report(bos_key, Report { ..bos_report, dismissed_by: id })
    if press is some(entry) { db.decisions.put(2, entry) }
  })
}

test "a report is only dismissed by a logged Clear of it and the current wording, never the author's" {
  rule =
    "a report is only dismissed by a logged Clear of it and the current wording, never the author's"
  press = dismissal_by("mo")
  expect broken_by_dismissing("mo", press) is none
  expect broken_by_dismissing("ann", dismissal_by("ann")) == rule
  expect broken_by_dismissing("mo", none) == rule
    and broken_by_dismissing("mo", press, id: 1) == rule
  for other in [
    Decision { ..press, thread_id: 2 },
    Decision { ..press, verdict: :hid(:spam) },
    Decision { ..press, dismissed: [SeenReport { ..bos_report_as_seen, reporter_id: "cy" }] },
  ] {
    expect broken_by_dismissing("mo", other) == rule
  }

  hidden = Post { ..anns_post(), hiding: post.Hiding { reason: :spam, decision_id: 1 } }
  for changed in [hidden, anns_post().edited(:newcomer, later)] {
    var before = state_with(changed)
    add_report(edit before, "bo")
    expect broken_by_dismissing("mo", press, before) == rule
  }
}

test "a report is only reopened by undoing its dismissal" {
  var before = sample_state()
  before.save_report(bos_key, Report { ..bos_report, dismissed_by: 2 })
  before.decisions.put(2, dismissal_by("mo"))
  for (id, press) in [(1, mos_press()), (2, dismissal_by("mo"))] {
    broken = rule_broken(before, "mo", moderator, db => {
      db.save_report(bos_key, bos_report)
      db.decisions.put(id, Decision { ..press, is_undone: true })
    })

    expect if id == 2 {
      broken is none
    } else {
      broken == "a report is only reopened by undoing its dismissal"
    }
  }
}
