// These tests break each rule in `State.rules` on purpose. The mutations never do, so nothing else
// would notice if a rule were weakened or removed.
import ./decision { SeenPost }

// Ann is a newcomer. She has started a thread, and Mo has checked it.
fn sample_state() -> State {
  var sample = State {}
  sample.wordings.insert((1, 1, 1), words_by("ann"))
  sample.posts.insert((1, 1), anns_post())
  sample.decisions.insert(1, mos_press())
  sample
}

fn mos_press() -> Decision {
  Decision { moderator_id: "mo", at: Moment.epoch(), verdict: :cleared, thread_id: 1, posts: [] }
}

fn anns_post() -> Post { Post("ann", :newcomer, Moment.epoch()).checked("mo", 1) }

fn words_by(author_id: Str, body: Str = "Hello") -> Private<Version> {
  Private(author_id, Version { wording: wording.Wording { body }, written_at: Moment.epoch() })
}

const moderator = Role.moderator.rank()

// The rule that a change to `before` breaks, if any.
fn rule_broken(
  before: State,
  user_id: Str,
  role: Int = 0,
  now: Moment = Moment.epoch(),
  make_edit: fn(edit State),
) -> Text? {
  var after = copy before, tx = saved_state.fake_tx(user_id, now, role)
  make_edit(edit after)
  saved_state.run_rules(before, after, edit tx)
  tx.broken_rule.map(it => "{it}")
}

fn is_allowed(user_id: Str, role: Int = 0, make_edit: fn(edit State)) -> Bool {
  rule_broken(sample_state(), user_id, role, make_edit) is none
}

// This saves a wording too if the post needs one, so that only the post can break a rule.
fn save(edit db: State, user_id: Str, post: Post, number: Int = 1) {
  db.posts.put((1, number), post)
  key = (1, number, post.revision)
  if not db.wordings.has(key) { db.wordings.put(key, words_by(user_id)) }
}

fn may_save(user_id: Str, role: Int, post: Post, number: Int = 1) -> Bool {
  is_allowed(user_id, role, db => save(edit db, user_id, post, number))
}

fn state_with(post: Post) -> State {
  var sample = sample_state()
  save(edit sample, "ann", post)
  sample
}

const later = Moment.epoch() + 1h

// The rule that Ann breaks, if any, by changing her post an hour after she wrote it.
fn broken_by_ann(was: Post, now: Post) -> Text? {
  rule_broken(state_with(was), "ann", now: later, db => save(edit db, "ann", now))
}

test "only moderators can set someone else's name" {
  expect is_allowed("ann", db => db.names.put("ann", "Ann"))
  expect not is_allowed("bo", db => db.names.put("ann", "Ann"))
  expect is_allowed("mo", moderator, db => db.names.put("ann", "Ann"))
}

test "only a moderator says who is a regular" {
  expect is_allowed("mo", moderator, db => db.trust.put("ann", :always_regular))
  expect not is_allowed("ann", db => db.trust.put("ann", :always_regular))
}

test "nobody writes in another's name" {
  expect is_allowed("ann", db => db.wordings.put((1, 1, 2), words_by("ann")))
  expect not is_allowed("mo", moderator, db => db.wordings.put((1, 1, 2), words_by("ann")))
  expect not may_save("bo", 0, Post("ann", :newcomer, Moment.epoch()), number: 2)
}

test "no wording is lost or rewritten" {
  expect not is_allowed("ann", db => db.wordings.put((1, 1, 1), words_by("ann", "Goodbye")))
  expect not is_allowed("ann", db => db.wordings.remove((1, 1, 1)))
}

test "a post stays, and only its author can edit it" {
  edited = anns_post().edited(:newcomer, Moment.epoch())
  expect may_save("ann", 0, edited)
  expect not may_save("bo", 0, edited)
  expect not may_save("bo", 0, Post { ..edited, author_id: "bo" })
  expect not is_allowed(each("ann", "mo"), moderator, db => db.posts.remove((1, 1)))
}

test "a new wording needs all of its author's checks" {
  expect not may_save("ann", 0, Post { ..anns_post(), revision: 2 })
  expect not may_save("ann", 0, anns_post().edited(:regular, Moment.epoch()))
  expect not may_save("mo", moderator, Post { ..anns_post(), standing: :regular })
  expect not may_save("bo", 0, Post("bo", :regular, Moment.epoch()), number: 2)
}

// The standings that the rules let Bo give to a new post, when he has already written these.
fn standings_open_to_bo(posts: [Post], trust: Trust? = none, role: Int = 0) -> List<Standing> {
  var before = sample_state()
  for i, post in posts { save(edit before, "bo", post, number: i + 2) }
  if trust is some(set_by_hand) { before.trust.put("bo", set_by_hand) }
  Standing.all.filter(standing => {
    next = Post("bo", standing, Moment.epoch())
    rule_broken(before, "bo", role, db => save(edit db, "bo", next, posts.size + 2)) is none
  })
}

test "a new wording takes the standing that its author is due, and no other" {
  half_checked = Post("bo", :newcomer, Moment.epoch()).checked("mo", 1)
  cleared = half_checked.checked("pat", 1)
  hidden = Post { ..cleared, hiding: post.Hiding { reason: :spam, decision_id: 1 } }
  four = List.filled(4, cleared)
  for fifth in [half_checked, hidden, Post { ..cleared, author_id: "ann" }] {
    expect standings_open_to_bo(four + [fifth]) == [:newcomer]
  }

  for fifth in [cleared, cleared.edited(:newcomer, later)] {
    expect standings_open_to_bo(four + [fifth]) == [:regular]
  }

  expect standings_open_to_bo(four + [cleared], :always_newcomer) == [:newcomer]
  expect standings_open_to_bo([], :always_regular) == [:regular]
  expect standings_open_to_bo([], :always_newcomer, moderator) == [:moderator]
}

test "a check is given or taken back only by the moderator whose it is" {
  expect may_save("pat", moderator, anns_post().checked("pat", 1))
  expect not may_save("bo", 0, anns_post().checked("bo", 1))
  expect not may_save("mo", moderator, anns_post().checked("pat", 1))
  expect may_save("mo", moderator, Post { ..anns_post(), checked_by: [] })
  expect not may_save("pat", moderator, Post { ..anns_post(), checked_by: [] })
}

test "only a moderator hides or restores a post, and never their own" {
  hidden = Post { ..anns_post(), hiding: post.Hiding { reason: :spam, decision_id: 1 } }
  expect may_save("mo", moderator, hidden)
  expect not may_save("bo", 0, hidden)
  expect not may_save("ann", moderator, hidden)
}

test "a post keeps its place, until it's edited after being cleared" {
  rule = "a post keeps its place, until it's edited after being cleared"
  (waiting, cleared) = (anns_post(), anns_post().checked("pat", 1))
  (still_waiting, back) = (waiting.edited(:newcomer, later), cleared.edited(:newcomer, later))
  expect broken_by_ann(waiting, still_waiting) is none and broken_by_ann(cleared, back) is none
  expect broken_by_ann(waiting, Post { ..still_waiting, waiting_since: later }) == rule
  expect broken_by_ann(cleared, Post { ..back, waiting_since: later + each(-1h, 1s) }) == rule
  expect broken_by_ann(cleared, Post { ..back, posted_at: later }) == rule
  expect broken_by_ann(cleared, Post { ..cleared, waiting_since: later }) == rule

  reply = Post { ..Post("bo", :newcomer, Moment.epoch()), waiting_since: later }
  expect rule_broken(sample_state(), "bo", db => save(edit db, "bo", reply, number: 2)) == rule
}

test "a replaced wording counts as cleared just if it was" {
  rule = "a replaced wording counts as cleared just if it was"
  (waiting, cleared) = (anns_post(), anns_post().checked("pat", 1))
  expect broken_by_ann(waiting, Post { ..waiting.edited(:newcomer, later), cleared_revisions: [1] })
    == rule
  expect broken_by_ann(cleared, Post { ..cleared.edited(:newcomer, later), cleared_revisions: [] })
    == rule
  expect broken_by_ann(cleared, Post { ..cleared.edited(:newcomer, later), cleared_revisions: [2] })
    == rule
  expect broken_by_ann(waiting, Post { ..waiting, cleared_revisions: [1] }) == rule

  reply = Post { ..Post("bo", :newcomer, Moment.epoch()), cleared_revisions: [1] }
  expect rule_broken(sample_state(), "bo", db => save(edit db, "bo", reply, number: 2)) == rule
}

// The rule that Mo breaks, if any, by forgetting that Ann's first wording was cleared.
fn broken_by_forgetting(press: Decision, is_undone: Bool = true) -> Text? {
  edited = anns_post().checked("pat", 1).edited(:newcomer, later)
  var before = state_with(edited)
  before.decisions.put(1, press)
  rule_broken(before, "mo", moderator, db => {
    db.posts.put((1, 1), Post { ..edited, cleared_revisions: [] })
    db.decisions.put(1, Decision { ..press, is_undone })
  })
}

test "a replaced wording stays cleared, unless a check of it is undone" {
  rule = "a replaced wording stays cleared, unless a check of it is undone"
  press = Decision { ..mos_press(), posts: [SeenPost { number: 1, revision: 1 }] }
  expect broken_by_forgetting(press) is none
  expect broken_by_forgetting(press, is_undone: false) == rule
  expect broken_by_forgetting(Decision { ..press, thread_id: 2 }) == rule
  expect broken_by_forgetting(Decision { ..press, verdict: :hid(:spam) }) == rule
  expect broken_by_forgetting(Decision { ..press, posts: [SeenPost { number: 1, revision: 2 }] })
    == rule
}

test "a moderator can only add to the log, or mark their own entry undone" {
  undone = Decision { ..mos_press(), is_undone: true }
  expect is_allowed("mo", moderator, db => db.decisions.put(each(1, 2), undone))
  expect not is_allowed("pat", moderator, db => db.decisions.put(each(1, 2), undone))
  expect not is_allowed("mo", moderator, db => db.decisions.put(1, Decision {
    ..undone,
    thread_id: 2,
  }))

  expect not is_allowed("mo", moderator, db => db.decisions.remove(1))
}

test "every post has a wording" {
  reply = Post("bo", :newcomer, Moment.epoch())
  expect may_save("bo", 0, reply, number: 2)
  expect not is_allowed("bo", db => db.posts.put((1, 2), reply))
}
