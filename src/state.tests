// These tests break each rule in `State.rules` on purpose. The mutations never do, so nothing else
// would notice if a rule were weakened or removed.

// Ann is a newcomer. She has started a thread, and Mo has checked it.
fn sample_state() -> State {
  var sample = State {}
  sample.wordings.insert((1, 1, 1), words_by("ann"))
  sample.posts.insert((1, 1), anns_post())
  sample.decisions.insert(1, mos_press())
  sample
}

fn mos_press() -> Decision {
  Decision { moderator_id: "mo", at: Moment.epoch(), verdict: :cleared, thread_id: 1, posts: [] }
}

fn anns_post() -> Post { Post("ann", :newcomer, Moment.epoch()).checked("mo", 1) }

fn words_by(author_id: Str, body: Str = "Hello") -> Private<Version> {
  Private(author_id, Version { wording: wording.Wording { body }, written_at: Moment.epoch() })
}

const moderator = Role.moderator.rank()

fn is_allowed(user_id: Str, role: Int = 0, make_edit: fn(edit State)) -> Bool {
  before = sample_state()
  var after = copy before, tx = saved_state.fake_tx(user_id, Moment.epoch(), role)
  make_edit(edit after)
  saved_state.run_rules(before, after, edit tx)
  tx.broken_rule is none
}

// This saves a wording too if the post needs one, so that only the post can break a rule.
fn may_save(user_id: Str, role: Int, post: Post, number: Int = 1) -> Bool {
  is_allowed(user_id, role, db => {
    db.posts.put((1, number), post)
    key = (1, number, post.revision)
    if not db.wordings.has(key) { db.wordings.put(key, words_by(user_id)) }
  })
}

test "only moderators can set someone else's name" {
  expect is_allowed("ann", db => db.names.put("ann", "Ann"))
  expect not is_allowed("bo", db => db.names.put("ann", "Ann"))
  expect is_allowed("mo", moderator, db => db.names.put("ann", "Ann"))
}

test "only a moderator says who is a regular" {
  expect is_allowed("mo", moderator, db => db.trust.put("ann", :always_regular))
  expect not is_allowed("ann", db => db.trust.put("ann", :always_regular))
}

test "nobody writes in another's name" {
  expect is_allowed("ann", db => db.wordings.put((1, 1, 2), words_by("ann")))
  expect not is_allowed("mo", moderator, db => db.wordings.put((1, 1, 2), words_by("ann")))
  expect not may_save("bo", 0, Post("ann", :newcomer, Moment.epoch()), number: 2)
}

test "no wording is lost or rewritten" {
  expect not is_allowed("ann", db => db.wordings.put((1, 1, 1), words_by("ann", "Goodbye")))
  expect not is_allowed("ann", db => db.wordings.remove((1, 1, 1)))
}

test "a post stays, and only its author can edit it" {
  edited = anns_post().edited(:newcomer, Moment.epoch())
  expect may_save("ann", 0, edited)
  expect not may_save("bo", 0, edited)
  expect not may_save("bo", 0, Post { ..edited, author_id: "bo" })
  expect not is_allowed(each("ann", "mo"), moderator, db => db.posts.remove((1, 1)))
}

test "a new wording needs all of its author's checks" {
  expect not may_save("ann", 0, Post { ..anns_post(), revision: 2 })
  expect not may_save("ann", 0, anns_post().edited(:regular, Moment.epoch()))
  expect not may_save("mo", moderator, Post { ..anns_post(), standing: :regular })
  expect not may_save("bo", 0, Post("bo", :regular, Moment.epoch()), number: 2)
}

test "a check is given or taken back only by the moderator whose it is" {
  expect may_save("pat", moderator, anns_post().checked("pat", 1))
  expect not may_save("bo", 0, anns_post().checked("bo", 1))
  expect not may_save("mo", moderator, anns_post().checked("pat", 1))
  expect may_save("mo", moderator, Post { ..anns_post(), checked_by: [] })
  expect not may_save("pat", moderator, Post { ..anns_post(), checked_by: [] })
}

test "only a moderator hides or restores a post, and never their own" {
  hidden = Post { ..anns_post(), hiding: post.Hiding { reason: :spam, decision_id: 1 } }
  expect may_save("mo", moderator, hidden)
  expect not may_save("bo", 0, hidden)
  expect not may_save("ann", moderator, hidden)
}

test "a moderator can only add to the log, or mark their own entry undone" {
  undone = Decision { ..mos_press(), is_undone: true }
  expect is_allowed("mo", moderator, db => db.decisions.put(each(1, 2), undone))
  expect not is_allowed("pat", moderator, db => db.decisions.put(each(1, 2), undone))
  expect not is_allowed("mo", moderator, db => db.decisions.put(1, Decision {
    ..undone,
    thread_id: 2,
  }))

  expect not is_allowed("mo", moderator, db => db.decisions.remove(1))
}

test "every post has a wording" {
  reply = Post("bo", :newcomer, Moment.epoch())
  expect may_save("bo", 0, reply, number: 2)
  expect not is_allowed("bo", db => db.posts.put((1, 2), reply))
}
