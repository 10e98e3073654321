// These tests break each rule in `State.rules` on purpose. The mutations never do, so nothing else
// would notice if a rule were weakened or removed.

// Ann has started a thread.
fn sample_state() -> State {
  var sample = State {}
  sample.wordings.insert((1, 1, 1), words_by("ann"))
  sample
}

fn words_by(author_id: Str, body: Str = "Hello") -> Private<Wording> {
  Private(author_id, Wording { body })
}

const moderator = Role.moderator.rank()

fn is_allowed(user_id: Str, role: Int = 0, make_edit: fn(edit State)) -> Bool {
  before = sample_state()
  var after = copy before, tx = saved_state.fake_tx(user_id, Moment.epoch(), role)
  make_edit(edit after)
  saved_state.run_rules(before, after, edit tx)
  tx.broken_rule is none
}

test "only moderators can set someone else's name" {
  expect is_allowed("ann", db => db.names.put("ann", "Ann"))
  expect not is_allowed("bo", db => db.names.put("ann", "Ann"))
  expect is_allowed("mo", moderator, db => db.names.put("ann", "Ann"))
}

test "nobody writes in another's name" {
  expect is_allowed("ann", db => db.wordings.put((1, 1, 2), words_by("ann")))
  expect not is_allowed("mo", moderator, db => db.wordings.put((1, 1, 2), words_by("ann")))
}

test "no wording is lost or rewritten" {
  expect not is_allowed("ann", db => db.wordings.put((1, 1, 1), words_by("ann", "Goodbye")))
  expect not is_allowed("ann", db => db.wordings.remove((1, 1, 1)))
}
