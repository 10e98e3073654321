// The part of `State.rules` that says how a post and its wordings may change. `was` is none for a
// new post, and `now` is none for one that has been removed.
//
// These are written from NOTES.md. They call none of the mutations' helpers, however alike they
// look, or a slip in one would change its rule too.
import server/saved_state { Tx }
import ./decision { Decision, SeenPost }
import ./post { Post, PostKey }
import ./roles { Role }
import ./standing { Standing, Trust }
import ./state { State }

// ## Where a post stands, which the claims ask too

fn checks_due(post: Post) -> Int {
  if post.standing is :newcomer or post.inherits_two_checks { 2 } else { 1 }
}

pub fn has_all_checks(post: Post) -> Bool { post.checked_by.size >= checks_due(post) }

pub fn is_unchecked(post: Post) -> Bool { post.hiding is none and not has_all_checks(post) }
pub fn is_reported(post: Post) -> Bool { post.hiding is none and post.reported_since is not none }
pub fn is_on_patrol(post: Post) -> Bool { is_unchecked(post) or is_reported(post) }

// For a post that's on the patrol, this is the earlier of its two waits.
pub fn wait_began(post: Post) -> Moment {
  match (has_all_checks(post), post.reported_since) {
    (_, none) => post.waiting_since
    (true, some(reported)) => reported
    (false, some(reported)) => if post.waiting_since <= reported {
      post.waiting_since
    } else {
      reported
    }
  }
}

// ## Who writes a post

pub fn keep_wordings(before: State, after: State, edit tx: Tx) {
  user_id = copy tx.user_id

  own_words = after.wordings.all_new_values(before.wordings, row => row.owner, id => id == user_id)
    and after.posts.all_new_values(before.posts, post => post.author_id, id => id == user_id)
  kept_own_words = tx.keeps_rule("nobody writes in another's name", own_words)
  proved require kept_own_words

  words_stay = after.wordings.all_old_rows(before.wordings, _ => false)
  kept_words_stay = tx.keeps_rule("no wording is lost or rewritten", words_stay)
  proved require kept_words_stay

  own_edits =
    after.posts.all_changes(before.posts, (_, was, now) => only_author_edits(was, now, user_id))
  kept_own_edits = tx.keeps_rule("a post stays, and only its author can edit it", own_edits)
  proved require kept_own_edits

  own_posts = after.wordings.all_changes(
    before.wordings,
    (key, _, _) => after.posts.get((key.0, key.1))?.author_id == user_id,
  )
  kept_own_posts = tx.keeps_rule("a wording is only added to its writer's own post", own_posts)
  proved require kept_own_posts
}

fn only_author_edits(was: Post?, now: Post?, user_id: Str) -> Bool {
  earlier = was else return true
  post = now else return false
  post.author_id == earlier.author_id
    and (post.revision == earlier.revision
      or (post.revision > earlier.revision and post.author_id == user_id))
}

// This is one of `State.invariants`.
pub fn have_wordings(before: State, after: State) -> Bool {
  after.posts.all_changes(before.posts, (key, was, now) => {
    post = now else return true
    was?.revision == post.revision or after.wordings.has((key.0, key.1, post.revision))
  })
}

// ## Its checks

pub fn keep_checks(before: State, after: State, edit tx: Tx) {
  (user_id, is_moderator) = (copy tx.user_id, roles.is_moderator(tx.role))

  standing = due_standing(tx.role, before.trust.get(user_id), before.cleared_count(user_id))
  unchecked =
    after.posts.all_changes(before.posts, (_, was, now) => starts_unchecked(was, now, standing))
  kept_unchecked = tx.keeps_rule("a new wording needs all of its author's checks", unchecked)
  proved require kept_unchecked

  no_easier = after.posts.all_changes(before.posts, (_, was, now) => never_gets_easier(was, now))
  kept_no_easier = tx.keeps_rule("a post that needs two checks does until it has them", no_easier)
  proved require kept_no_easier

  own_checks = after.posts.all_changes(
    before.posts,
    (_, was, now) => only_own_check(was, now, user_id, is_moderator),
  )
  kept_own_checks =
    tx.keeps_rule("a moderator gives or takes back only their own check", own_checks)
  proved require kept_own_checks

  press = after.decisions.get(before.decisions.size() + 1)
  logged_checks =
    after.posts.all_changes(before.posts, (key, was, now) => logs_new_checks(was, now, key, press))
  kept_logged_checks =
    tx.keeps_rule("a check is only given by a logged Clear of that wording", logged_checks)
  proved require kept_logged_checks
}

// The standing that someone's next wording has to take. `trust` is what a moderator has set.
fn due_standing(rank: Int, trust: Trust?, cleared_posts: Int) -> Standing {
  if rank >= Role.moderator.rank() { return :moderator }
  has_earned_it = cleared_posts >= 5 and trust is not some(:always_newcomer)
  if has_earned_it or trust is some(:always_regular) { :regular } else { :newcomer }
}

// A new wording has no checks, and takes its author's standing. It needs no more than that does,
// unless it replaces one that still needed two. What it needs then stays as it is.
fn starts_unchecked(was: Post?, now: Post?, standing: Standing) -> Bool {
  post = now else return true
  if was is some(earlier) and earlier.revision == post.revision {
    return post.standing == earlier.standing
      and post.inherits_two_checks == earlier.inherits_two_checks
  }

  owes_two = was is some(replaced) and checks_due(replaced) == 2 and replaced.checked_by.size < 2
  post.checked_by.is_empty()
    and post.standing == standing
    and (owes_two or not post.inherits_two_checks)
}

// So a newcomer's post is first cleared by two moderators, whatever happens to it or its author.
fn never_gets_easier(was: Post?, now: Post?) -> Bool {
  (some(earlier), some(post)) = (was, now) else return true
  earlier.checked_by.size >= 2 or checks_due(post) >= checks_due(earlier)
}

// While its wording stays, a post gains or loses no check but the acting moderator's own.
fn only_own_check(was: Post?, now: Post?, user_id: Str, is_moderator: Bool) -> Bool {
  (some(earlier), some(post)) = (was, now) else return true
  if post.revision != earlier.revision { return true }
  post.checked_by.all(id => earlier.checked_by.has(id) or (is_moderator and id == user_id))
    and earlier.checked_by.all(id => post.checked_by.has(id) or (is_moderator and id == user_id))
}

// `press` is the entry that this change adds to the log, if any.
fn logs_new_checks(was: Post?, now: Post?, key: PostKey, press: Decision?) -> Bool {
  (some(earlier), some(post)) = (was, now) else return true
  if post.checked_by.all(id => earlier.checked_by.has(id)) { return true }
  entry = press else return false
  entry.verdict is :cleared
    and entry.thread_id == key.0
    and entry.posts.has(SeenPost { number: key.1, revision: post.revision })
}

// ## Hiding it

pub fn keep_hiding(before: State, after: State, edit tx: Tx) {
  (user_id, is_moderator) = (copy tx.user_id, roles.is_moderator(tx.role))

  fair_hiding = after.posts.all_changes(
    before.posts,
    (_, was, now) => only_moderator_hides(was, now, user_id, is_moderator),
  )
  kept_fair_hiding =
    tx.keeps_rule("only a moderator hides or restores a post, and never their own", fair_hiding)
  proved require kept_fair_hiding

  closed = after.posts.all_changes(
    before.posts,
    (key, was, now) => respects_hiding(was, now, before.posts.get((key.0, 1))),
  )
  kept_closed =
    tx.keeps_rule("a hidden post takes no edits, and a hidden thread no replies", closed)
  proved require kept_closed
}

fn only_moderator_hides(was: Post?, now: Post?, user_id: Str, is_moderator: Bool) -> Bool {
  post = now else return true
  earlier = was else return post.hiding is none
  post.hiding == earlier.hiding or (is_moderator and post.author_id != user_id)
}

// `opening` is the first post of its thread, as that was before the change.
fn respects_hiding(was: Post?, now: Post?, opening: Post?) -> Bool {
  post = now else return true
  earlier = was else return opening?.hiding is none
  earlier.hiding is none or post.revision == earlier.revision
}

// ## Its place in the queue, and its earlier wordings

pub fn keep_history(before: State, after: State, edit tx: Tx) {
  fair_place = after.posts.all_changes(before.posts, (_, was, now) => keeps_place(was, now, tx.now))
  kept_fair_place =
    tx.keeps_rule("a post keeps its place, until it's edited after being cleared", fair_place)
  proved require kept_fair_place

  true_past = after.posts.all_changes(before.posts, (_, was, now) => remembers_cleared(was, now))
  kept_true_past = tx.keeps_rule("a replaced wording counts as cleared just if it was", true_past)
  proved require kept_true_past

  clearings_stay = after.posts.all_changes(before.posts, (key, was, now) => {
    forgotten_clearings(was, now).all(revision => is_undone(before, after, key, revision))
  })

  kept_clearings_stay = tx.keeps_rule(
    "a replaced wording stays cleared, unless a check of it is undone",
    clearings_stay,
  )
  proved require kept_clearings_stay
}

// A post joins the queue when it's written, and again if it's edited after being cleared. Nothing
// else moves it, forward or back.
fn keeps_place(was: Post?, now: Post?, time: Moment) -> Bool {
  post = now else return true
  earlier = was else return post.posted_at == time and post.waiting_since == time
  post.posted_at == earlier.posted_at
    and post.waiting_since == if rejoins(earlier, post) { time } else { earlier.waiting_since }
}

// An edit remembers the wording that it replaces just if that was cleared, and nothing else adds
// one.
fn remembers_cleared(was: Post?, now: Post?) -> Bool {
  post = now else return true
  earlier = was else return post.cleared_revisions.is_empty()
  if rejoins(earlier, post) {
    return post.cleared_revisions == earlier.cleared_revisions + [earlier.revision]
  }

  post.cleared_revisions.all(revision => earlier.cleared_revisions.has(revision))
}

// The earlier wordings that no longer count as cleared.
fn forgotten_clearings(was: Post?, now: Post?) -> List<Int> {
  (some(earlier), some(post)) = (was, now) else return []
  earlier.cleared_revisions.filter(revision => not post.cleared_revisions.has(revision))
}

// Whether some change to the log takes back a check of this wording.
fn is_undone(before: State, after: State, key: PostKey, revision: Int) -> Bool {
  not after.decisions.all_changes(
    before.decisions,
    (_, was, now) => not undoes_check(was, now, key, revision),
  )
}

// Whether this change to an entry in the log takes back a check of that wording.
fn undoes_check(was: Decision?, now: Decision?, key: PostKey, revision: Int) -> Bool {
  (some(earlier), some(entry)) = (was, now) else return false
  not earlier.is_undone
    and entry.is_undone
    and earlier.verdict is :cleared
    and earlier.thread_id == key.0
    and earlier.posts.has(SeenPost { number: key.1, revision })
}

// Whether a cleared wording has been replaced.
fn rejoins(earlier: Post, post: Post) -> Bool {
  post.revision != earlier.revision and has_all_checks(earlier)
}
