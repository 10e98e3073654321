// How a saved post may change. `State.rules` asks these of every post that a change touches. `was`
// is none for a new post, and `now` is none for one that has been removed.
//
// These are written from NOTES.md. They call none of the mutations' helpers, however alike they
// look, or a slip in one would change its rule too.
import ./decision { Decision, SeenPost }
import ./post { Post, PostKey }
import ./roles { Role }
import ./standing { Standing, Trust }

fn checks_due(post: Post) -> Int {
  if post.standing is :newcomer or post.inherits_two_checks { 2 } else { 1 }
}

pub fn has_all_checks(post: Post) -> Bool { post.checked_by.size >= checks_due(post) }

pub fn is_unchecked(post: Post) -> Bool { post.hiding is none and not has_all_checks(post) }
pub fn is_reported(post: Post) -> Bool { post.hiding is none and post.reported_since is not none }
pub fn is_on_patrol(post: Post) -> Bool { is_unchecked(post) or is_reported(post) }

// For a post that's on the patrol, this is the earlier of its two waits.
pub fn wait_began(post: Post) -> Moment {
  match (has_all_checks(post), post.reported_since) {
    (_, none) => post.waiting_since
    (true, some(reported)) => reported
    (false, some(reported)) => if post.waiting_since <= reported {
      post.waiting_since
    } else {
      reported
    }
  }
}

// The standing that someone's next wording has to take. `trust` is what a moderator has set.
pub fn due_standing(rank: Int, trust: Trust?, cleared_posts: Int) -> Standing {
  if rank >= Role.moderator.rank() { return :moderator }
  has_earned_it = cleared_posts >= 5 and trust is not some(:always_newcomer)
  if has_earned_it or trust is some(:always_regular) { :regular } else { :newcomer }
}

pub fn only_author_edits(was: Post?, now: Post?, user_id: Str) -> Bool {
  earlier = was else return true
  post = now else return false
  post.author_id == earlier.author_id
    and (post.revision == earlier.revision
      or (post.revision > earlier.revision and post.author_id == user_id))
}

// A new wording has no checks, and takes its author's standing. It needs no more than that does,
// unless it replaces one that still needed two. What it needs then stays as it is.
pub fn starts_unchecked(was: Post?, now: Post?, standing: Standing) -> Bool {
  post = now else return true
  if was is some(earlier) and earlier.revision == post.revision {
    return post.standing == earlier.standing
      and post.inherits_two_checks == earlier.inherits_two_checks
  }

  owes_two = was is some(replaced) and checks_due(replaced) == 2 and replaced.checked_by.size < 2
  post.checked_by.is_empty()
    and post.standing == standing
    and (owes_two or not post.inherits_two_checks)
}

// So a newcomer's post is first cleared by two moderators, whatever happens to it or its author.
pub fn never_gets_easier(was: Post?, now: Post?) -> Bool {
  (some(earlier), some(post)) = (was, now) else return true
  earlier.checked_by.size >= 2 or checks_due(post) >= checks_due(earlier)
}

// While its wording stays, a post gains or loses no check but the acting moderator's own.
pub fn only_own_check(was: Post?, now: Post?, user_id: Str, is_moderator: Bool) -> Bool {
  (some(earlier), some(post)) = (was, now) else return true
  if post.revision != earlier.revision { return true }
  post.checked_by.all(id => earlier.checked_by.has(id) or (is_moderator and id == user_id))
    and earlier.checked_by.all(id => post.checked_by.has(id) or (is_moderator and id == user_id))
}

// `press` is the entry that this change adds to the log, if any.
pub fn logs_new_checks(was: Post?, now: Post?, key: PostKey, press: Decision?) -> Bool {
  (some(earlier), some(post)) = (was, now) else return true
  if post.checked_by.all(id => earlier.checked_by.has(id)) { return true }
  entry = press else return false
  entry.verdict is :cleared
    and entry.thread_id == key.0
    and entry.posts.has(SeenPost { number: key.1, revision: post.revision })
}

pub fn only_moderator_hides(was: Post?, now: Post?, user_id: Str, is_moderator: Bool) -> Bool {
  post = now else return true
  earlier = was else return post.hiding is none
  post.hiding == earlier.hiding or (is_moderator and post.author_id != user_id)
}

// `opening` is the first post of its thread, as that was before the change.
pub fn respects_hiding(was: Post?, now: Post?, opening: Post?) -> Bool {
  post = now else return true
  earlier = was else return opening?.hiding is none
  earlier.hiding is none or post.revision == earlier.revision
}

// A post joins the queue when it's written, and again if it's edited after being cleared. Nothing
// else moves it, forward or back.
pub fn keeps_place(was: Post?, now: Post?, time: Moment) -> Bool {
  post = now else return true
  earlier = was else return post.posted_at == time and post.waiting_since == time
  post.posted_at == earlier.posted_at
    and post.waiting_since == if rejoins(earlier, post) { time } else { earlier.waiting_since }
}

// An edit remembers the wording that it replaces just if that was cleared, and nothing else adds
// one.
pub fn remembers_cleared(was: Post?, now: Post?) -> Bool {
  post = now else return true
  earlier = was else return post.cleared_revisions.is_empty()
  if rejoins(earlier, post) {
    return post.cleared_revisions == earlier.cleared_revisions + [earlier.revision]
  }

  post.cleared_revisions.all(revision => earlier.cleared_revisions.has(revision))
}

// The earlier wordings that no longer count as cleared.
pub fn forgotten_clearings(was: Post?, now: Post?) -> List<Int> {
  (some(earlier), some(post)) = (was, now) else return []
  earlier.cleared_revisions.filter(revision => not post.cleared_revisions.has(revision))
}

// Whether this change to an entry in the log takes back a check of that wording.
pub fn undoes_check(was: Decision?, now: Decision?, key: PostKey, revision: Int) -> Bool {
  (some(earlier), some(entry)) = (was, now) else return false
  not earlier.is_undone
    and entry.is_undone
    and earlier.verdict is :cleared
    and earlier.thread_id == key.0
    and earlier.posts.has(SeenPost { number: key.1, revision })
}

// Whether a cleared wording has been replaced.
fn rejoins(earlier: Post, post: Post) -> Bool {
  post.revision != earlier.revision and has_all_checks(earlier)
}
