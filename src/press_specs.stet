// What each of a moderator's presses does to the posts, for the mutations' claims. This is written
// from NOTES.md, and calls none of the code that it judges. `was` and `now` are the post at `key`.
import ./decision { SeenPost }
import ./post { Post, PostKey }

// Whether a run in this thread names that wording.
spec fn names(thread_id: Int, run: [SeenPost], key: PostKey, revision: Int) -> Bool {
  key.0 == thread_id and any seen in run { seen.number == key.1 and seen.revision == revision }
}

spec fn names_post(thread_id: Int, run: [SeenPost], key: PostKey) -> Bool {
  key.0 == thread_id and any seen in run { seen.number == key.1 }
}

pub spec fn is_anothers(post: Post?, moderator_id: Str) -> Bool {
  post is some(found) and found.author_id != moderator_id
}

// The wordings in the run lose this moderator's check, so any that has been replaced no longer
// counts as cleared. Nothing else changes.
pub spec fn is_check_taken_back(
  was: Post?,
  now: Post?,
  key: PostKey,
  moderator_id: Str,
  thread_id: Int,
  run: [SeenPost],
) -> Bool {
  earlier = was else return now is none
  post = now else return false
  keeps_other_checks = every id: Text {
    post.checked_by.has(id)
      == (earlier.checked_by.has(id)
        and not (id == moderator_id and names(thread_id, run, key, earlier.revision)))
  }

  keeps_other_clearings = every revision: Int {
    post.cleared_revisions.has(revision)
      == (earlier.cleared_revisions.has(revision) and not names(thread_id, run, key, revision))
  }

  keeps_other_checks and keeps_other_clearings and is_same_but_for_checks(earlier, post)
}

// A post in the run comes back if it's still hidden by that very press. Nothing else changes.
pub spec fn is_hiding_taken_back(
  was: Post?,
  now: Post?,
  key: PostKey,
  decision_id: Int,
  thread_id: Int,
  run: [SeenPost],
) -> Bool {
  post = was else return now is none
  comes_back = names_post(thread_id, run, key) and post.hiding?.decision_id == decision_id
  now == if comes_back { Post { ..post, hiding: none } } else { post }
}

spec fn is_same_but_for_checks(earlier: Post, post: Post) -> Bool {
  Post {
    author_id,
    posted_at,
    revision,
    standing,
    checked_by: _,
    waiting_since,
    cleared_revisions: _,
    hiding,
  } = post

  author_id == earlier.author_id
    and posted_at == earlier.posted_at
    and revision == earlier.revision
    and standing == earlier.standing
    and waiting_since == earlier.waiting_since
    and hiding == earlier.hiding
}
