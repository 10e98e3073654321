// How a saved post may change. `State.rules` asks these of every post that a change touches. `was`
// is none for a new post, and `now` is none for one that has been removed.
import ./post { Post }
import ./standing { Standing }

pub fn only_author_edits(was: Post?, now: Post?, user_id: Str) -> Bool {
  earlier = was else return true
  post = now else return false
  post.author_id == earlier.author_id
    and (post.revision == earlier.revision
      or (post.revision > earlier.revision and post.author_id == user_id))
}

// A new wording has no checks, and takes its author's standing. That then stays as it is.
pub fn starts_unchecked(was: Post?, now: Post?, standing: Standing) -> Bool {
  post = now else return true
  if was is some(earlier) and earlier.revision == post.revision {
    return post.standing == earlier.standing
  }

  post.checked_by.is_empty() and post.standing == standing
}

// While its wording stays, a post gains or loses no check but the acting moderator's own.
pub fn only_own_check(was: Post?, now: Post?, user_id: Str, is_moderator: Bool) -> Bool {
  (some(earlier), some(post)) = (was, now) else return true
  if post.revision != earlier.revision { return true }
  post.checked_by.all(id => earlier.checked_by.has(id) or (is_moderator and id == user_id))
    and earlier.checked_by.all(id => post.checked_by.has(id) or (is_moderator and id == user_id))
}

pub fn only_moderator_hides(was: Post?, now: Post?, user_id: Str, is_moderator: Bool) -> Bool {
  post = now else return true
  earlier = was else return post.hiding is none
  post.hiding == earlier.hiding or (is_moderator and post.author_id != user_id)
}
