// Proves that how a post is shown to a member doesn't depend on what they may not know. Nothing
// calls this code. access.tests tries the same of whole replies, on every route.
import server/backend { User }
import server/private_rows { Private }
import ./access
import ./post { Post, PostKey }
import ./report { Report, ReportKey }
import ./roles { Role }
import ./state { State }
import ./threads
import ./wording { Version }

// Replacing a hidden or earlier wording of someone else's changes no post or title that's shown.
pub fn secret_words_change_nothing(
  edit db: State,
  user: User,
  secret_key: PostKey,
  revision: Int,
  other_words: Private<Version>,
  asked_key: PostKey,
) -> ProofOnly<Bool> fails nothing {
  claim result

  (some(secret), some(asked)) =
    (db.posts.get(secret_key), db.posts.get(asked_key)) else return proof_only(true)
  may_know = user.role >= Role.moderator.rank()
    or secret.author_id == user.id
    or (secret.hiding is none and secret.revision == revision)
  if may_know { return proof_only(true) }

  before = (threads.shown(db, user, asked_key, asked), access.title(db, user, asked_key.0))
  db.wordings.put((secret_key.0, secret_key.1, revision), other_words)
  after = (threads.shown(db, user, asked_key, asked), access.title(db, user, asked_key.0))
  proof_only(identical(before, after))
}

// A member is shown a post in the same way whatever checks it has had, wherever it is in the queue,
// whichever press hid it, and whether a newcomer or a regular wrote it. Any field that's added to
// Post is covered too, until it's listed here.
pub fn checks_change_nothing(
  edit db: State,
  user: User,
  key: PostKey,
  other: Post,
) -> ProofOnly<Bool> fails nothing {
  claim result

  post = db.posts.get(key) else return proof_only(true)
  looks_alike = other.author_id == post.author_id
    and other.posted_at == post.posted_at
    and other.revision == post.revision
    and (other.standing is :moderator) == (post.standing is :moderator)
    and other.hiding?.reason == post.hiding?.reason
  if user.role >= Role.moderator.rank() or not looks_alike { return proof_only(true) }

  before = threads.shown(db, user, key, post)
  db.posts.put(key, other)
  proof_only(identical(before, threads.shown(db, user, key, other)))
}

// A post is shown to anyone in the same way whoever else has reported what, and whatever has become
// of their own reports. `checks_change_nothing` covers the post's own `reported_since`.
pub fn reports_change_nothing(
  edit db: State,
  user: User,
  secret_key: ReportKey,
  other: Report,
  asked_key: PostKey,
) -> ProofOnly<Bool> fails nothing {
  claim result

  asked = db.posts.get(asked_key) else return proof_only(true)
  if secret_key.3 == user.id and not db.reports.has(secret_key) { return proof_only(true) }

  before = threads.shown(db, user, asked_key, asked)
  db.reports.put(secret_key, other)
  proof_only(identical(before, threads.shown(db, user, asked_key, asked)))
}
