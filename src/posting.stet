// Writing in the forum. Whatever is written appears at once, and joins the patrol.
import calls { Edit }
import server/backend { Tx, User }
import server/private_rows { Private }
import ./access
import ./allowance
import ./post { Post, PostKey }
import ./state { State, Thread }
import ./wording { Body, Title, Version, Wording }

// Returns the new thread's id.
export mutation start_thread(edit db: State, edit tx: Tx, title: Title, body: Body) -> Int {
  thread_id = db.threads.size() + 1
  wording = Wording { title, body }
  check_title(wording, is_opening: true)
  add_post(edit db, tx, (thread_id, 1), wording)
  thread_id
}

// Returns the reply's number in its thread.
export mutation reply(edit db: State, edit tx: Tx, thread_id: Int, body: Body) -> Int {
  if access.reply_refusal(db, thread_id) is some(reason) { fail calls.forbidden(reason) }
  number = db.posts.count_under(thread_id) + 1
  add_post(edit db, tx, (thread_id, number), Wording { body })
  number
}

export mutation reword(
  user: User,
  edit db: State,
  edit tx: Tx,
  thread_id: Int,
  number: Int,
  change: Edit<Wording>,
) -> Wording {
  key = (thread_id, number)
  post = access.post_to_edit(db, tx.user_id, key)
  saved = access.version(db, user, key, post.revision) else panic("an author can read their post")
  wording = change.over(saved.wording)
  check_title(wording, is_opening: number == 1)

  // Saving the form as it was mustn't make the moderators read the post again.
  if wording == saved.wording { return wording }

  edited = post.edited(db.standing_of(tx.user_id, tx.role), tx.now)
  save_wording(edit db, tx, key, edited.revision, wording)
  db.posts.put(key, edited)
  wording
}

fn check_title(wording: Wording, is_opening: Bool) {
  if is_opening and wording.title is none { fail calls.invalid("A thread needs a title.") }
  if not is_opening and wording.title is not none { fail calls.invalid("A reply has no title.") }

  // Title can't refuse this, since some that are saved have nothing but zero-width spaces.
  if wording.title is some(title) and title.is_blank() {
    fail calls.invalid("Enter a title of up to 120 characters.", field: "title")
  }
}

fn add_post(edit db: State, tx: Tx, key: PostKey, wording: Wording) {
  post = Post(tx.user_id, db.standing_of(tx.user_id, tx.role), tx.now)
  save_wording(edit db, tx, key, post.revision, wording)
  db.posts.insert(key, post)
  db.threads.put(key.0, Thread { last_posted_at: tx.now })
}

fn save_wording(edit db: State, tx: Tx, key: PostKey, revision: Int, wording: Wording) {
  allowance.use_one(edit db, tx, :wordings)
  version = Version { wording, written_at: tx.now }
  db.wordings.insert((key.0, key.1, revision), Private(tx.user_id, version))
}
