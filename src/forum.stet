// The list of threads.
import text_search
import server/backend { User }
import ./access
import ./account
import ./state { State, Thread }

pub data ListedThread {
  key id: Int,
  title: Text,
  author: Text,
  reply_count: Int,
  last_author: Text,
  last_posted_at: Moment,
  is_hidden: Bool,
}

// `next` is what to pass as `before` for the following page, if there is one.
pub data ThreadList { threads: List<ListedThread>, next: Text? }

const threads_per_page = 30

// Each word is looked for in every title, so this limits a search's work.
pub type Search = Text where it.char_count() <= 120, "Search for up to 120 characters."

fn matches(title: Str, search: Search) -> Bool {
  search.words().all(word => text_search.contains(title, word))
}

// Gives the threads whose titles have every word of `search`, with the latest activity first.
export query list(user: User, db: State, search: Search, before: Text?) -> ThreadList {
  latest_first = db.threads.all_by(it => it.activity).reversed()
  page = latest_first.page(before else "", threads_per_page, (id, thread) => {
    title = try access.title(db, user, id)
    if not matches(title, search) { return none }
    listed(db, id, thread, title)
  })

  ThreadList { threads: page.items, next: page.next }
}

fn listed(db: State, id: Int, thread: Thread, title: Str) -> ListedThread {
  (opening, post_count) = (access.opening_post(db, id), db.posts.count_under(id))
  ListedThread {
    id,
    title,
    author: account.name_of(db, opening.author_id),
    reply_count: post_count - 1,
    last_author: account.name_of(db, access.find_post(db, (id, post_count)).author_id),
    last_posted_at: thread.last_posted_at,
    is_hidden: opening.hiding is not none,
  }
}
