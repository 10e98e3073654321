// What the moderators still have to look over.
import calls
import server/backend { User }
import ./access
import ./account
import ./decision { SeenPost }
import ./post { Post, PostKey }
import ./standing { Standing }
import ./state { State }
import ./wording { Wording }

pub data QueuedThread {
  key id: Int,
  title: Text,
  waiting_since: Moment,  // of its oldest unchecked post
  waiting: Int = 0,
  for_me: Int = 0,  // how many of those this moderator can check
  from_newcomers: Int = 0,
}

// The threads that have unchecked posts, beginning with the one whose post has waited longest.
export query queue(user: User, db: State) -> List<QueuedThread> {
  var threads = Map<Int, QueuedThread>()
  for entry in access.waiting_posts(db, user) {
    ((id, _), post) = entry
    if not threads.has(id) {
      threads[id] = QueuedThread {
        id,
        title: title_of(db, user, id),
        waiting_since: post.waiting_since,
      }
    }

    edit thread = threads[id]
    thread.waiting += 1
    if post.waits_for(user.id) { thread.for_me += 1 }
    if post.standing is :newcomer { thread.from_newcomers += 1 }
  }

  threads.values()
}

// The number beside the link to the patrol.
export query count_for_me(user: User, db: State) -> Int {
  access.waiting_posts(db, user).count(((_, post)) => post.waits_for(user.id))
}

pub data RunPost {
  key number: Int,
  revision: Int,
  author: Text,
  standing: Standing,
  posted_at: Moment,
  wording: Wording,
  cleared_wording: Wording?,  // what it said when it was last cleared
  checked_by: List<Text>,
  checks_needed: Int,
}

// What one moderator has to do in a thread.
pub data Run {
  title: Text,
  to_check: List<SeenPost>,
  posts: List<RunPost>,  // as many of those as fit in one run
  for_teammates: Int,    // waiting posts that are the moderator's own, or have their check
}

const longest_run = 20

export query run(user: User, db: State, thread_id: Int) -> Run {
  waiting = access.waiting_posts_in(db, user, thread_id)
  for_me = waiting.filter(((_, post)) => post.waits_for(user.id))
  size = min(for_me.size, longest_run)
  Run {
    title: title_of(db, user, thread_id),
    to_check: for_me.map(((key, post)) => SeenPost { number: key.1, revision: post.revision }),
    posts: for_me[..size].map(((key, post)) => run_post(db, user, key, post)),
    for_teammates: waiting.size - for_me.size,
  }
}

fn run_post(db: State, user: User, key: PostKey, post: Post) -> RunPost {
  RunPost {
    number: key.1,
    revision: post.revision,
    author: account.name_of(db, post.author_id),
    standing: post.standing,
    posted_at: post.posted_at,
    wording: wording_of(db, user, key, post.revision),
    cleared_wording: post.cleared_revisions.max()
      .map(revision => wording_of(db, user, key, revision)),
    checked_by: post.checked_by.map(id => account.name_of(db, id)),
    checks_needed: post.standing.checks_needed(),
  }
}

fn wording_of(db: State, moderator: User, key: PostKey, revision: Int) -> Wording {
  access.version(db, moderator, key, revision)?.wording else panic("moderators read every wording")
}

pub fn title_of(db: State, moderator: User, thread_id: Int) -> Text {
  access.title(db, moderator, thread_id) else fail calls.not_found("There's no such thread.")
}
