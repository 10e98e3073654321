// What the moderators still have to look over.
import calls
import server/backend { User }
import ./access
import ./account
import ./decision { SeenPost }
import ./post { Post, PostKey }
import ./post_rules { is_on_patrol, wait_began }
import ./press_specs { is_anothers, takes_check }
import ./standing { Standing }
import ./state { State }
import ./wording { Wording }

pub data QueuedThread {
  key id: Int,
  title: Text,
  waiting_since: Moment,  // of the post that has waited longest
  waiting: Int = 0,
  for_me: Int = 0,  // how many of those this moderator can check or answer
  from_newcomers: Int = 0,
  reported: Int = 0,
  reported_since: Moment? = none,  // of its oldest open report
}

// The threads that have posts on the patrol, beginning with the one whose post has waited longest.
export query queue(user: User, db: State) -> List<QueuedThread> {
  // No such post is left off the queue, or has waited longer than its thread is said to.
  claim if succeeds {
    every key: PostKey {
      if db.posts.row(key) is some(post) and is_on_patrol(post) {
        any thread in result {
          thread.id == key.0 and thread.waiting_since <= wait_began(post)
        }
      }
    }
  }

  // Each thread has a post that has waited that long, and the longest wait is first.
  claim if succeeds {
    every thread in result {
      any key: PostKey {
        key.0 == thread.id
          and db.posts.row(key) is some(post)
          and is_on_patrol(post)
          and wait_began(post) == thread.waiting_since
      }
    }
  }

  claim if succeeds { is_oldest_first(result) }

  var threads = Map<Int, QueuedThread>()
  waiting = access.waiting_posts(db, user)
  for done, entry in waiting {
    invariant every i in 0..done {
      threads.get(waiting[i].0.0) is some(queued)
        and queued.waiting_since <= wait_began(waiting[i].1)
    }

    invariant every thread_id, queued in threads {
      queued.id == thread_id and any i in 0..done {
        waiting[i].0.0 == thread_id and wait_began(waiting[i].1) == queued.waiting_since
      }
    }

    invariant is_oldest_first(threads.values())

    ((id, _), post) = entry
    if not threads.has(id) {
      threads[id] = QueuedThread {
        id,
        title: title_of(db, user, id),
        waiting_since: post.queued_since(),
      }
    }

    edit thread = threads[id]
    thread.waiting += 1
    if post.waits_for(user.id) { thread.for_me += 1 }
    if post.checks_needed() == 2 { thread.from_newcomers += 1 }
    if post.reported_since is some(since) {
      thread.reported += 1
      thread.reported_since = min(since, thread.reported_since else since)
    }
  }

  threads.values()
}

spec fn is_oldest_first(threads: [QueuedThread]) -> Bool {
  every i in 1..threads.size { threads[i - 1].waiting_since <= threads[i].waiting_since }
}

// The number beside the link to the patrol.
export query count_for_me(user: User, db: State) -> Int {
  access.waiting_posts(db, user).count(((_, post)) => post.waits_for(user.id))
}

pub data RunPost {
  key number: Int,
  revision: Int,
  author: Text,
  standing: Standing,
  posted_at: Moment,
  wording: Wording,
  cleared_wording: Wording?,  // what it said when it was last cleared
  checked_by: List<Text>,
  checks_needed: Int,
}

// What one moderator has to do in a thread.
pub data Run {
  title: Text,
  to_check: List<SeenPost>,
  posts: List<RunPost>,  // as many of those as fit in one run
  for_teammates: Int,    // waiting posts that are the moderator's own, or have their check
}

const longest_run = 20

export query run(user: User, db: State, thread_id: Int) -> Run {
  // A moderator is asked for just the checks that they can give.
  claim if succeeds {
    every seen: SeenPost {
      post = db.posts.row((thread_id, seen.number))
      result.to_check.has(seen)
        == (is_anothers(post, user.id) and takes_check(post, user.id, seen.revision))
    }
  }

  // The run is the first of those. Each comes with the words of the revision that a press will
  // name.
  claim if succeeds {
    result.posts.size == min(result.to_check.size, 20) and every i, post in result.posts {
      result.to_check[i] == SeenPost { number: post.number, revision: post.revision }
        and access.version(db, user, (thread_id, post.number), post.revision)?.wording
          == post.wording
    }
  }

  waiting = access.waiting_posts_in(db, user, thread_id)
  for_me = waiting.filter(((_, post)) => post.waits_for(user.id))
  size = min(for_me.size, longest_run)
  Run {
    title: title_of(db, user, thread_id),
    to_check: for_me.map(((key, post)) => SeenPost { number: key.1, revision: post.revision }),
    posts: for_me[..size].map(((key, post)) => run_post(db, user, key, post)),
    for_teammates: waiting.size - for_me.size,
  }
}

fn run_post(db: State, user: User, key: PostKey, post: Post) -> RunPost {
  claim result.number == key.1 and result.revision == post.revision
  claim access.version(db, user, key, post.revision)?.wording == result.wording

  RunPost {
    number: key.1,
    revision: post.revision,
    author: account.name_of(db, post.author_id),
    standing: post.standing,
    posted_at: post.posted_at,
    wording: wording_of(db, user, key, post.revision),
    cleared_wording: post.cleared_revisions.max()
      .map(revision => wording_of(db, user, key, revision)),
    checked_by: post.checked_by.map(id => account.name_of(db, id)),
    checks_needed: post.checks_needed(),
  }
}

fn wording_of(db: State, moderator: User, key: PostKey, revision: Int) -> Wording {
  access.version(db, moderator, key, revision)?.wording else panic("moderators read every wording")
}

pub fn title_of(db: State, moderator: User, thread_id: Int) -> Text {
  access.title(db, moderator, thread_id) else fail calls.not_found("There's no such thread.")
}
