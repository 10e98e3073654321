// What the moderators still have to look over.
import calls
import server/backend { User }
import ../share/reasons { Reason }
import ./access
import ./account
import ./decision { SeenPost, SeenReport }
import ./post { Post, PostKey }
import ./post_rules { is_on_patrol, is_reported, wait_began }
import ./press_specs { is_anothers, takes_check }
import ./report { Note, Report, ReportKey }
import ./standing { Standing }
import ./state { State }
import ./wording { Wording }

pub data QueuedThread {
  key id: Int,
  title: Text,
  waiting_since: Moment,  // of the post that has waited longest
  waiting: Int = 0,
  for_me: Int = 0,  // how many of those this moderator can check or answer
  from_newcomers: Int = 0,
  reported: Int = 0,
  reported_since: Moment? = none,  // of its oldest open report
}

// The threads that have posts on the patrol, beginning with the one whose post has waited longest.
export query queue(user: User, db: State) -> List<QueuedThread> {
  // No such post is left off the queue, or has waited longer than its thread is said to.
  claim if succeeds {
    every key: PostKey {
      if db.posts.row(key) is some(post) and is_on_patrol(post) {
        any thread in result {
          thread.id == key.0 and thread.waiting_since <= wait_began(post)
        }
      }
    }
  }

  // So no open report is either, unless its post is hidden.
  claim if succeeds and db.is_valid() {
    every key: ReportKey {
      if db.open_since(key) is some(at) and db.posts.row((key.0, key.1))?.hiding is none {
        any thread in result { thread.id == key.0 and thread.waiting_since <= at }
      }
    }
  }

  // Each thread has a post that has waited that long, and the longest wait is first.
  claim if succeeds {
    every thread in result {
      any key: PostKey {
        key.0 == thread.id
          and db.posts.row(key) is some(post)
          and is_on_patrol(post)
          and wait_began(post) == thread.waiting_since
      }
    }
  }

  claim if succeeds { is_oldest_first(result) }

  var threads = Map<Int, QueuedThread>()
  waiting = access.posts_on_patrol(db, user)
  for done, entry in waiting {
    invariant every i in 0..done {
      threads.get(waiting[i].0.0) is some(queued)
        and queued.waiting_since <= wait_began(waiting[i].1)
    }

    invariant every thread_id, queued in threads {
      queued.id == thread_id and any i in 0..done {
        waiting[i].0.0 == thread_id and wait_began(waiting[i].1) == queued.waiting_since
      }
    }

    invariant is_oldest_first(threads.values())

    ((id, _), post) = entry
    if not threads.has(id) {
      threads[id] = QueuedThread {
        id,
        title: title_of(db, user, id),
        waiting_since: post.queued_since(),
      }
    }

    edit thread = threads[id]
    thread.waiting += 1
    if post.is_in_run_of(user.id) { thread.for_me += 1 }
    if post.checks_needed() == 2 { thread.from_newcomers += 1 }
    if post.reported_since is some(since) {
      thread.reported += 1
      thread.reported_since = min(since, thread.reported_since else since)
    }
  }

  threads.values()
}

spec fn is_oldest_first(threads: [QueuedThread]) -> Bool {
  every i in 1..threads.size { threads[i - 1].waiting_since <= threads[i].waiting_since }
}

// The number beside the link to the patrol.
export query count_for_me(user: User, db: State) -> Int {
  access.posts_on_patrol(db, user).count(((_, post)) => post.is_in_run_of(user.id))
}

pub data RunReport {
  seen: SeenReport,
  reporter: Text,
  at: Moment,
  reason: Reason,
  note: Note?,
  replaced_wording: Wording?,  // the one that's reported, unless the post still says that
}

pub data RunPost {
  key number: Int,
  revision: Int,
  author: Text,
  standing: Standing,
  posted_at: Moment,
  wording: Wording,
  cleared_wording: Wording?,  // what it said when it was last cleared, unless it's cleared now
  checked_by: List<Text>,
  checks_needed: Int,
  takes_my_check: Bool,
  reports: List<RunReport>,  // the ten oldest that are open
  open_reports: Int,
}

// What one moderator has to do in a thread.
pub data Run {
  title: Text,
  to_check: List<SeenPost>,
  to_answer: List<SeenReport>,  // what would be drawn under each reported post
  posts: List<RunPost>,         // as many of those posts as fit in one run
  left_over: Int,
  for_teammates: Int,  // the moderator's own, and those that only wait for another's check
}

const longest_run = 20

export query run(user: User, db: State, thread_id: Int) -> Run {
  // A moderator is asked for just the checks that they can give.
  claim if succeeds {
    every seen: SeenPost {
      post = db.posts.row((thread_id, seen.number))
      result.to_check.has(seen)
        == (is_anothers(post, user.id) and takes_check(post, user.id, seen.revision))
    }
  }

  // Each post in the run is one of those, or another's that's reported. It comes with the words of
  // its current revision, which a press will name.
  claim if succeeds {
    every post in result.posts {
      key = (thread_id, post.number)
      is_due(db.posts.row(key), user.id)
        and db.posts.row(key)?.revision == post.revision
        and access.version(db, user, key, post.revision)?.wording == post.wording
    }
  }

  claim if succeeds {
    result.posts.size <= 20
      and every i in 1..result.posts.size { result.posts[i - 1].number < result.posts[i].number }
  }

  // Such a post is only left out of a run that's full of those that go before it.
  claim if succeeds {
    every number: Int {
      if is_due(db.posts.row((thread_id, number)), user.id)
          and not result.posts.any(it => it.number == number) {
        result.posts.size == 20 and every post in result.posts {
          goes_before(
            post.number,
            db.posts.row((thread_id, post.number)),
            number,
            db.posts.row((thread_id, number)),
          )
        }
      }
    }
  }

  // Each report is drawn under its own post, and none that's sent is about the moderator's.
  claim if succeeds {
    every post in result.posts { has_own_reports(db, thread_id, post) }
  }

  claim if succeeds {
    every seen in result.to_answer {
      is_anothers(db.posts.row((thread_id, seen.post.number)), user.id)
    }
  }

  waiting = access.posts_on_patrol_in(db, user, thread_id)
  for_me = waiting.filter(((_, post)) => post.is_in_run_of(user.id))
  drawn = one_run_of(for_me)
  posts = drawn.map(((key, post)) => run_post(db, user, key, post))
  prove every number: Int {
    if is_due(db.posts.row((thread_id, number)), user.id) {
      any row in for_me {
        row.0.1 == number and db.posts.row((thread_id, number)) == row.1
      }
    }
  }

  prove every row in drawn { posts.any(it => it.number == row.0.1) }
  prove every post in posts {
    any row in drawn {
      row.0.1 == post.number and db.posts.row((thread_id, post.number)) == row.1
    }
  }

  Run {
    title: title_of(db, user, thread_id),
    to_check: for_me
      .filter(((_, post)) => post.takes_check_from(user.id))
      .map(((key, post)) => SeenPost { number: key.1, revision: post.revision }),
    to_answer: reports_under(db, user, for_me),
    posts,
    left_over: for_me.size - drawn.size,
    for_teammates: waiting.size - for_me.size,
  }
}

spec fn is_due(row: Post?, moderator_id: Str) -> Bool {
  post = row else return false
  is_anothers(row, moderator_id)
    and (takes_check(row, moderator_id, post.revision) or is_reported(post))
}

spec fn has_own_reports(db: State, thread_id: Int, post: RunPost) -> Bool {
  every report in post.reports {
    report.seen.post.number == post.number
      and report.seen.post.revision == post.revision
      and db.reports.row((thread_id, post.number, report.seen.revision, report.seen.reporter_id))
        is some(saved)
      and saved.dismissed_by is none
      and saved.at == report.at
      and saved.reason == report.reason
      and saved.note == report.note
  }
}

// Reported posts go first, and otherwise the earlier in the thread does.
spec fn goes_before(first: Int, a: Post?, second: Int, b: Post?) -> Bool {
  if (a?.reported_since is none) == (b?.reported_since is none) {
    first < second
  } else {
    b?.reported_since is none
  }
}

spec fn is_in_thread_order(rows: [(PostKey, Post)]) -> Bool {
  every i, later in rows {
    every j in 0..i { rows[j].0.1 < later.0.1 }
  }
}

fn one_run_of(due: [(PostKey, Post)]) -> List<(PostKey, Post)> {
  proved require is_in_thread_order(due)
  claim result.size <= 20 and is_in_thread_order(result)
  claim every row in result { due.has(row) }
  claim every left in due {
    if not result.has(left) {
      result.size == 20 and every row in result { goes_before(row.0.1, row.1, left.0.1, left.1) }
    }
  }

  reported = due.filter(((_, post)) => post.reported_since is not none)
  in_turn = reported + due.filter(((_, post)) => post.reported_since is none)
  in_turn[..min(in_turn.size, longest_run)].sorted_by(((key, _)) => key.1)
}

fn reports_under(db: State, user: User, posts: [(PostKey, Post)]) -> List<SeenReport> {
  claim every seen in result {
    any row in posts { row.0.1 == seen.post.number }
  }

  var found = List<SeenReport>()
  for (key, post) in posts {
    if post.reported_since is none { continue }
    for (id, _) in access.open_reports(db, user, key) { found.push(as_seen(id, post)) }
  }

  found
}

fn as_seen(key: ReportKey, post: Post) -> SeenReport {
  SeenReport {
    post: SeenPost { number: key.1, revision: post.revision },
    revision: key.2,
    reporter_id: key.3,
  }
}

fn run_post(db: State, user: User, key: PostKey, post: Post) -> RunPost {
  claim result.number == key.1 and result.revision == post.revision
  claim access.version(db, user, key, post.revision)?.wording == result.wording
  claim has_own_reports(db, key.0, result)

  compared_with = if post.is_cleared() { none } else { post.cleared_revisions.max() }
  RunPost {
    number: key.1,
    revision: post.revision,
    author: account.name_of(db, post.author_id),
    standing: post.standing,
    posted_at: post.posted_at,
    wording: wording_of(db, user, key, post.revision),
    cleared_wording: compared_with.map(revision => wording_of(db, user, key, revision)),
    checked_by: post.checked_by.map(id => account.name_of(db, id)),
    checks_needed: post.checks_needed(),
    takes_my_check: post.takes_check_from(user.id),
    reports: access.open_reports(db, user, key)
      .map(((id, report)) => run_report(db, user, id, report, post)),
    open_reports: db.reports.all_by(it => it.open).under(key).count(),
  }
}

fn run_report(db: State, user: User, key: ReportKey, report: Report, post: Post) -> RunReport {
  (thread_id, number, revision, reporter_id) = key
  RunReport {
    seen: as_seen(key, post),
    reporter: account.name_of(db, reporter_id),
    at: report.at,
    reason: report.reason,
    note: report.note,
    replaced_wording: if revision != post.revision {
      wording_of(db, user, (thread_id, number), revision)
    } else {
      none
    },
  }
}

fn wording_of(db: State, moderator: User, key: PostKey, revision: Int) -> Wording {
  access.version(db, moderator, key, revision)?.wording else panic("moderators read every wording")
}

pub fn title_of(db: State, moderator: User, thread_id: Int) -> Text {
  access.title(db, moderator, thread_id) else fail calls.not_found("There's no such thread.")
}
