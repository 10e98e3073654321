// What each of a moderator's presses does to the posts, for the mutations' claims. This is written
// from NOTES.md, and calls none of the code that it judges. `was` and `now` are the post at `key`.
import server/backend { Tx }
import ./decision { Decision, SeenPost, SeenReport, Verdict }
import ./post { Hiding, Post, PostKey }
import ./post_rules { is_unchecked }
import ./report { Report, ReportKey }
import ./roles { Role }
import ./state { State }

// Whether a run in this thread names that wording.
spec fn names(thread_id: Int, run: [SeenPost], key: PostKey, revision: Int) -> Bool {
  key.0 == thread_id and any seen in run { seen.number == key.1 and seen.revision == revision }
}

spec fn names_post(thread_id: Int, run: [SeenPost], key: PostKey) -> Bool {
  key.0 == thread_id and any seen in run { seen.number == key.1 }
}

pub spec fn is_anothers(post: Post?, moderator_id: Str) -> Bool {
  post is some(found) and found.author_id != moderator_id
}

// Clear and Hide are refused only to a member, or for a post that's missing or the moderator's own.
pub spec fn may_press(db: State, tx: Tx, thread_id: Int, run: [SeenPost]) -> Bool {
  tx.role >= Role.moderator.rank() and every seen in run {
    is_anothers(db.posts.row((thread_id, seen.number)), tx.user_id)
  }
}

// A press that covered or dismissed something is the log's next entry, which is what Undo goes by.
pub spec fn has_logged(
  before: State,
  after: State,
  tx: Tx,
  verdict: Verdict,
  thread_id: Int,
  covered: [SeenPost],
  dismissed: [SeenReport],
  decision_id: Int?,
) -> Bool {
  did_nothing = covered.is_empty() and dismissed.is_empty()
  id = decision_id else return did_nothing and identical(after.decisions, before.decisions)
  entry = after.decisions.row(id) else return false
  not did_nothing
    and id == before.decisions.size() + 1
    and after.decisions.differs_only_at(before.decisions, id)
    and entry.moderator_id == tx.user_id
    and entry.at == tx.now
    and entry.verdict == verdict
    and entry.thread_id == thread_id
    and entry.posts == covered
    and entry.dismissed == dismissed
    and not entry.is_undone
}

// No post has changed, except in how long it has been reported.
pub spec fn has_same_posts(before: State, after: State) -> Bool {
  every key: PostKey {
    (was, now) = (before.posts.row(key), after.posts.row(key))
    if was is some(earlier) {
      now is some(post) and post == Post { ..earlier, reported_since: post.reported_since }
    } else {
      now is none
    }
  }
}

// ## Clear

// `covered` is what the press reports, and has just the wordings that it checked.
pub spec fn has_cleared(
  before: State,
  after: State,
  moderator_id: Str,
  thread_id: Int,
  run: [SeenPost],
  covered: [SeenPost],
) -> Bool {
  posts_are_right = every key: PostKey {
    (was, now) = (before.posts.row(key), after.posts.row(key))
    is_checked_if_seen(was, now, key, moderator_id, thread_id, run)
  }

  posts_are_right and every seen: SeenPost {
    was = before.posts.row((thread_id, seen.number))
    covered.has(seen) == (run.has(seen) and takes_check(was, moderator_id, seen.revision))
  }
}

// Whether the post waits for this moderator's check of that wording.
pub spec fn takes_check(post: Post?, moderator_id: Str, revision: Int) -> Bool {
  found = post else return false
  found.revision == revision and is_unchecked(found) and not found.checked_by.has(moderator_id)
}

// Each unchecked post whose wording is in the run gets this moderator's check. No others change.
spec fn is_checked_if_seen(
  was: Post?,
  now: Post?,
  key: PostKey,
  moderator_id: Str,
  thread_id: Int,
  run: [SeenPost],
) -> Bool {
  earlier = was else return now is none
  post = now else return false
  has_right_checks = if names(thread_id, run, key, earlier.revision)
      and takes_check(was, moderator_id, earlier.revision) {
    post.checked_by == earlier.checked_by + [Text(moderator_id)]
  } else {
    post.checked_by == earlier.checked_by
  }

  has_right_checks
    and post.cleared_revisions == earlier.cleared_revisions
    and is_same_but_for_checks(earlier, post)
}

pub spec fn may_answer(
  db: State,
  moderator_id: Str,
  thread_id: Int,
  reports: [SeenReport],
) -> Bool {
  every seen in reports {
    is_anothers(db.posts.row((thread_id, seen.post.number)), moderator_id)
  }
}

// Of the reports that a press names, it dismisses those that it can. No other report changes.
pub spec fn has_dismissed(
  before: State,
  after: State,
  thread_id: Int,
  reports: [SeenReport],
  dismissed: [SeenReport],
) -> Bool {
  reports_are_right = every key: ReportKey {
    (was, now) = (before.reports.row(key), after.reports.row(key))
    if was is some(report) and names_report(thread_id, dismissed, key) {
      now == Report { ..report, dismissed_by: before.decisions.size() + 1 }
    } else {
      now == was
    }
  }

  reports_are_right and every seen: SeenReport {
    dismissed.has(seen) == (reports.has(seen) and takes_dismissal(before, thread_id, seen))
  }
}

spec fn names_report(thread_id: Int, reports: [SeenReport], key: ReportKey) -> Bool {
  key.0 == thread_id and any seen in reports {
    seen.post.number == key.1 and seen.revision == key.2 and seen.reporter_id == key.3
  }
}

// Whether the report is open, and its post is in view with the wording that it was drawn under.
spec fn takes_dismissal(db: State, thread_id: Int, seen: SeenReport) -> Bool {
  post = db.posts.row((thread_id, seen.post.number)) else return false
  report =
    db.reports.row((thread_id, seen.post.number, seen.revision, seen.reporter_id)) else return false
  report.dismissed_by is none and post.hiding is none and post.revision == seen.post.revision
}

// ## Hide

// `covered` is what the press reports, and has just the wordings that it hid.
pub spec fn has_hidden(
  before: State,
  after: State,
  hiding: Hiding,
  thread_id: Int,
  run: [SeenPost],
  even_if_edited: Bool,
  covered: [SeenPost],
) -> Bool {
  posts_are_right = every key: PostKey {
    (was, now) = (before.posts.row(key), after.posts.row(key))
    is_hidden_if_seen(was, now, key, hiding, thread_id, run, even_if_edited)
  }

  posts_are_right and every seen: SeenPost {
    key = (thread_id, seen.number)
    covered.has(seen)
      == (before.posts.row(key) is some(post)
        and post.revision == seen.revision
        and takes_hiding(post, key, thread_id, run, even_if_edited))
  }
}

// Whether the post is in view, and the press covers its wording.
spec fn takes_hiding(
  post: Post,
  key: PostKey,
  thread_id: Int,
  run: [SeenPost],
  even_if_edited: Bool,
) -> Bool {
  post.hiding is none
    and if even_if_edited {
      names_post(thread_id, run, key)
    } else {
      names(thread_id, run, key, post.revision)
    }
}

// Such a post is hidden. Nothing else changes, so one that's hidden already keeps its reason.
spec fn is_hidden_if_seen(
  was: Post?,
  now: Post?,
  key: PostKey,
  hiding: Hiding,
  thread_id: Int,
  run: [SeenPost],
  even_if_edited: Bool,
) -> Bool {
  post = was else return now is none
  now
    == if takes_hiding(post, key, thread_id, run, even_if_edited) {
      Post { ..post, hiding }
    } else {
      post
    }
}

// ## Undo

// `run` is the part of the press that has been taken back.
pub spec fn has_taken_back(
  before: State,
  after: State,
  id: Int,
  press: Decision,
  run: [SeenPost],
) -> Bool {
  every key: PostKey {
    (was, now) = (before.posts.row(key), after.posts.row(key))
    if press.verdict is :cleared {
      is_check_taken_back(was, now, key, press.moderator_id, press.thread_id, run)
    } else {
      is_hiding_taken_back(was, now, key, id, press.thread_id, run)
    }
  }
}

// Those of `reports` that this press had dismissed are open again, as they were. No other changes.
pub spec fn has_reopened(
  before: State,
  after: State,
  id: Int,
  thread_id: Int,
  reports: [SeenReport],
) -> Bool {
  every key: ReportKey {
    (was, now) = (before.reports.row(key), after.reports.row(key))
    if was is some(report) and report.dismissed_by == id and names_report(thread_id, reports, key) {
      now == Report { ..report, dismissed_by: none }
    } else {
      now == was
    }
  }
}

// The wordings in the run lose this moderator's check, so any that has been replaced no longer
// counts as cleared. Nothing else changes.
spec fn is_check_taken_back(
  was: Post?,
  now: Post?,
  key: PostKey,
  moderator_id: Str,
  thread_id: Int,
  run: [SeenPost],
) -> Bool {
  earlier = was else return now is none
  post = now else return false
  keeps_other_checks = every id: Text {
    post.checked_by.has(id)
      == (earlier.checked_by.has(id)
        and not (id == moderator_id and names(thread_id, run, key, earlier.revision)))
  }

  keeps_other_clearings = every revision: Int {
    post.cleared_revisions.has(revision)
      == (earlier.cleared_revisions.has(revision) and not names(thread_id, run, key, revision))
  }

  keeps_other_checks and keeps_other_clearings and is_same_but_for_checks(earlier, post)
}

// A post in the run comes back if it's still hidden by that very press. Nothing else changes.
spec fn is_hiding_taken_back(
  was: Post?,
  now: Post?,
  key: PostKey,
  decision_id: Int,
  thread_id: Int,
  run: [SeenPost],
) -> Bool {
  post = was else return now is none
  comes_back = names_post(thread_id, run, key) and post.hiding?.decision_id == decision_id
  now == if comes_back { Post { ..post, hiding: none } } else { post }
}

// `reported_since` follows the reports, as `State.is_valid` says.
spec fn is_same_but_for_checks(earlier: Post, post: Post) -> Bool {
  Post {
    author_id,
    posted_at,
    revision,
    standing,
    checked_by: _,
    waiting_since,
    cleared_revisions: _,
    hiding,
    inherits_two_checks,
    reported_since: _,
  } = post

  author_id == earlier.author_id
    and posted_at == earlier.posted_at
    and revision == earlier.revision
    and standing == earlier.standing
    and waiting_since == earlier.waiting_since
    and hiding == earlier.hiding
    and inherits_two_checks == earlier.inherits_two_checks
}
