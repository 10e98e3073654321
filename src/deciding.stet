// What a moderator does with a run of posts. A press names each post and the revision that was on
// the screen. It covers those that still stand as they did, and says what became of the rest.
import calls { Seen }
import server/backend { Tx }
import ../share/reasons { Reason }
import ./access
import ./decision { Decision, SeenPost, SeenReport, Verdict }
import ./post { Coverage, Hiding, Post }
import ./press_specs {
  has_cleared, has_dismissed, has_hidden, has_logged, has_same_posts, is_anothers, may_answer,
  may_press,
}
import ./report { Report }
import ./roles { Role }
import ./state { State }

pub data Outcome {
  covered: List<SeenPost> = [],
  edited: List<SeenPost> = [],  // since the moderator saw them
  dismissed: List<SeenReport> = [],
  already_done: Int = 0,
  still_waiting: Int = 0,    // how many of those that were covered need a second moderator
  decision_id: Int? = none,  // none if nothing was covered or dismissed
}

fn Outcome.count(edit self, seen: SeenPost, coverage: Coverage) {
  match coverage {
    :covered => @covered.push(seen)
    :edited => @edited.push(seen)
    :already_done => @already_done += 1
    :own_post => fail access.own_post_refusal()
  }
}

// `reports` are those that were drawn under the run's posts.
export mutation clear(
  edit db: State,
  edit tx: Tx,
  thread_id: Int,
  run: List<SeenPost>,
  reports: List<SeenReport> = [],
) -> Outcome {
  claim succeeds
    == (may_press(old db, tx, thread_id, run)
      and may_answer(old db, tx.user_id, thread_id, reports))
  claim if succeeds {
    has_cleared(old db, db, tx.user_id, thread_id, run, result.covered)
  }

  claim if succeeds {
    has_dismissed(old db, db, thread_id, reports, result.dismissed)
  }

  claim if succeeds {
    has_logged(
      old db,
      db,
      tx,
      :cleared,
      thread_id,
      result.covered,
      result.dismissed,
      result.decision_id,
    )
  }

  claim if succeeds and (old db).is_valid() { db.is_valid() }

  access.check_moderator(tx.role)
  dismissed = dismiss(edit db, tx.user_id, thread_id, reports)
  answered = Set.of(dismissed.map(report => report.post))
  var outcome = Outcome {}
  for done, seen in run {
    invariant may_press(old db, tx, thread_id, run[..done])
    invariant has_cleared(old db, db, tx.user_id, thread_id, run[..done], outcome.covered)
    invariant if (old db).is_valid() { db.is_valid() }

    post = access.find_post(db, (thread_id, seen.number))
    coverage = post.coverage_of_check(tx.user_id, seen.revision)
    if coverage is :already_done and answered.has(seen) { continue }
    outcome.count(seen, coverage)
    if coverage is not :covered { continue }

    checked = post.checked(tx.user_id, seen.revision)
    if checked.is_unchecked() { outcome.still_waiting += 1 }
    db.posts.put((thread_id, seen.number), checked)
  }

  outcome.decision_id = record(edit db, tx, :cleared, thread_id, outcome.covered, dismissed)
  Outcome { ..outcome, dismissed }
}

// Returns the reports that it dismissed.
fn dismiss(
  edit db: State,
  moderator_id: Str,
  thread_id: Int,
  reports: [SeenReport],
) -> List<SeenReport> {
  decision_id = next_decision_id(db)
  var dismissed = List<SeenReport>()
  for done, seen in reports {
    invariant may_answer(old db, moderator_id, thread_id, reports[..done])
    invariant has_dismissed(old db, db, thread_id, reports[..done], dismissed)
    invariant has_same_posts(old db, db)
    invariant if (old db).is_valid() { db.is_valid() }

    post = access.find_post(db, (thread_id, seen.post.number))
    access.check_not_own(moderator_id, post)
    report = db.reports.get(seen.key_in(thread_id)) else continue
    if post.hiding is none and post.revision == seen.post.revision and report.dismissed_by is none {
      db.save_report(seen.key_in(thread_id), Report { ..report, dismissed_by: decision_id })
      dismissed.push(seen)
    }
  }

  dismissed
}

// Without `even_if_edited`, a spammer could stay in view by editing faster than anyone can press.
export mutation hide(
  edit db: State,
  edit tx: Tx,
  thread_id: Int,
  run: List<SeenPost>,
  reason: Reason,
  even_if_edited: Bool = false,
) -> Outcome {
  spec this_press = Hiding { reason, decision_id: old db.decisions.size() + 1 }
  claim succeeds == may_press(old db, tx, thread_id, run)
  claim if succeeds {
    has_hidden(old db, db, this_press, thread_id, run, even_if_edited, result.covered)
  }

  claim if succeeds {
    has_logged(old db, db, tx, :hid(reason), thread_id, result.covered, [], result.decision_id)
  }

  access.check_moderator(tx.role)
  hiding = Hiding { reason, decision_id: next_decision_id(db) }
  var outcome = Outcome {}
  for done, seen in run {
    invariant may_press(old db, tx, thread_id, run[..done])
    invariant has_hidden(
      old db,
      db,
      hiding,
      thread_id,
      run[..done],
      even_if_edited,
      outcome.covered,
    )

    post = access.find_post(db, (thread_id, seen.number))
    revision = if even_if_edited { post.revision } else { seen.revision }
    coverage = post.coverage_of_hiding(tx.user_id, revision)
    outcome.count(SeenPost { ..seen, revision }, coverage)
    if coverage is :covered {
      db.posts.put((thread_id, seen.number), Post { ..post, hiding })
    }
  }

  outcome.decision_id = record(edit db, tx, :hid(reason), thread_id, outcome.covered)
  outcome
}

// Restoring isn't a check. The post goes back on the patrol, unless it had been cleared.
export mutation restore(
  edit db: State,
  edit tx: Tx,
  thread_id: Int,
  number: Int,
  seen: Seen<Hiding>,
) {
  spec was = old db.posts.row((thread_id, number))
  claim succeeds
    == (tx.role >= Role.moderator.rank()
      and is_anothers(was, tx.user_id)
      and was?.hiding == seen.value)
  claim db.posts.differs_only_at(old db.posts, (thread_id, number))
  claim if succeeds and was is some(hidden) {
    restored = SeenPost { number, revision: hidden.revision }
    db.posts.row((thread_id, number)) == Post { ..hidden, hiding: none }
      and has_logged(old db, db, tx, :restored, thread_id, [restored], [], db.decisions.size())
  }

  access.check_moderator(tx.role)
  post = access.find_post(db, (thread_id, number))
  access.check_not_own(tx.user_id, post)
  hiding = post.hiding else fail calls.invalid("That post has been restored already.")
  seen.check_unchanged(hiding, message: "That post has been hidden again since you saw it.")

  db.posts.put((thread_id, number), Post { ..post, hiding: none })
  _ = record(edit db, tx, :restored, thread_id, [SeenPost { number, revision: post.revision }])
}

fn next_decision_id(db: State) -> Int { db.decisions.size() + 1 }

fn record(
  edit db: State,
  tx: Tx,
  verdict: Verdict,
  thread_id: Int,
  posts: [SeenPost],
  dismissed: [SeenReport] = [],
) -> Int? {
  if posts.is_empty() and dismissed.is_empty() { return none }
  id = next_decision_id(db)
  db.decisions.insert(id, Decision {
    moderator_id: tx.user_id,
    at: tx.now,
    verdict,
    thread_id,
    posts,
    dismissed,
  })

  id
}
