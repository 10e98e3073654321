// What a moderator does with a run of posts. A press names each post and the revision that was on
// the screen. It covers those that still stand as they did, and says what became of the rest.
import server/backend { Tx }
import ./access
import ./decision { Decision, SeenPost, Verdict }
import ./post { Coverage, Post, PostKey }
import ./state { State }

pub data Outcome {
  covered: List<SeenPost> = [],
  edited: List<SeenPost> = [],  // since the moderator saw them
  already_done: Int = 0,
  still_waiting: Int = 0,    // how many of those that were covered need a second moderator
  decision_id: Int? = none,  // none if nothing was covered
}

fn Outcome.count(edit self, seen: SeenPost, coverage: Coverage) {
  match coverage {
    :covered => @covered.push(seen)
    :edited => @edited.push(seen)
    :already_done => @already_done += 1
    :own_post => fail access.own_post_refusal()
  }
}

export mutation clear(edit db: State, edit tx: Tx, thread_id: Int, run: List<SeenPost>) -> Outcome {
  // A post whose wording is in the run gets the moderator's check, and no other post changes.
  claim if succeeds {
    every key: PostKey {
      is_checked_if_seen(old db.posts.row(key), db.posts.row(key), key, tx.user_id, thread_id, run)
    }
  }

  access.check_moderator(tx.role)
  var outcome = Outcome {}
  for done, seen in run {
    invariant every key: PostKey {
      is_checked_if_seen(
        old db.posts.row(key),
        db.posts.row(key),
        key,
        tx.user_id,
        thread_id,
        run[..done],
      )
    }

    post = access.find_post(db, (thread_id, seen.number))
    coverage = post.coverage_of_check(tx.user_id, seen.revision)
    outcome.count(seen, coverage)
    if coverage is not :covered { continue }

    checked = post.checked(tx.user_id, seen.revision)
    if checked.is_waiting() { outcome.still_waiting += 1 }
    db.posts.put((thread_id, seen.number), checked)
  }

  outcome.decision_id = record(edit db, tx, :cleared, thread_id, outcome.covered)
  outcome
}

spec fn is_checked_if_seen(
  was: Post?,
  now: Post?,
  key: PostKey,
  moderator_id: Str,
  thread_id: Int,
  run: [SeenPost],
) -> Bool {
  post = was else return now is none
  was_seen = key.0 == thread_id
    and any seen in run { seen.number == key.1 and seen.revision == post.revision }
  now == if was_seen { post.checked(moderator_id, post.revision) } else { post }
}

fn record(edit db: State, tx: Tx, verdict: Verdict, thread_id: Int, posts: [SeenPost]) -> Int? {
  if posts.is_empty() { return none }
  id = db.decisions.size() + 1
  db.decisions.insert(id, Decision {
    moderator_id: tx.user_id,
    at: tx.now,
    verdict,
    thread_id,
    posts,
  })

  id
}
