// What the team has done, and a way to take back a slip.
import server/backend { Tx, User }
import ./access
import ./account
import ./account_change { Setting }
import ./decision { Decision, Verdict }
import ./patrol
import ./post { Post }
import ./press_specs { has_reopened, has_same_posts, has_taken_back }
import ./report { Report }
import ./roles { Role }
import ./state { State }

pub data Entry {
  key id: Int,
  at: Moment,
  moderator: Text,
  verdict: Verdict,
  thread_id: Int,
  title: Text,
  numbers: List<Int>,
  covered: Int,  // A Clear may only have dismissed the reports of the rest.
  dismissed: Int,
  is_undone: Bool,
  may_undo: Bool,
}

const most_entries = 200

export query latest(user: User, db: State) -> List<Entry> {
  access.latest_decisions(db, user, most_entries).map(((id, decision)) => Entry {
    id,
    at: decision.at,
    moderator: account.name_of(db, decision.moderator_id),
    verdict: decision.verdict,
    thread_id: decision.thread_id,
    title: patrol.title_of(db, user, decision.thread_id),
    numbers: numbers_in(decision),
    covered: decision.posts.size,
    dismissed: decision.dismissed.size,
    is_undone: decision.is_undone,
    may_undo: access.undo_refusal(user.id, decision) is none,
  })
}

fn numbers_in(decision: Decision) -> List<Int> {
  posts = decision.posts + decision.dismissed.map(report => report.post)
  Set.of(posts.map(seen => seen.number)).keys().sorted()
}

pub data AccountEntry {
  key id: Int,
  at: Moment,
  moderator: Text,
  member: Text,
  old_name: Text,
  setting: Setting,
}

// This gives them all, latest first, so that a moderator can't bury one under later entries.
export query account_changes(user: User, db: State) -> List<AccountEntry> {
  access.account_changes(db, user).map(((id, change)) => AccountEntry {
    id,
    at: change.at,
    moderator: account.name_of(db, change.moderator_id),
    member: db.names.get(change.member_id) else change.member_name,  // An invitee may have gone.
    old_name: change.member_name,
    setting: change.setting,
  })
}

// Takes back one press, and leaves alone whatever anyone has done to its posts since.
export mutation undo(edit db: State, edit tx: Tx, id: Int) {
  claim succeeds
    == (tx.role >= Role.moderator.rank()
      and old db.decisions.row(id) is some(press)
      and press.moderator_id == tx.user_id
      and not press.is_undone
      and press.verdict is not :restored
      and every seen in press.posts {
        old db.posts.row((press.thread_id, seen.number)) is not none
      })

  claim if succeeds and old db.decisions.row(id) is some(press) {
    db.decisions.row(id)?.is_undone == true and has_taken_back(old db, db, id, press, press.posts)
  }

  claim if succeeds and old db.decisions.row(id) is some(press) {
    has_reopened(
      old db,
      db,
      id,
      press.thread_id,
      if press.verdict is :cleared { press.dismissed } else { [] },
    )
  }

  claim if succeeds and (old db).is_valid() { db.is_valid() }

  decision = access.decision_to_undo(db, tx, id)
  for done, seen in decision.posts {
    invariant has_taken_back(old db, db, id, decision, decision.posts[..done])
    invariant if (old db).is_valid() { db.is_valid() }

    key = (decision.thread_id, seen.number)
    post = access.find_post(db, key)
    if post.author_id == tx.user_id { panic("no press covers its moderator's own post") }

    if decision.verdict is :cleared {
      db.posts.put(key, post.without_check(tx.user_id, seen.revision))
    } else if post.hiding?.decision_id == id {
      db.posts.put(key, Post { ..post, hiding: none })
    }
  }

  if decision.verdict is :cleared { reopen(edit db, id, decision) }
  db.decisions.put(id, Decision { ..decision, is_undone: true })
}

fn reopen(edit db: State, id: Int, decision: Decision) {
  for done, seen in decision.dismissed {
    invariant has_reopened(old db, db, id, decision.thread_id, decision.dismissed[..done])
    invariant has_same_posts(old db, db)
    invariant if (old db).is_valid() { db.is_valid() }

    key = seen.key_in(decision.thread_id)
    report = db.reports.get(key) else panic("no report is ever lost")
    if report.dismissed_by == id { db.save_report(key, Report { ..report, dismissed_by: none }) }
  }
}
