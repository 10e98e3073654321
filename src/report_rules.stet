// The part of `State.rules` that says how a report may change. Like post_rules.stet, this is
// written from NOTES.md and calls none of the mutations' helpers. `post` is the one that's
// reported, as it was before the change.
import server/saved_state { Tx }
import ./decision { Decision, SeenPost, SeenReport }
import ./post { Post, PostKey }
import ./report { Report, ReportKey }
import ./roles
import ./state { State }

// ## Sending a report

pub fn keep_filing(before: State, after: State, edit tx: Tx) {
  user_id = copy tx.user_id

  fair_reports = after.reports.all_changes(before.reports, (key, was, now) => {
    (none, some(filed)) = (was, now) else return true
    is_fairly_filed(key, filed, before.posts.get((key.0, key.1)), user_id, tx.now)
  })

  kept_fair_reports =
    tx.keeps_rule("a report is its sender's own, about another's post that's in view", fair_reports)
  proved require kept_fair_reports

  reports_stay = after.reports.all_changes(before.reports, (_, was, now) => stays(was, now))
  kept_reports_stay = tx.keeps_rule("no report is lost or rewritten", reports_stay)
  proved require kept_reports_stay
}

fn is_fairly_filed(
  key: ReportKey,
  report: Report,
  post: Post?,
  user_id: Str,
  time: Moment,
) -> Bool {
  reported = post else return false
  key.3 == user_id
    and report.at == time
    and report.dismissed_by is none
    and reported.author_id != user_id
    and reported.hiding is none
    and 1 <= key.2 <= reported.revision
}

fn stays(was: Report?, now: Report?) -> Bool {
  earlier = was else return true
  report = now else return false
  report.at == earlier.at and report.reason == earlier.reason and report.note == earlier.note
}

// ## Dismissing and reopening it

pub fn keep_dismissals(before: State, after: State, edit tx: Tx) {
  (user_id, is_moderator) = (copy tx.user_id, roles.is_moderator(tx.role))

  press = after.decisions.get(before.decisions.size() + 1)
  fair_dismissals = after.reports.all_changes(before.reports, (key, was, now) => {
    (some(earlier), some(id)) = (was, now?.dismissed_by) else return true
    earlier.dismissed_by == id
      or (earlier.dismissed_by is none
        and is_moderator
        and id == before.decisions.size() + 1
        and may_dismiss(key, before.posts.get((key.0, key.1)), press, user_id))
  })

  kept_fair_dismissals = tx.keeps_rule(
    "a report is only dismissed by a logged Clear of it and the current wording, never the author's",
    fair_dismissals,
  )
  proved require kept_fair_dismissals

  fair_reopenings = after.reports.all_changes(before.reports, (_, was, now) => {
    (some(id), none) = (was?.dismissed_by, now?.dismissed_by) else return true
    before.decisions.get(id)?.is_undone == false and after.decisions.get(id)?.is_undone == true
  })

  kept_fair_reopenings =
    tx.keeps_rule("a report is only reopened by undoing its dismissal", fair_reopenings)
  proved require kept_fair_reopenings
}

// `press` is the entry that this change adds to the log, if any.
fn may_dismiss(key: ReportKey, post: Post?, press: Decision?, user_id: Str) -> Bool {
  (some(reported), some(entry)) = (post, press) else return false
  current = SeenPost { number: key.1, revision: reported.revision }
  reported.author_id != user_id
    and reported.hiding is none
    and entry.verdict is :cleared
    and entry.thread_id == key.0
    and entry.dismissed.has(SeenReport { post: current, revision: key.2, reporter_id: key.3 })
}

// ## How long a post has been reported

// This is one of `State.invariants`.
pub fn are_dated(before: State, after: State) -> Bool {
  after.reports.all_changes(before.reports, (key, _, _) => is_dated(after, (key.0, key.1)))
    and after.posts.all_changes(before.posts, (key, was, now) => {
      was?.reported_since == now?.reported_since or is_dated(after, key)
    })
}

fn is_dated(db: State, key: PostKey) -> Bool {
  db.posts.get(key)?.reported_since == db.reported_since(key)
}
