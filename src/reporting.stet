// Reporting a post. The answer is the same whatever the patrol has done, and whoever else has
// reported it.
import server/backend { Tx }
import ../share/reasons { Reason }
import ./access
import ./decision { SeenPost }
import ./report { Note, Report }
import ./state { ReportTally, State }

export mutation file(
  edit db: State,
  edit tx: Tx,
  thread_id: Int,
  seen: SeenPost,
  reason: Reason,
  note: Note?,
) {
  access.check_reportable(db, tx.user_id, thread_id, seen)
  key = (thread_id, seen.number, seen.revision, copy tx.user_id)
  if db.reports.has(key) { return }

  filed = db.reported_today(tx.user_id, tx.now)
  access.check_report_allowance(tx.role, filed)
  db.report_tallies.put(tx.user_id, ReportTally { day: tx.now.round_down(24h), reports: filed + 1 })
  db.save_report(key, Report { at: tx.now, reason, note })
}
