// Reporting a post. The answer is the same whatever the patrol has done, and whoever else has
// reported it.
import server/backend { Tx }
import ../share/reasons { Reason }
import ./access
import ./allowance
import ./decision { SeenPost }
import ./press_specs { has_same_posts }
import ./report { Note, Report }
import ./roles { Role }
import ./state { State }

export mutation file(
  edit db: State,
  edit tx: Tx,
  thread_id: Int,
  seen: SeenPost,
  reason: Reason,
  note: Note?,
) {
  spec report_key = (thread_id, seen.number, seen.revision, copy (old tx).user_id)
  spec is_repeat = (old db).reports.row(report_key) is not none
  claim succeeds
    == (old db.posts.row((thread_id, seen.number)) is some(post)
      and post.author_id != tx.user_id
      and post.hiding is none
      and 1 <= seen.revision <= post.revision
      and (is_repeat
        or tx.role >= Role.moderator.rank()
        or allowance.used_today(old db, tx.user_id, :reports, tx.now) < 20))
  claim if is_repeat { identical(db, old db) }
  claim if succeeds and not is_repeat {
    db.reports.row(report_key) == Report { at: tx.now, reason, note }
      and db.reports.differs_only_at(old db.reports, report_key)
  }

  // A report never hides a post, or changes its checks or anyone's standing.
  claim identical(db.trust, old db.trust) and has_same_posts(old db, db)

  access.check_reportable(db, tx.user_id, thread_id, seen)
  key = (thread_id, seen.number, seen.revision, copy tx.user_id)
  if db.reports.has(key) { return }

  allowance.use_one(edit db, tx, :reports)
  db.save_report(key, Report { at: tx.now, reason, note })
}
