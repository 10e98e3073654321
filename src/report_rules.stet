// How a saved report may change. Like post_rules.stet, this is written from NOTES.md and calls none
// of the mutations' helpers. `post` is the one that's reported, as it was before the change.
import ./decision { Decision, SeenPost, SeenReport }
import ./post { Post }
import ./report { Report, ReportKey }

pub fn is_fairly_filed(
  key: ReportKey,
  report: Report,
  post: Post?,
  user_id: Str,
  time: Moment,
) -> Bool {
  reported = post else return false
  key.3 == user_id
    and report.at == time
    and report.dismissed_by is none
    and reported.author_id != user_id
    and reported.hiding is none
    and 1 <= key.2 <= reported.revision
}

pub fn stays(was: Report?, now: Report?) -> Bool {
  earlier = was else return true
  report = now else return false
  report.at == earlier.at and report.reason == earlier.reason and report.note == earlier.note
}

// `press` is the entry that this change adds to the log, if any.
pub fn may_dismiss(key: ReportKey, post: Post?, press: Decision?, user_id: Str) -> Bool {
  (some(reported), some(entry)) = (post, press) else return false
  current = SeenPost { number: key.1, revision: reported.revision }
  reported.author_id != user_id
    and reported.hiding is none
    and entry.verdict is :cleared
    and entry.thread_id == key.0
    and entry.dismissed.has(SeenReport { post: current, revision: key.2, reporter_id: key.3 })
}
