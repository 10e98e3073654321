// How a saved report may change. Like post_rules.stet, this is written from NOTES.md and calls none
// of the mutations' helpers. `post` is the one that's reported, as it was before the change.
import ./post { Post }
import ./report { Report, ReportKey }

pub fn is_fairly_filed(
  key: ReportKey,
  report: Report,
  post: Post?,
  user_id: Str,
  time: Moment,
) -> Bool {
  reported = post else return false
  key.3 == user_id
    and report.at == time
    and reported.author_id != user_id
    and reported.hiding is none
    and 1 <= key.2 <= reported.revision
}

pub fn stays(was: Report?, now: Report?) -> Bool { was is none or now == was }
