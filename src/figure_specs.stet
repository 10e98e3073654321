// What People says of someone's reports, for the claims on access.report_figures. This is written
// from NOTES.md, and calls none of the code that it judges.
import ./report { ReportFigures, ReportKey }
import ./state { State }

// Whether it's this person's report, of a post that isn't the reader's.
spec fn is_counted(db: State, key: ReportKey, reporter_id: Str, reader_id: Str) -> Bool {
  key.3 == reporter_id and db.posts.row((key.0, key.1))?.author_id != reader_id
}

spec fn is_dismissed(db: State, key: ReportKey) -> Bool {
  db.reports.row(key)?.dismissed_by is not none
}

spec fn is_upheld(db: State, key: ReportKey) -> Bool {
  not is_dismissed(db, key) and db.posts.row((key.0, key.1))?.hiding is not none
}

// Whether these are the person's figures, among the reports at `keys`.
pub spec fn are_figures_of(
  db: State,
  keys: [ReportKey],
  reporter_id: Str,
  reader_id: Str,
  figures: ReportFigures?,
) -> Bool {
  theirs = keys.filter(key => is_counted(db, key, reporter_id, reader_id))
  (figures?.sent else 0) == theirs.size
    and (figures?.dismissed else 0) == theirs.count(key => is_dismissed(db, key))
    and (figures?.upheld else 0) == theirs.count(key => is_upheld(db, key))
}
