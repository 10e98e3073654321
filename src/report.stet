// Someone's word to the moderators that a post needs looking at.
import ../share/reasons { Reason }

// The thread, the post's number, the revision that's reported and the reporter's id. So nobody can
// report a wording twice.
pub type ReportKey = (Int, Int, Int, Text)

pub type Note = Text where it.char_count() <= 500, "Write a note of up to 500 characters."

// `dismissed_by` is a press's number in the log, or none while the report is open.
pub data Report { at: Moment, reason: Reason, note: Note? = none, dismissed_by: Int? = none }

// How one person's reports have turned out. Those that are still waiting only count as sent.
pub data ReportFigures { sent: Int = 0, dismissed: Int = 0, upheld: Int = 0 }
