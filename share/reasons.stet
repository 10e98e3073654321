// Why a post is reported or hidden. Every member is told why one was hidden.
pub table Reason   | label: Str {
  spam             | "Spam"
  abuse            | "Abuse"
  off_topic        | "Off topic"
  personal_details | "Personal details"
  against_rules    | "Against the rules"
}
