// Why a post was hidden. Every member is told.
pub table Reason   | label: Str {
  spam             | "Spam"
  abuse            | "Abuse"
  off_topic        | "Off topic"
  personal_details | "Personal details"
  against_rules    | "Against the rules"
}
