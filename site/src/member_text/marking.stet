// Whether an edit's changes are marked, or else why it's drawn whole.
import extra/prose_diff { Paragraph, Row, Span }
import ../../../src/wording { Wording }
import ./edit_reading { reads_the_same }
import ./edit_size
import ./wrapping { needs_cutting }

// Each marked line is an element, and a run of posts with thousands would freeze the page. A title
// counts as a line.
const most_marked_lines = 200

pub type Marking = marked(List<Row>) | unmarked(why: Text)

pub fn marking(before: Wording, after: Wording) -> Marking {
  (was, now) = (paragraphs(before), paragraphs(after))
  if max(was.size, now.size) > most_marked_lines {
    return :unmarked("This has too many lines for its changes to be marked.")
  }

  if needs_cutting(before.body) or needs_cutting(after.body) {
    return :unmarked("This has too much unbroken text for its changes to be marked.")
  }

  if not edit_size.is_small(before.body, after.body) {
    return :unmarked("So much of this has changed that its changes aren't marked.")
  }

  rows = prose_diff.compare(was, now)
  if not rows.all(reads_the_same) {
    return :unmarked("Marks could change how this reads, so its changes aren't marked.")
  }

  :marked(rows)
}

fn paragraphs(wording: Wording) -> List<Paragraph> {
  body = prose_diff.from_text(wording.body)
  title = wording.title else return body
  [Paragraph { kind: :heading(3), spans: [Span { text: title }] }] + body
}
