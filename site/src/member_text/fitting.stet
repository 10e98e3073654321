// What a text gives up if it would swamp the page: its line breaks, or its quotes and links.
import ./direction { sets_direction }
import ./links { Piece, pieces }
import ./quotes { blocks }

// With more lines than this, a text would take too long to page through.
pub const most_lines = 200

// Each piece is an element, and a run of posts with thousands would freeze the page.
const most_pieces = 200

// A text with no quotes or links.
pub data Plain { is_run_together: Bool, text: Text }

pub fn plain(text: Str) -> Plain {
  is_run_together = text.lines().size > most_lines
  Plain { is_run_together, text: if is_run_together { run_together(text) } else { text } }
}

// CSS could do this, but it leaves no space after a U+200B, which would make long unbroken text.
fn run_together(text: Str) -> Text { text.words().list().join(" ") }

pub data Passage { is_quote: Bool, pieces: List<Piece> }
pub data Formatted { is_run_together: Bool, passages: List<Passage> }

// A post with its quotes and links, or else as one plain passage.
pub fn formatted(body: Str) -> Formatted {
  whole = plain(body)

  // A direction would stop at a quote here, and run on in a reported wording, which is plain.
  if whole.is_run_together and sets_direction(body) { return whole.as_one_passage() }

  passages = blocks(body).map(block => Passage {
    is_quote: block.is_quote,
    pieces: if whole.is_run_together {
      pieces(run_together(block.text))
    } else {
      pieces(block.text)
    },
  })

  if passages.sum(passage => passage.pieces.size) > most_pieces { return whole.as_one_passage() }
  Formatted { is_run_together: whole.is_run_together, passages }
}

fn Plain.as_one_passage(self) -> Formatted {
  passage = Passage { is_quote: false, pieces: [Piece { is_link: false, text: @text }] }
  Formatted { is_run_together: @is_run_together, passages: [passage] }
}
