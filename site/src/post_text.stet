// The little formatting that a post has: lines that begin with > are quotes, and web addresses are
// links. A link's text is its address, so a post can't carry anything that a moderator doesn't see.

pub data Block { is_quote: Bool, text: Text }

pub fn blocks(body: Str) -> List<Block> {
  var found = List<Block>()
  for line in body.lines() {
    is_quote = line.starts_with(">")
    text = line.strip_prefix("> ") else line.strip_prefix(">") else line
    if found.last()?.is_quote == is_quote {
      found[found.size - 1].text.add("\n{text}")
    } else {
      found.push(Block { is_quote, text })
    }
  }

  found.filter(it => not it.text.is_blank()).map(it => Block { ..it, text: it.text.trim() })
}

pub data Piece { is_link: Bool, text: Text }

const blank = ascii_set(" \t\r\n")
const closing_punctuation = ascii_set(".,;:!?'\"")

// After one of these, an address may be drawn out of order, and so read as another.
pub fn sets_direction(char: Char) -> Bool {
  char is '\u{202a}'..='\u{202e}' | '\u{2066}'..='\u{2069}'
}

pub fn pieces(text: Str) -> List<Piece> {
  for char in text.chars {
    if sets_direction(char) { return [Piece { is_link: false, text }] }
  }

  var found = List<Piece>(), plain_from = 0, at = 0
  while at < text.size {
    size = link_size(text.bytes[at..])
    if size > 0 {
      found.push(Piece { is_link: false, text: text[plain_from..at] })
      found.push(Piece { is_link: true, text: text[at..at + size] })
      plain_from = at + size
    }

    at += max(size, 1)
  }

  found.push(Piece { is_link: false, text: text[plain_from..] })
  found
}

// The size of the address that `text` begins with, or 0. The sentence keeps its punctuation.
fn link_size(text: [u8]) -> Int {
  if not text.starts_with("https://") and not text.starts_with("http://") { return 0 }
  var size = text.find_in(blank) else text.size
  has_own_bracket = text[..size].contains("(")
  while closing_punctuation.has(text[size - 1]) or (text[size - 1] == ')' and not has_own_bracket) {
    size -= 1
  }

  size
}

// What Quote adds to a reply. It leaves out what the post itself had quoted.
pub fn quotation(author: Str, body: Str) -> Text {
  var quoted = "> {author} wrote:\n"
  for block in blocks(body).filter(it => not it.is_quote) {
    for line in block.text.lines() { quoted.add("> {line}\n") }
  }

  quoted + "\n"
}
