// The little formatting that a post has: lines that begin with > are quotes, and web addresses are
// links. A link's text is its address, so a post can't carry anything that a moderator doesn't see.

pub data Block { is_quote: Bool, text: Text }

pub fn blocks(body: Str) -> List<Block> {
  var found = List<Block>()
  for line in body.lines() {
    is_quote = line.starts_with(">")
    text = line.strip_prefix("> ") else line.strip_prefix(">") else line
    if found.last()?.is_quote == is_quote {
      found[found.size - 1].text.add("\n{text}")
    } else {
      found.push(Block { is_quote, text })
    }
  }

  found.filter(it => not it.text.is_blank()).map(it => Block { ..it, text: it.text.trim() })
}

// With more lines than this, a text would take too long to page through.
pub const most_lines = 200

pub fn has_too_many_lines(text: Str) -> Bool { text.lines().size > most_lines }

// CSS could do this, but it leaves no space after a U+200B, which would make long unbroken text.
fn run_together(text: Str) -> Text { text.words().list().join(" ") }

pub fn plain_to_draw(text: Str) -> Text {
  if has_too_many_lines(text) { run_together(text) } else { text }
}

pub fn blocks_to_draw(body: Str) -> List<Block> {
  if not has_too_many_lines(body) { return blocks(body) }

  // A direction would stop at a quote here, and run on in a reported wording, which is plain.
  if sets_direction(body) { return [Block { is_quote: false, text: run_together(body) }] }
  blocks(body).map(block => Block { ..block, text: run_together(block.text) })
}

pub data Piece { is_link: Bool, text: Text }

const blank = ascii_set(" \t\r\n")
const closing_punctuation = ascii_set(".,;:!?'\"")

// Whether it has one of the controls after which letters may be drawn out of order.
pub fn sets_direction(text: Str) -> Bool {
  for char in text.chars {
    if char is '\u{202a}'..='\u{202e}' | '\u{2066}'..='\u{2069}' { return true }
  }

  false
}

pub fn pieces(text: Str) -> List<Piece> {
  // An address that's drawn out of order could read as another.
  if sets_direction(text) { return [Piece { is_link: false, text }] }

  var found = List<Piece>(), plain_from = 0, at = 0
  while at < text.size {
    size = address_size(text.bytes[at..])
    if size > 0 and has_plain_site(text.bytes[at..at + size]) {
      found.push(Piece { is_link: false, text: text[plain_from..at] })
      found.push(Piece { is_link: true, text: text[at..at + size] })
      plain_from = at + size
    }

    at += max(size, 1)
  }

  found.push(Piece { is_link: false, text: text[plain_from..] })
  found
}

// The size of the address that `text` begins with, or 0. The sentence keeps its punctuation.
fn address_size(text: [u8]) -> Int {
  if not text.starts_with("https://") and not text.starts_with("http://") { return 0 }
  var size = text.find_in(blank) else text.size
  has_own_bracket = text[..size].contains("(")
  while closing_punctuation.has(text[size - 1]) or (text[size - 1] == ')' and not has_own_bracket) {
    size -= 1
  }

  size
}

const site_end = ascii_set("/?#")
const site_letters = ascii_set_where(c => c is 'a'..='z' | 'A'..='Z' | '0'..='9' | '-' | '.')

// A site's name with any other character in it may look like another's.
fn has_plain_site(address: [u8]) -> Bool {
  (_, some(rest)) = address.cut_bytes("://") else return false
  (name, port) = rest[..rest.find_in(site_end) else rest.size].cut(':')
  if port is some(digits) and (digits.is_empty() or not digits.all(c => c.is_digit())) {
    return false
  }

  not name.is_empty() and name.all(c => site_letters.has(c))
}

// What Quote adds to a reply. It leaves out what the post itself had quoted.
pub fn quotation(author: Str, body: Str) -> Text {
  var quoted = "> {author} wrote:\n"
  for block in blocks(body).filter(it => not it.is_quote) {
    for line in block.text.lines() { quoted.add("> {line}\n") }
  }

  quoted + "\n"
}
