// Which web addresses are links. A link's text is its address, so a post can't carry anything that
// a moderator doesn't see.
import ./direction { sets_direction }

pub data Piece { is_link: Bool, text: Text }

const blank = ascii_set(" \t\r\n")
const closing_punctuation = ascii_set(".,;:!?'\"")

pub fn pieces(text: Str) -> List<Piece> {
  // An address that's drawn out of order could read as another.
  if sets_direction(text) { return [Piece { is_link: false, text }] }

  var found = List<Piece>(), plain_from = 0, at = 0
  while at < text.size {
    size = address_size(text.bytes[at..])
    if size > 0 and has_plain_site(text.bytes[at..at + size]) {
      found.push(Piece { is_link: false, text: text[plain_from..at] })
      found.push(Piece { is_link: true, text: text[at..at + size] })
      plain_from = at + size
    }

    at += max(size, 1)
  }

  found.push(Piece { is_link: false, text: text[plain_from..] })
  found
}

// The size of the address that `text` begins with, or 0. The sentence keeps its punctuation.
fn address_size(text: [u8]) -> Int {
  if not text.starts_with("https://") and not text.starts_with("http://") { return 0 }
  var size = text.find_in(blank) else text.size
  has_own_bracket = text[..size].contains("(")
  while closing_punctuation.has(text[size - 1]) or (text[size - 1] == ')' and not has_own_bracket) {
    size -= 1
  }

  size
}

const site_end = ascii_set("/?#")
const site_letters = ascii_set_where(c => c is 'a'..='z' | 'A'..='Z' | '0'..='9' | '-' | '.')

// A site's name with any other character in it may look like another's.
fn has_plain_site(address: [u8]) -> Bool {
  (_, some(rest)) = address.cut_bytes("://") else return false
  (name, port) = rest[..rest.find_in(site_end) else rest.size].cut(':')
  if port is some(digits) and (digits.is_empty() or not digits.all(c => c.is_digit())) {
    return false
  }

  not name.is_empty() and name.all(c => site_letters.has(c))
}
