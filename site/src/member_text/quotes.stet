// The lines of a post that begin with > are a quote.

pub data Block { is_quote: Bool, text: Text }

pub fn blocks(body: Str) -> List<Block> {
  var found = List<Block>()
  for line in body.lines() {
    is_quote = line.starts_with(">")
    text = line.strip_prefix("> ") else line.strip_prefix(">") else line
    if found.last()?.is_quote == is_quote {
      found[found.size - 1].text.add("\n{text}")
    } else {
      found.push(Block { is_quote, text })
    }
  }

  found.filter(it => not it.text.is_blank()).map(it => Block { ..it, text: it.text.trim() })
}

// What Quote adds to a reply. It leaves out what the post itself had quoted.
pub fn quotation(author: Str, body: Str) -> Text {
  var quoted = "> {author} wrote:\n"
  for block in blocks(body).filter(it => not it.is_quote) {
    for line in block.text.lines() { quoted.add("> {line}\n") }
  }

  quoted + "\n"
}
