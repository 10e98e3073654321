fn links_in(text: Str) -> List<Text> { pieces(text).filter(it => it.is_link).map(it => it.text) }

test "a link ends before the sentence's punctuation" {
  expect links_in("See https://a.example/x. (Or http://b.example), é")
    == ["https://a.example/x", "http://b.example"]
  expect links_in("https://a.example/Slug_(animal)!") == ["https://a.example/Slug_(animal)"]
  expect links_in("javascript:alert(1) and https").is_empty()
}

test "finding the links loses none of the text" (parts: List<Text>) {
  text = parts.join(each("https://", " http://a.example"))
  expect pieces(text).map(it => it.text).join("") == text
}

test "a quotation is read back as one quote, without the quotes that were in it" {
  expect blocks(quotation("Bo", "> Ann wrote:\n> Help\n\nBeer.\nOr wool.") + "Thanks!") == [
    Block { is_quote: true, text: "Bo wrote:\nBeer.\nOr wool." },
    Block { is_quote: false, text: "Thanks!" },
  ]
}

test "an address that's drawn backward isn't a link" {
  // This reads as https://bank.example/#/elpmaxe.live//:sptth
  expect links_in("See \u{202e}https://evil.example/#/elpmaxe.knab//:sptth").is_empty()
}

test "no link is made in text that sets its own direction, wherever it does that" {
  // These are all the embeddings, overrides and isolates of Unicode's bidirectional algorithm.
  control = each("\u{202a}", "\u{202b}", "\u{202d}", "\u{202e}", "\u{2066}", "\u{2067}", "\u{2068}")
  text = "See http://a.example/b c"
  at = each(0..=text.size)
  expect links_in("{text[..at]}{control}{text[at..]}").is_empty()
  expect links_in("שלום\u{200f} {text}") == ["http://a.example/b"]
}
