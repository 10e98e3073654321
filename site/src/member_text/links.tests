fn links_in(text: Str) -> List<Text> { pieces(text).filter(it => it.is_link).map(it => it.text) }

test "a link ends before the sentence's punctuation" {
  expect links_in("See https://a.example/x. (Or http://b.example), é")
    == ["https://a.example/x", "http://b.example"]
  expect links_in("https://a.example/Slug_(animal)!") == ["https://a.example/Slug_(animal)"]
  expect links_in("javascript:alert(1) and https").is_empty()
}

test "finding the links loses none of the text" (parts: List<Text>) {
  text = parts.join(each("https://", " http://a.example"))
  expect pieces(text).map(it => it.text).join("") == text
}

test "an address that's drawn backward isn't a link" {
  // This reads as https://bank.example/#/elpmaxe.live//:sptth
  expect links_in("See \u{202e}https://evil.example/#/elpmaxe.knab//:sptth").is_empty()
}

test "no link is made in text that sets its own direction, wherever it does that" {
  // These are all the embeddings, overrides and isolates of Unicode's bidirectional algorithm.
  control = each("\u{202a}", "\u{202b}", "\u{202d}", "\u{202e}", "\u{2066}", "\u{2067}", "\u{2068}")
  text = "See http://a.example/b c"
  at = each(0..=text.size)
  expect links_in("{text[..at]}{control}{text[at..]}").is_empty()
  expect links_in("שלום\u{200f} {text}") == ["http://a.example/b"]
}

// A browser decodes, drops or maps the others, or takes them to end the site's name.
table NamePart  | text: Str         | is_plain: Bool {
  word          | "bank"            | true
  capitals      | "BANK"            | true
  figures       | "24"              | true
  hyphen        | "-"               | true
  full_stop     | ".x"              | true
  cyrillic      | "\u{430}"         | false
  accented      | "ü"               | false
  wide_letter   | "\u{ff41}"        | false
  wide_stop     | "\u{3002}"        | false
  false_slash   | "\u{2215}"        | false
  invisible     | "\u{200b}"        | false
  escape        | "%62"             | false
  user          | "@"               | false
  backslash     | "\\"              | false
  underscore    | "_"               | false
  colon         | ":x"              | false
  another_start | "\u{430}http://a" | false
}

type Name = List<NamePart> where 1 <= it.size <= 4

test "an address is a link, all of it, just if its site's name is plain" (name: Name) {
  (scheme, port) = (each("http", "https"), each("", ":8443"))
  rest = each("", "/", "/Gemüse", "?to=https://a.example/b", "#\u{430}@b:c")
  address = "{scheme}://{name.map(part => Text(part.text)).join("")}a{port}{rest}"
  due: List<Text> = if name.all(part => part.is_plain) { [copy address] } else { [] }
  expect links_in("See ({address}).") == due
}

test "an address with no site's name, or with a port that isn't a number, isn't a link" {
  site = each("", "/a.example", ":80", "a.example:", "a.example:+80", "a.example:80:80", "[::1]")
  expect links_in("https://{site}/page").is_empty()
}
