test "text is cut after 500 characters with no space" {
  (letter, space) = (each("a", "ب"), each(" ", "\t", "\n", "\r\n"))
  expect not needs_cutting("{letter.repeat(499)}{space}{letter.repeat(499)}")
  expect stretches(letter.repeat(1_001)) == [letter.repeat(500), letter.repeat(500), Text(letter)]
}

test "ordinary text isn't cut, in any script" {
  (sentence, count) = each(
    ("مرحبًا بكم في الحديقة. ", 400),
    ("ฉันชอบสวนของคุณมากและดอกไม้ก็สวย", 30),
    ("我很喜欢你的花园，花也很漂亮。", 600),
    ("👩🏻\u{200d}❤\u{fe0f}\u{200d}💋\u{200d}👨🏼", 900),
  )
  expect not needs_cutting(sentence.repeat(count))
}

test "a cut doesn't part a letter from its accents, unless it has very many" {
  expect stretches("a".repeat(499) + "น\u{e49}\u{e33}b")
    == ["a".repeat(499) + "น\u{e49}\u{e33}", "b"]
  expect stretches("a" + "\u{301}".repeat(999)).map(it => it.char_count()) == [500, 500]
}

table Filler | text: Str {
  latin      | "a"
  arabic     | "ب"
  thai       | "ก"
  accent     | "\u{301}"
  thai_tone  | "\u{e49}"
  skin_tone  | "🏽"
  joiner     | "\u{200d}"
  soft_break | "\u{ad}"
}

type Fillers = List<(Filler, u8)> where it.size <= 8

test "any text with no spaces is cut short, and loses nothing" (fillers: Fillers) {
  text = fillers.map(((filler, count)) => filler.text.repeat(Int(count) * 10)).join("")
  found = stretches(text).map(it => it.replace("\u{200b}", ""))
  expect found.join("") == text
  expect found.all(stretch => stretch.char_count() <= 2_030)
  expect stretches(text).all(stretch => not stretch.contains("🏽".repeat(11)))
}
