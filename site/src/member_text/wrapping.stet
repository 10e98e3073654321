// A browser's time to lay out text that has no spaces grows with the square of its length, or
// faster. So such text is cut into stretches, and a line may wrap between any two.
import unicode

// In quarters of a character, since a Thai letter counts as one. Thai has few spaces.
const longest_stretch = 4 * 500

// What Unicode calls one letter can be any length, and a line can't wrap inside it. No real one has
// more accents than this, or more parts that take up room, as a joined emoji's do.
const most_accents = 30
const most_joined_parts = 10

pub fn stretches(text: Str) -> List<Text> {
  var found = List<Text>(), stretch = "", length = 0
  for letter in unicode.graphemes(text) {
    var position = 0, parts = 0
    for char in letter.chars {
      width = unicode.char_width(char)

      // A line can wrap at any wide letter, as in Chinese, or at an emoji.
      if (position == 0 and width == 2) or char is ' ' | '\t' | '\n' { length = 0 }
      if length >= longest_stretch and (position == 0 or position > most_accents) {
        found.push(replace(edit stretch, ""))
        length = 0
      }

      if width > 0 {
        if parts > 0 and parts % most_joined_parts == 0 { stretch.push_char('\u{200b}') }
        parts += 1
      }

      stretch.push_char(char)
      length += if position == 0 and char is '\u{e00}'..='\u{e7f}' { 1 } else { 4 }
      position += 1
    }
  }

  found + [stretch]
}

pub fn needs_cutting(text: Str) -> Bool { stretches(text) != [Text(text)] }
