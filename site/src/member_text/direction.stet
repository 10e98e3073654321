// The characters that can change the order in which a line's letters are drawn.

// Whether it has one of the controls after which letters may be drawn out of order.
pub fn sets_direction(text: Str) -> Bool {
  for char in text.chars {
    if char is '\u{202a}'..='\u{202e}' | '\u{2066}'..='\u{2069}' { return true }
  }

  false
}

// These are Unicode's blocks for such scripts, and its right-to-left mark.
pub fn is_right_to_left(char: Char) -> Bool {
  char is '\u{590}'..='\u{8ff}' | '\u{200f}' | '\u{fb1d}'..='\u{fdff}' | '\u{fe70}'..='\u{feff}'
    | '\u{10800}'..='\u{10fff}' | '\u{1e800}'..='\u{1efff}'
}
