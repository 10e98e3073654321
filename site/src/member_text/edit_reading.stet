// Whether an edit that's marked still reads as it does in the thread. This counts on style.css,
// which gives marked lines the thread's direction, and sets struck-out words apart from the rest.
import unicode
import extra/prose_diff { Row }
import ./direction { is_right_to_left, sets_direction }

pub fn reads_the_same(row: Row) -> Bool {
  var kept = "", struck_at = List<Int>()
  for piece in row.pieces {
    if piece.change is :added and has_invisible(piece.text) { return false }
    if piece.change is :removed | :break_removed {
      struck_at.push(kept.size)
    } else {
      kept.add(piece.text)
    }
  }

  if sets_direction(kept) { return false }
  if not kept.chars.list().any(is_right_to_left) { return true }

  // A tab parts the right-to-left words on either side of it, even when it's struck out.
  not row.pieces.any(piece => piece.change is :removed and piece.text.has('\t'))
    and not struck_at.any(at => may_split_number(kept, at))
}

// diff_view spells out an invisible character that has been added, as in <U+200B>.
fn has_invisible(text: Str) -> Bool {
  var previous: Char = ' '
  for char in text.chars {
    if is_invisible(char) and not modifies(char, previous) { return true }
    previous = char
  }

  false
}

fn is_invisible(char: Char) -> Bool {
  match unicode.category(char) {
    :control => char != '\t'
    :line_separator | :paragraph_separator => true
    :format if char > '\u{8ff}' => true  // Arabic has some that are drawn.
    else => unicode.is_default_ignorable(char)
  }
}

// It leaves alone the joiners and selectors that emoji and some scripts are written with.
fn modifies(char: Char, previous: Char) -> Bool {
  match previous {
    '\u{fe0f}' => char == '\u{200d}'
    '0'..='9' | '#' | '*' => char == '\u{fe0f}'
    _ if previous <= '\u{a0}' or is_invisible(previous) => false
    else => char is '\u{200c}' | '\u{200d}' | '\u{fe0e}' | '\u{fe0f}'
  }
}

// Among right-to-left words, the halves of a number such as 1:30 swap if anything comes between.
fn may_split_number(text: Str, at: Int) -> Bool {
  (_, before) = unicode.split_suffix_where(text[..at], may_be_in_number)
  (after, _) = unicode.split_prefix_where(text[at..], may_be_in_number)
  not before.is_empty() and not after.is_empty()
}

fn may_be_in_number(char: Char) -> Bool { char != ' ' and not unicode.is_letter(char) }
