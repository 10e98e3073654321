// Whether an edit is small enough to mark. Marking takes longer the more words have changed, and so
// does the diff library's count of them, so this has a count that stops at its limit.
import unicode

const most_changed_words = 250

pub fn is_small(before: Str, after: Str) -> Bool {
  differ_by_at_most(most_changed_words, words(before), words(after))
}

// Each word keeps one space that follows it. Any other character counts as a word, since it's
// marked by itself.
fn words(text: Str) -> List<Text> {
  var found = List<Text>(), previous: Char = ' '
  for char in text.chars {
    continues = if char == ' ' { previous != ' ' } else { spells(previous) and spells(char) }
    if not continues { found.push("") }
    found[found.size - 1].push_char(char)
    previous = char
  }

  found
}

// Unicode's scripts that have no spaces begin with Thai.
fn spells(char: Char) -> Bool {
  char < '\u{e00}' and (unicode.is_letter(char) or char.is_digit())
}

// Whether adding and removing up to `limit` words in all can turn one list into the other. This is
// Myers's search, in which a diagonal is how many more words have been removed than added.
fn differ_by_at_most(limit: Int, before: [Text], after: [Text]) -> Bool {
  var furthest = List.filled(2 * limit + 3, 0)  // how far each diagonal has got through `before`
  for changes in 0..=limit {
    for diagonal in -changes..changes + 1 by 2 {
      slot = diagonal + limit + 1
      by_removing = if diagonal > -changes { furthest[slot - 1] + 1 } else { 0 }
      var at = max(by_removing, furthest[slot + 1])
      while at < before.size and at - diagonal < after.size and before[at] == after[at - diagonal] {
        at += 1
      }

      if at >= before.size and at - diagonal >= after.size { return true }
      furthest[slot] = at
    }
  }

  false
}
