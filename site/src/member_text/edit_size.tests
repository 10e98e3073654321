expect words("Try 2 caf\u{e9}s,  друг\n你好")
  == ["Try ", "2 ", "caf\u{e9}s", ", ", " ", "друг", "\n", "你", "好"]

test "an edit is small until it adds or removes more than 250 words" {
  (long, count) = ("slug ".repeat(1_500), each(250, 251))
  more = "salt ".repeat(100) + long + "salt ".repeat(count - 100)
  expect is_small(long, more) == (count == 250) and is_small(more, long) == (count == 250)
}

// Fills in the usual table, a row at a time.
fn plain_distance(before: [Text], after: [Text]) -> Int {
  var row = List.filled_by(after.size + 1, j => j)
  for old_word in before {
    var next: List<Int> = [row[0] + 1]
    for j, new_word in after {
      next.push(if old_word == new_word { row[j] } else { min(row[j + 1], next[j]) + 1 })
    }

    row = next
  }

  row[after.size]
}

test "the search agrees with a plain count of the changes" (was: List<u8>, now: List<u8>) {
  (before, after) = (was.map(it => "{it % 3}"), now.map(it => "{it % 3}"))
  distance = plain_distance(before, after)
  expect differ_by_at_most(distance, before, after)
  if distance > 0 { expect not differ_by_at_most(distance - 1, before, after) }
}
