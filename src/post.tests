const monday = Moment.from_seconds(1_800_000_000)

test "a regular's post needs one moderator" {
  post = Post("ann", each(:regular, :moderator), monday)
  expect post.is_unchecked()
  expect post.checked("mo", 1).is_cleared()
}

test "a newcomer's post needs two different moderators" {
  once = Post("ann", :newcomer, monday).checked("mo", 1)
  expect once.is_unchecked()
  expect once.coverage_of_check("mo", 1) is :already_done
  expect once.checked("mo", 1).is_unchecked()
  expect once.checked("pat", 1).is_cleared()
}

test "a moderator's check doesn't count on their own post" {
  post = Post("mo", :moderator, monday)
  expect post.coverage_of_check("mo", 1) is :own_post
  expect post.checked("mo", 1).is_unchecked()
}

test "an edit starts the checks again, and a check of the old wording doesn't count" {
  post = Post("ann", :newcomer, monday).checked("mo", 1).edited(:newcomer, monday + 1h)
  expect post.coverage_of_check("pat", 1) is :edited
  expect post.checked("pat", 1).checked_by.is_empty()
  expect post.checked("pat", 2).is_unchecked()
}

test "an edited post keeps its place in the queue, unless it had been cleared" {
  post = Post("ann", :regular, monday)
  expect post.edited(:regular, monday + 1h).waiting_since == monday

  back = post.checked("mo", 1).edited(:regular, monday + 1h).edited(:regular, monday + 2h)
  expect back.waiting_since == monday + 1h
  expect back.cleared_revisions == [1] and back.earns_trust()
}

test "two checks are handed on from edit to edit, until the post is cleared" {
  waiting = Post("ann", :newcomer, monday).edited(:regular, monday).edited(:moderator, monday)
  expect waiting.checks_needed() == 2

  cleared = waiting.checked("mo", 3).checked("pat", 3)
  expect cleared.edited(:regular, monday).checks_needed() == 1
  expect Post("reg", :regular, monday).edited(:newcomer, monday).checks_needed() == 2
}

test "an undo doesn't change what a wording needs, but the next edit goes by it" {
  cleared = Post("ann", :newcomer, monday).checked("mo", 1).checked("pat", 1)
  expect cleared.edited(:regular, monday).without_check("pat", 1).checks_needed() == 1
  expect cleared.without_check("pat", 1).edited(:regular, monday).checks_needed() == 2
}
