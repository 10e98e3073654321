// Who may see and do what. Queries and mutations ask these functions, and don't decide that
// themselves. The one exception is which posts a press covers, which is post.stet's `Coverage`.
import calls
import server/backend { Staff, Tx, User }
import server/private_rows
import ./account_change { AccountChange }
import ./allowance { Allowance }
import ./decision { Decision, SeenPost }
import ./figure_specs { are_figures_of }
import ./post { Hiding, Post, PostKey }
import ./post_rules { is_on_patrol, wait_began }
import ./report { Report, ReportFigures, ReportKey }
import ./roles { Role }
import ./standing { Standing }
import ./state { State }
import ./wording { Version }

// ## Reading

// Every member may know that a post exists, even if they may not read it.
pub fn find_post(db: State, key: PostKey) -> Post {
  db.posts.get(key) else fail calls.not_found("There's no such post.")
}

pub fn may_read_history(user: User, post: Post) -> Bool {
  roles.is_moderator(user.role) or post.author_id == user.id
}

pub fn post_with_history(db: State, user: User, key: PostKey) -> Post {
  post = find_post(db, key)
  if may_read_history(user, post) { return post }
  fail calls.forbidden("Only its author and the moderators can read a post's history.")
}

// This is the only way to a post's words. It gives none if the user may not read them.
pub fn version(db: State, user: User, key: PostKey, revision: Int) -> Version? {
  claim (result is not none)
    == (db.wordings.row((key.0, key.1, revision)) is not none
      and db.posts.row(key) is some(saved)
      and (user.role >= Role.moderator.rank()
        or saved.author_id == user.id
        or (saved.hiding is none and saved.revision == revision)))
  claim if result is some(found) and db.wordings.row((key.0, key.1, revision)) is some(row) {
    row.read(private_rows.read_as(row.owner)) == found
  }

  post = try db.posts.get(key)
  is_public = post.hiding is none and revision == post.revision
  if not is_public and not may_read_history(user, post) { return none }
  stored = try db.wordings.get((key.0, key.1, revision))
  copy try stored.read(private_rows.read_as(stored.owner))
}

pub fn current_version(db: State, user: User, key: PostKey) -> Version? {
  version(db, user, key, try db.posts.get(key)?.revision)
}

// A thread's title is hidden along with its opening post.
pub fn title(db: State, user: User, thread_id: Int) -> Text? {
  opening = try current_version(db, user, (thread_id, 1))
  try opening.wording.title
}

// ## Writing

pub fn check_allowance(rank: Int, allowance: Allowance, used_today: Int) {
  if used_today < allowance.a_day or roles.is_moderator(rank) { return }
  fail calls.forbidden(match allowance {
    :wordings => "You can post or edit {allowance.a_day} times a day. Try again tomorrow."
    :reports => "You can send {allowance.a_day} reports a day. Try again tomorrow."
  })
}

pub fn edit_refusal(user_id: Str, post: Post) -> Str? {
  if post.author_id != user_id { return "You can only edit your own posts." }
  if post.hiding is not none {
    return "A moderator has hidden this post, so it can't be edited."
  }

  none
}

pub fn post_to_edit(db: State, user_id: Str, key: PostKey) -> Post {
  post = find_post(db, key)
  if edit_refusal(user_id, post) is some(reason) { fail calls.forbidden(reason) }
  post
}

pub fn opening_post(db: State, thread_id: Int) -> Post {
  db.posts.get((thread_id, 1)) else fail calls.not_found("There's no such thread.")
}

pub fn reply_refusal(db: State, thread_id: Int) -> Text? {
  if opening_post(db, thread_id).hiding is none { return none }
  "A moderator has hidden this thread, so it takes no more replies."
}

// ## Reporting

pub fn report_refusal(user_id: Str, post: Post) -> Str? {
  if post.author_id == user_id { return "You can't report your own post." }
  if post.hiding is not none { return "A moderator has hidden this post already." }
  none
}

pub fn check_reportable(db: State, user_id: Str, thread_id: Int, seen: SeenPost) {
  post = find_post(db, (thread_id, seen.number))
  if report_refusal(user_id, post) is some(reason) { fail calls.forbidden(reason) }
  if not (1 <= seen.revision <= post.revision) { fail calls.not_found("There's no such wording.") }
}

// This is all that a member may know of any report.
pub fn has_reported(db: State, user: User, key: PostKey, revision: Int) -> Bool {
  db.reports.has((key.0, key.1, revision, user.id))
}

// ## Patrolling

pub fn check_moderator(rank: Int) {
  if not roles.is_moderator(rank) { fail calls.forbidden("Only moderators can patrol.") }
}

// Every post on the patrol, beginning with the one that has waited longest.
pub fn posts_on_patrol(db: State, user: User) -> List<(PostKey, Post)> {
  claim succeeds == (user.role >= Role.moderator.rank())
  claim if succeeds {
    every row in result { db.posts.row(row.0) == row.1 and is_on_patrol(row.1) }
  }

  claim if succeeds {
    every key: PostKey {
      if db.posts.row(key) is some(post) and is_on_patrol(post) {
        any row in result { row.0 == key }
      }
    }
  }

  claim if succeeds {
    every i, later in result {
      every j in 0..i { wait_began(result[j].1) <= wait_began(later.1) }
    }
  }

  check_moderator(user.role)
  db.posts.all_by(it => it.on_patrol).to_list()
}

// A thread's posts that are on the patrol, in the thread's order.
pub fn posts_on_patrol_in(db: State, user: User, thread_id: Int) -> List<(PostKey, Post)> {
  claim succeeds == (user.role >= Role.moderator.rank())
  claim if succeeds {
    every row in result {
      row.0.0 == thread_id and db.posts.row(row.0) == row.1 and is_on_patrol(row.1)
    }
  }

  claim if succeeds {
    every key: PostKey {
      if key.0 == thread_id and db.posts.row(key) is some(post) and is_on_patrol(post) {
        any row in result { row.0 == key }
      }
    }
  }

  claim if succeeds {
    every i, later in result {
      every j in 0..i { result[j].0.1 < later.0.1 }
    }
  }

  check_moderator(user.role)
  db.posts.all_with_key(it => it.on_patrol_in, thread_id).to_list()
}

pub fn own_post_refusal() -> calls.CallError {
  calls.forbidden("Your own post is for another moderator to judge.")
}

pub fn check_not_own(user_id: Str, post: Post) {
  if post.author_id == user_id { fail own_post_refusal() }
}

pub fn may_judge(user: User, post: Post) -> Bool {
  roles.is_moderator(user.role) and post.author_id != user.id
}

const most_reports_drawn = 10

// This is the only way to who reported a given post, and why. It gives the oldest that are open.
pub fn open_reports(db: State, user: User, key: PostKey) -> List<(ReportKey, Report)> {
  claim result.size <= 10
  claim every row in result {
    user.role >= Role.moderator.rank()
      and db.posts.row(key) is some(reported)
      and reported.author_id != user.id
      and (row.0.0, row.0.1) == key
      and db.reports.row(row.0) == row.1
      and row.1.dismissed_by is none
  }

  // A moderator who may judge the post only misses a report that has ten before it.
  claim if db.posts.row(key) is some(reported)
      and user.role >= Role.moderator.rank()
      and reported.author_id != user.id {
    every other: ReportKey {
      if (other.0, other.1) == key
          and db.open_since(other) is some(at)
          and not result.any(row => row.0 == other) {
        result.size == 10 and every row in result { row.1.at <= at }
      }
    }
  }

  post = db.posts.get(key) else return []
  if not may_judge(user, post) { return [] }
  db.reports.all_by(it => it.open).under(key).limit(most_reports_drawn).to_list()
}

// By reporter. This leaves out the reports of the user's own posts, or a moderator could tell who
// had reported them by whose figures went up.
pub fn report_figures(db: State, user: User) -> Map<Text, ReportFigures> {
  spec all_keys = db.reports.entries().map(row => row.0)
  claim succeeds == (user.role >= Role.moderator.rank())
  claim if succeeds {
    every id: Text { are_figures_of(db, all_keys, id, user.id, result.get(id)) }
  }

  // No report counts twice, and nobody is listed with nothing to count.
  claim if succeeds {
    every _, it in result { it.sent > 0 and it.dismissed + it.upheld <= it.sent }
  }

  check_moderator(user.role)
  var by_reporter = Map<Text, ReportFigures>()
  keys = db.reports.all().keys()
  for done, key in keys {
    invariant every id: Text {
      are_figures_of(db, keys[..done], id, user.id, by_reporter.get(id))
    }

    invariant every _, it in by_reporter { it.sent > 0 and it.dismissed + it.upheld <= it.sent }

    post = db.posts.get((key.0, key.1)) else panic("a report's post exists")
    if not may_judge(user, post) { continue }

    edit figures = by_reporter.get_or_insert(key.3, ReportFigures {})
    figures.sent += 1
    if db.reports.read(key, report => report.dismissed_by is not none) == true {
      figures.dismissed += 1
    } else if post.hiding is not none {
      figures.upheld += 1
    }
  }

  by_reporter
}

// Members aren't told what has been checked, or a spammer would know when nobody is looking.
pub fn is_shown_as_unchecked(user: User, post: Post) -> Bool {
  roles.is_moderator(user.role) and post.is_unchecked()
}

// Nor who is a newcomer or a regular, which would show when someone's fifth post was cleared.
pub fn shown_standing(user: User, post: Post) -> Standing? {
  if roles.is_moderator(user.role) or post.standing is :moderator { post.standing } else { none }
}

// A Hiding has its press's number in the log, from which a member could count the team's checks.
pub fn hiding_to_restore(user: User, post: Post) -> Hiding? {
  if may_judge(user, post) { post.hiding } else { none }
}

pub fn undo_refusal(user_id: Str, decision: Decision) -> Str? {
  if decision.moderator_id != user_id { return "You can only undo what you did yourself." }
  if decision.is_undone { return "That has been undone already." }
  if decision.verdict is :restored { return "To undo that, hide the post again." }
  none
}

pub fn decision_to_undo(db: State, tx: Tx, id: Int) -> Decision {
  check_moderator(tx.role)
  decision = db.decisions.get(id) else fail calls.not_found("There's nothing to undo.")
  if undo_refusal(tx.user_id, decision) is some(reason) { fail calls.forbidden(reason) }
  decision
}

pub fn latest_decisions(db: State, user: User, limit: Int) -> List<(Int, Decision)> {
  check_moderator(user.role)
  db.decisions.all().reversed().limit(limit).to_list()
}

pub fn account_changes(db: State, user: User) -> List<(Int, AccountChange)> {
  check_moderator(user.role)
  db.account_changes.all().reversed().to_list()
}

// ## Other people's accounts

pub fn check_admin(rank: Int) { roles.check_at_least(rank, :admin) }

pub fn outranks(tx: Tx, member_id: Str) -> Bool {
  member = tx.members.get(member_id) else fail calls.not_found("There's no such person.")
  member_id != tx.user_id and member.role < tx.role
}

pub fn check_outranks(tx: Tx, member_id: Str) {
  if not outranks(tx, member_id) {
    fail calls.forbidden("You can only do that for someone whose role is below yours.")
  }
}

// These two say which controls People offers for a member of that rank.
pub fn may_rename(staff: Staff, member_rank: Int) -> Bool { member_rank < staff.role }

pub fn may_change_account(staff: Staff, member_id: Str, member_rank: Int) -> Bool {
  member_rank < staff.role
    or (member_rank == staff.role and staff.role >= Role.admin.rank() and member_id != staff.id)
}
