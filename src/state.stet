// What the server saves, and the rules that it follows. Rows are held in memory, and each change is
// synced to a log on disk before the reply is sent.
import server/members
import server/private_rows { Private }
import server/saved_state
import server/store
import ./account_change { AccountChange, Setting }
import ./allowance { Tally, used_today }
import ./decision { Decision }
import ./post { Post, PostKey }
import ./post_rules
import ./report { Report, ReportKey }
import ./report_rules
import ./roles { Role }
import ./standing { Standing, Trust, cleared_posts_for_regular, standing_for }
import ./wording { Version }

pub type UserName = Text
  where not it.is_blank() and it.char_count() <= 100, "Enter a name of up to 100 characters."

pub data Thread { last_posted_at: Moment }

pub data ThreadIndexes { activity: store.Index<Moment> }

pub ThreadIndexes is store.Indexes<Int, Thread> {
  fn add_keys(edit self, _id: Int, thread: Thread) { @activity.add(thread.last_posted_at) }
}

pub data PostIndexes {
  on_patrol: store.Index<Moment>,  // unchecked or reported, with the longest wait first
  on_patrol_in: store.Index<Int>,  // the same, by thread
  trust_earned_by: store.Index<Text>,
}

pub PostIndexes is store.Indexes<PostKey, Post> {
  fn add_keys(edit self, key: PostKey, post: Post) {
    if post.is_on_patrol() {
      @on_patrol.add(post.queued_since())
      @on_patrol_in.add(key.0)
    }

    if post.earns_trust() { @trust_earned_by.add(post.author_id) }
  }
}

pub data ReportIndexes { open: store.Index<(Int, Int, Moment)> }  // by post, oldest first

pub ReportIndexes is store.Indexes<ReportKey, Report> {
  fn add_keys(edit self, key: ReportKey, report: Report) {
    if report.dismissed_by is none { @open.add((key.0, key.1, report.at)) }
  }
}

pub data Backlog { waiting: Int = 0, oldest_since: Moment? = none }
pub data Visit { thread_id: Int, until: Moment }

pub type State {
  // By user id. Show these to others, and not email addresses.
  pub names: store.Table<Text, UserName> = store.Table(),
  pub trust: store.Table<Text, Trust> = store.Table(),  // by user id
  pub threads: store.Table<Int, Thread, store.InMemory, ThreadIndexes> = store.Table(),
  pub posts: store.Table<PostKey, Post, store.InMemory, PostIndexes> = store.Table(),
  pub reports: store.Table<ReportKey, Report, store.InMemory, ReportIndexes> = store.Table(),
  pub decisions: store.Table<Int, Decision> = store.Table(),
  pub account_changes: store.Table<Int, AccountChange> = store.Table(),
  pub visits: store.Table<Text, Visit> = store.Table(),  // by moderator

  // By thread, post number and revision. Each is owned by its author, and read through access.stet.
  pub wordings: store.Table<(Int, Int, Int), Private<Version>> = store.Table(),

  // The backlog as each hour left it, by the hour's start. An hour in which it didn't change has
  // none.
  pub backlogs: store.Table<Moment, Backlog> = store.Table(),

  // By user id and allowance. These only have to slow a flood, so a restart may forget them.
  pub tallies: store.Table<(Text, Int), Tally, store.Unsaved> = store.Table(),
}

pub State is store.Tables

pub fn State.cleared_count(self, user_id: Str) -> Int {
  // The rules and the mutations both ask this, so only these claims would notice a mistake in it.
  spec counted = @posts.rows_with(it => it.trust_earned_by, user_id)
  claim result == min(counted.size(), 1 << 50)  // The store counts no higher.
  claim every key: PostKey {
    counted.has(key) == is_cleared_post_of(@posts.row(key), user_id)
  }

  @posts.count_by(it => it.trust_earned_by, user_id)
}

spec fn is_cleared_post_of(row: Post?, user_id: Str) -> Bool {
  post = row else return false
  post.author_id == user_id
    and post.hiding is none
    and (post_rules.has_all_checks(post) or post.cleared_revisions.size > 0)
}

pub fn State.trust_in(self, user_id: Str) -> Trust { @trust.get(user_id) else :automatic }

pub fn State.standing_of(self, user_id: Str, rank: Int) -> Standing {
  standing_for(
    roles.is_moderator(rank),
    @trust_in(user_id),
    has_enough_cleared: @cleared_count(user_id) >= cleared_posts_for_regular,
  )
}

// The time of a post's oldest open report.
pub fn State.reported_since(self, key: PostKey) -> Moment? {
  // The invariants and the mutations both ask this, so only this claim would notice a mistake in
  // it.
  claim @is_oldest_report(key, result)

  @reports.all_by(it => it.open).under(key).limit(1).values().first()?.at
}

pub spec fn State.open_since(self, key: ReportKey) -> Moment? {
  report = try @reports.row(key)
  if report.dismissed_by is none { report.at } else { none }
}

// Whether `since` is the time of the post's oldest open report, or none if it has none.
pub spec fn State.is_oldest_report(self, post_key: PostKey, since: Moment?) -> Bool {
  none_is_older = every key: ReportKey {
    if key.0 == post_key.0 and key.1 == post_key.1 and @open_since(key) is some(at) {
      since is some(oldest) and oldest <= at
    }
  }

  none_is_older
    and (since is none or any key: ReportKey {
      key.0 == post_key.0 and key.1 == post_key.1 and @open_since(key) == since
    })
}

// Every change keeps this true, and `invariants` tests it of the rows that a release starts with.
// So a post that's in view is on the patrol while it has an open report.
pub spec fn State.is_valid(self) -> Bool {
  every key: PostKey { @is_oldest_report(key, @posts.row(key)?.reported_since) }
}

pub proof fn new_state_is_valid() { claim State {}.is_valid() }

// This keeps the post's place on the patrol in step with its reports.
pub fn State.save_report(edit self, key: ReportKey, report: Report) {
  claim if (old self).is_valid() { @is_valid() }

  @reports.put(key, report)
  post_key = (key.0, key.1)
  post = @posts.get(post_key) else panic("a report's post exists")
  @posts.put(post_key, Post { ..post, reported_since: @reported_since(post_key) })
}

pub fn State.backlog(self) -> Backlog {
  oldest = @posts.all_by(it => it.on_patrol).limit(1).values()
  Backlog {
    waiting: @posts.all_by(it => it.on_patrol).count(),
    oldest_since: oldest.first()?.queued_since(),
  }
}

pub fn State.backlog_after(self, hour: Moment) -> Backlog {
  latest = @backlogs.all().through(hour).reversed().limit(1).values()
  latest.first() else Backlog {}
}

pub const database = saved_state.Database<State>.new()

// Users sign in with an email address that they've shown is theirs. Their session is in a cookie.
pub const store_options: saved_state.Options = saved_state.Options {
  members: members.Options {
    token_transport: :cookie,
    names: :confirmed_emails,
    top_role: Role.admin.rank(),  // so that an admin who leaves can be removed by another
  },
}

pub State is saved_state.Stored {
  keeps_members = true
  keeps_jobs = true
  staff_role = Role.moderator.rank()  // The lowest rank for an export that takes `Staff`.

  // The chart's history is kept here, so that no mutation can forget to.
  fn add_to_change(_before: State, edit after: State, edit tx: saved_state.Tx) {
    (hour, backlog) = (tx.now.round_down(1h), after.backlog())
    if backlog != after.backlog_after(hour) { after.backlogs.put(hour, backlog) }
  }

  // This runs after every change, whichever mutation, job or sign-up made it. If a rule is broken,
  // nothing is saved.
  fn rules(before: State, after: State, edit tx: saved_state.Tx) {
    State {
      names,
      trust,
      threads: _,
      posts,
      reports,
      decisions,
      account_changes,
      visits: _,
      wordings,
      backlogs,
      tallies,
    } = after

    (user_id, is_moderator) = (copy tx.user_id, roles.is_moderator(tx.role))

    only_own_name = names.all_changes(before.names, (member_id, _, _) => member_id == user_id)
    tx.guard_rule("only moderators can set someone else's name", only_own_name or is_moderator)

    names_stay = names.all_changes(
      before.names,
      (member_id, _, now) => now is not none or tx.members.get(member_id) is none,
    )
    tx.guard_rule("a name stays as long as its account", names_stay)

    fair_names = names.all_changes(
      before.names,
      (member_id, was, now) => was is none or now is none or outranks(tx, member_id),
    )
    kept_fair_names =
      tx.keeps_rule("a name is only changed by someone of a higher rank", fair_names)
    proved require kept_fair_names

    logged_names = names.all_changes(before.names, (member_id, was, now) => {
      (some(_), some(name)) = (was, now) else return true
      is_logged(before, after, member_id, :name(name))
    })

    kept_logged_names = tx.keeps_rule("a change of name is logged", logged_names)
    proved require kept_logged_names

    fair_trust = trust.all_changes(before.trust, (_, _, _) => is_moderator)
    kept_fair_trust = tx.keeps_rule("only a moderator says who is a regular", fair_trust)
    proved require kept_fair_trust

    from_above =
      trust.all_changes(before.trust, (member_id, _, now) => now is none or outranks(tx, member_id))
    kept_from_above =
      tx.keeps_rule("a standing is only set by someone of a higher rank", from_above)
    proved require kept_from_above

    logged_trust = trust.all_changes(before.trust, (member_id, _, now) => {
      set_to = now else return not names.has(member_id)  // It goes with a withdrawn invitation.
      is_logged(before, after, member_id, :standing(set_to))
    })

    kept_logged_trust = tx.keeps_rule("a standing that's set by hand is logged", logged_trust)
    proved require kept_logged_trust

    true_changes = account_changes.all_changes(before.account_changes, (_, was, now) => {
      entry = now else return false
      was is none and is_moderator and entry.moderator_id == user_id and entry.at == tx.now
    })

    kept_true_changes =
      tx.keeps_rule("a change to an account is logged by its moderator, for good", true_changes)
    proved require kept_true_changes

    own_words = wordings.all_new_values(before.wordings, row => row.owner, id => id == user_id)
      and posts.all_new_values(before.posts, post => post.author_id, id => id == user_id)
    kept_own_words = tx.keeps_rule("nobody writes in another's name", own_words)
    proved require kept_own_words

    words_stay = wordings.all_old_rows(before.wordings, _ => false)
    kept_words_stay = tx.keeps_rule("no wording is lost or rewritten", words_stay)
    proved require kept_words_stay

    own_edits = posts.all_changes(
      before.posts,
      (_, was, now) => post_rules.only_author_edits(was, now, user_id),
    )
    kept_own_edits = tx.keeps_rule("a post stays, and only its author can edit it", own_edits)
    proved require kept_own_edits

    own_posts = wordings.all_changes(
      before.wordings,
      (key, _, _) => posts.get((key.0, key.1))?.author_id == user_id,
    )
    kept_own_posts = tx.keeps_rule("a wording is only added to its writer's own post", own_posts)
    proved require kept_own_posts

    own_tally = tallies.all_changes(before.tallies, (key, _, _) => key.0 == user_id)
    kept_own_tally = tx.keeps_rule("nobody changes another's tally", own_tally)
    proved require kept_own_tally

    (added, written) =
      (wordings.size() - before.wordings.size(), used_today(after, user_id, :wordings, tx.now))
    no_flood = written == used_today(before, user_id, :wordings, tx.now) + added
      and (added == 0 or is_moderator or written <= 300)
    kept_no_flood = tx.keeps_rule("a member adds at most 300 wordings a day", no_flood)
    proved require kept_no_flood

    standing =
      post_rules.due_standing(tx.role, before.trust.get(user_id), before.cleared_count(user_id))
    unchecked = posts.all_changes(
      before.posts,
      (_, was, now) => post_rules.starts_unchecked(was, now, standing),
    )
    kept_unchecked = tx.keeps_rule("a new wording needs all of its author's checks", unchecked)
    proved require kept_unchecked

    no_easier =
      posts.all_changes(before.posts, (_, was, now) => post_rules.never_gets_easier(was, now))
    kept_no_easier = tx.keeps_rule("a post that needs two checks does until it has them", no_easier)
    proved require kept_no_easier

    own_checks = posts.all_changes(
      before.posts,
      (_, was, now) => post_rules.only_own_check(was, now, user_id, is_moderator),
    )
    kept_own_checks =
      tx.keeps_rule("a moderator gives or takes back only their own check", own_checks)
    proved require kept_own_checks

    press = decisions.get(before.decisions.size() + 1)
    logged_checks = posts.all_changes(
      before.posts,
      (key, was, now) => post_rules.logs_new_checks(was, now, key, press),
    )
    kept_logged_checks =
      tx.keeps_rule("a check is only given by a logged Clear of that wording", logged_checks)
    proved require kept_logged_checks

    fair_hiding = posts.all_changes(
      before.posts,
      (_, was, now) => post_rules.only_moderator_hides(was, now, user_id, is_moderator),
    )
    kept_fair_hiding =
      tx.keeps_rule("only a moderator hides or restores a post, and never their own", fair_hiding)
    proved require kept_fair_hiding

    closed = posts.all_changes(
      before.posts,
      (key, was, now) => post_rules.respects_hiding(was, now, before.posts.get((key.0, 1))),
    )
    kept_closed =
      tx.keeps_rule("a hidden post takes no edits, and a hidden thread no replies", closed)
    proved require kept_closed

    fair_place =
      posts.all_changes(before.posts, (_, was, now) => post_rules.keeps_place(was, now, tx.now))
    kept_fair_place =
      tx.keeps_rule("a post keeps its place, until it's edited after being cleared", fair_place)
    proved require kept_fair_place

    true_past =
      posts.all_changes(before.posts, (_, was, now) => post_rules.remembers_cleared(was, now))
    kept_true_past = tx.keeps_rule("a replaced wording counts as cleared just if it was", true_past)
    proved require kept_true_past

    clearings_stay = posts.all_changes(before.posts, (key, was, now) => {
      post_rules.forgotten_clearings(was, now)
        .all(revision => is_undone(before, after, key, revision))
    })

    kept_clearings_stay = tx.keeps_rule(
      "a replaced wording stays cleared, unless a check of it is undone",
      clearings_stay,
    )
    proved require kept_clearings_stay

    fair_reports = reports.all_changes(before.reports, (key, was, now) => {
      (none, some(filed)) = (was, now) else return true
      report_rules.is_fairly_filed(key, filed, before.posts.get((key.0, key.1)), user_id, tx.now)
    })

    kept_fair_reports = tx.keeps_rule(
      "a report is its sender's own, about another's post that's in view",
      fair_reports,
    )
    proved require kept_fair_reports

    reports_stay =
      reports.all_changes(before.reports, (_, was, now) => report_rules.stays(was, now))
    kept_reports_stay = tx.keeps_rule("no report is lost or rewritten", reports_stay)
    proved require kept_reports_stay

    fair_dismissals = reports.all_changes(before.reports, (key, was, now) => {
      (some(earlier), some(id)) = (was, now?.dismissed_by) else return true
      earlier.dismissed_by == id
        or (earlier.dismissed_by is none
          and is_moderator
          and id == before.decisions.size() + 1
          and report_rules.may_dismiss(key, before.posts.get((key.0, key.1)), press, user_id))
    })

    kept_fair_dismissals = tx.keeps_rule(
      "a report is only dismissed by a logged Clear of it and the current wording, never the author's",
      fair_dismissals,
    )
    proved require kept_fair_dismissals

    fair_reopenings = reports.all_changes(before.reports, (_, was, now) => {
      (some(id), none) = (was?.dismissed_by, now?.dismissed_by) else return true
      before.decisions.get(id)?.is_undone == false and decisions.get(id)?.is_undone == true
    })

    kept_fair_reopenings =
      tx.keeps_rule("a report is only reopened by undoing its dismissal", fair_reopenings)
    proved require kept_fair_reopenings

    (new_reports, reported) =
      (reports.size() - before.reports.size(), used_today(after, user_id, :reports, tx.now))
    few_reports = reported == used_today(before, user_id, :reports, tx.now) + new_reports
      and (new_reports == 0 or is_moderator or reported <= 20)
    kept_few_reports = tx.keeps_rule("a member adds at most 20 reports a day", few_reports)
    proved require kept_few_reports

    true_log = decisions.all_changes(before.decisions, (_, was, now) => {
      entry = now else return false
      is_moderator
        and entry.moderator_id == user_id
        and (was is not some(earlier) or entry == Decision { ..earlier, is_undone: true })
    })

    kept_true_log =
      tx.keeps_rule("a moderator can only add to the log, or mark their own entry undone", true_log)
    proved require kept_true_log

    true_chart =
      backlogs.all_changes(before.backlogs, (hour, _, _) => hour == tx.now.round_down(1h))
    kept_true_chart = tx.keeps_rule("the charts change only for the present hour", true_chart)
    proved require kept_true_chart

    if not tx.skips_proof {
      proved require if before.is_valid() { after.is_valid() }
    }
  }

  // This is about the rows themselves, so a new release also tests those that it starts with.
  fn invariants(before: State, after: State, edit checks: saved_state.Checks) {
    has_words = after.posts.all_changes(before.posts, (key, was, now) => {
      post = now else return true
      was?.revision == post.revision or after.wordings.has((key.0, key.1, post.revision))
    })

    kept_has_words = checks.keeps_rule("every post has a wording", has_words)
    proved require kept_has_words

    are_dated = after.reports.all_changes(
      before.reports,
      (key, _, _) => is_dated(after, (key.0, key.1)),
    )
      and after.posts.all_changes(before.posts, (key, was, now) => {
        was?.reported_since == now?.reported_since or is_dated(after, key)
      })

    checks.guard_rule("a post is reported since its oldest open report", are_dated)
  }
}

fn is_dated(db: State, key: PostKey) -> Bool {
  db.posts.get(key)?.reported_since == db.reported_since(key)
}

fn outranks(tx: saved_state.Tx, member_id: Str) -> Bool {
  member_id != tx.user_id and (tx.members.get(member_id)?.role else 0) < tx.role
}

// Whether this change adds an entry to the log, which says that this was set for that member.
fn is_logged(before: State, after: State, member_id: Str, setting: Setting) -> Bool {
  id = before.account_changes.size() + 1
  entry = after.account_changes.get(id) else return false
  not before.account_changes.has(id)
    and entry.member_id == member_id
    and entry.member_name == (before.names.get(member_id) else "")
    and entry.setting == setting
}

// Whether some change to the log takes back a check of this wording.
fn is_undone(before: State, after: State, key: PostKey, revision: Int) -> Bool {
  not after.decisions.all_changes(
    before.decisions,
    (_, was, now) => not post_rules.undoes_check(was, now, key, revision),
  )
}
