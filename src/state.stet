// What the server saves. Rows are held in memory, and each change is synced to a log on disk before
// the reply is sent. Every change has to pass `State.rules`, which has a file for each subject.
import server/members
import server/private_rows { Private }
import server/saved_state
import server/store
import ./account_change { AccountChange }
import ./account_rules
import ./allowance { Tally }
import ./allowance_rules
import ./decision { Decision }
import ./log_rules
import ./post { Post, PostKey }
import ./post_rules
import ./report { Report, ReportKey }
import ./report_rules
import ./roles { Role }
import ./standing { Standing, Trust, cleared_posts_for_regular, standing_for }
import ./wording { Version }

pub type UserName = Text
  where not it.is_blank() and it.char_count() <= 100, "Enter a name of up to 100 characters."

pub data Thread { last_posted_at: Moment }

pub data ThreadIndexes { activity: store.Index<Moment> }

pub ThreadIndexes is store.Indexes<Int, Thread> {
  fn add_keys(edit self, _id: Int, thread: Thread) { @activity.add(thread.last_posted_at) }
}

pub data PostIndexes {
  on_patrol: store.Index<Moment>,  // unchecked or reported, with the longest wait first
  on_patrol_in: store.Index<Int>,  // the same, by thread
  trust_earned_by: store.Index<Text>,
}

pub PostIndexes is store.Indexes<PostKey, Post> {
  fn add_keys(edit self, key: PostKey, post: Post) {
    if post.is_on_patrol() {
      @on_patrol.add(post.queued_since())
      @on_patrol_in.add(key.0)
    }

    if post.earns_trust() { @trust_earned_by.add(post.author_id) }
  }
}

pub data ReportIndexes { open: store.Index<(Int, Int, Moment)> }  // by post, oldest first

pub ReportIndexes is store.Indexes<ReportKey, Report> {
  fn add_keys(edit self, key: ReportKey, report: Report) {
    if report.dismissed_by is none { @open.add((key.0, key.1, report.at)) }
  }
}

pub data Backlog { waiting: Int = 0, oldest_since: Moment? = none }
pub data Visit { thread_id: Int, until: Moment }

pub type State {
  // By user id. Show these to others, and not email addresses.
  pub names: store.Table<Text, UserName> = store.Table(),
  pub trust: store.Table<Text, Trust> = store.Table(),  // by user id
  pub threads: store.Table<Int, Thread, store.InMemory, ThreadIndexes> = store.Table(),
  pub posts: store.Table<PostKey, Post, store.InMemory, PostIndexes> = store.Table(),
  pub reports: store.Table<ReportKey, Report, store.InMemory, ReportIndexes> = store.Table(),
  pub decisions: store.Table<Int, Decision> = store.Table(),
  pub account_changes: store.Table<Int, AccountChange> = store.Table(),
  pub visits: store.Table<Text, Visit> = store.Table(),  // by moderator

  // By thread, post number and revision. Each is owned by its author, and read through access.stet.
  pub wordings: store.Table<(Int, Int, Int), Private<Version>> = store.Table(),

  // The backlog as each hour left it, by the hour's start. An hour in which it didn't change has
  // none.
  pub backlogs: store.Table<Moment, Backlog> = store.Table(),

  // By user id and allowance. These only have to slow a flood, so a restart may forget them.
  pub tallies: store.Table<(Text, Int), Tally, store.Unsaved> = store.Table(),
}

pub State is store.Tables

pub fn State.cleared_count(self, user_id: Str) -> Int {
  // The rules and the mutations both ask this, so only these claims would notice a mistake in it.
  spec counted = @posts.rows_with(it => it.trust_earned_by, user_id)
  claim result == min(counted.size(), 1 << 50)  // The store counts no higher.
  claim every key: PostKey {
    counted.has(key) == is_cleared_post_of(@posts.row(key), user_id)
  }

  @posts.count_by(it => it.trust_earned_by, user_id)
}

spec fn is_cleared_post_of(row: Post?, user_id: Str) -> Bool {
  post = row else return false
  post.author_id == user_id
    and post.hiding is none
    and (post_rules.has_all_checks(post) or post.cleared_revisions.size > 0)
}

pub fn State.trust_in(self, user_id: Str) -> Trust { @trust.get(user_id) else :automatic }

pub fn State.standing_of(self, user_id: Str, rank: Int) -> Standing {
  standing_for(
    roles.is_moderator(rank),
    @trust_in(user_id),
    has_enough_cleared: @cleared_count(user_id) >= cleared_posts_for_regular,
  )
}

// The time of a post's oldest open report.
pub fn State.reported_since(self, key: PostKey) -> Moment? {
  // The invariants and the mutations both ask this, so only this claim would notice a mistake in
  // it.
  claim @is_oldest_report(key, result)

  @reports.all_by(it => it.open).under(key).limit(1).values().first()?.at
}

pub spec fn State.open_since(self, key: ReportKey) -> Moment? {
  report = try @reports.row(key)
  if report.dismissed_by is none { report.at } else { none }
}

// Whether `since` is the time of the post's oldest open report, or none if it has none.
pub spec fn State.is_oldest_report(self, post_key: PostKey, since: Moment?) -> Bool {
  none_is_older = every key: ReportKey {
    if key.0 == post_key.0 and key.1 == post_key.1 and @open_since(key) is some(at) {
      since is some(oldest) and oldest <= at
    }
  }

  none_is_older
    and (since is none or any key: ReportKey {
      key.0 == post_key.0 and key.1 == post_key.1 and @open_since(key) == since
    })
}

// Every change keeps this true, and `invariants` tests it of the rows that a release starts with.
// So a post that's in view is on the patrol while it has an open report.
pub spec fn State.is_valid(self) -> Bool {
  every key: PostKey { @is_oldest_report(key, @posts.row(key)?.reported_since) }
}

pub proof fn new_state_is_valid() { claim State {}.is_valid() }

// This keeps the post's place on the patrol in step with its reports.
pub fn State.save_report(edit self, key: ReportKey, report: Report) {
  claim if (old self).is_valid() { @is_valid() }

  @reports.put(key, report)
  post_key = (key.0, key.1)
  post = @posts.get(post_key) else panic("a report's post exists")
  @posts.put(post_key, Post { ..post, reported_since: @reported_since(post_key) })
}

pub fn State.backlog(self) -> Backlog {
  oldest = @posts.all_by(it => it.on_patrol).limit(1).values()
  Backlog {
    waiting: @posts.all_by(it => it.on_patrol).count(),
    oldest_since: oldest.first()?.queued_since(),
  }
}

pub fn State.backlog_after(self, hour: Moment) -> Backlog {
  latest = @backlogs.all().through(hour).reversed().limit(1).values()
  latest.first() else Backlog {}
}

pub const database = saved_state.Database<State>.new()

// Users sign in with an email address that they've shown is theirs. Their session is in a cookie.
pub const store_options: saved_state.Options = saved_state.Options {
  members: members.Options {
    token_transport: :cookie,
    names: :confirmed_emails,
    top_role: Role.admin.rank(),  // so that an admin who leaves can be removed by another
  },
}

pub State is saved_state.Stored {
  keeps_members = true
  keeps_jobs = true
  staff_role = Role.moderator.rank()  // The lowest rank for an export that takes `Staff`.

  // The chart's history is kept here, so that no mutation can forget to.
  fn add_to_change(_before: State, edit after: State, edit tx: saved_state.Tx) {
    (hour, backlog) = (tx.now.round_down(1h), after.backlog())
    if backlog != after.backlog_after(hour) { after.backlogs.put(hour, backlog) }
  }

  // This runs after every change, whichever mutation, job or sign-up made it. If a rule is broken,
  // nothing is saved.
  fn rules(before: State, after: State, edit tx: saved_state.Tx) {
    // A new table won't compile until it's listed here, so decide which file has its rules.
    State {
      names: _,
      trust: _,
      threads: _,
      posts: _,
      reports: _,
      decisions: _,
      account_changes: _,
      visits: _,
      wordings: _,
      backlogs: _,
      tallies: _,
    } = after

    // Call each group from here. A function in between would have to prove its rules of any State.
    account_rules.keep_names(before, after, edit tx)
    account_rules.keep_standings(before, after, edit tx)
    account_rules.keep_account_changes(before, after, edit tx)
    post_rules.keep_wordings(before, after, edit tx)
    post_rules.keep_checks(before, after, edit tx)
    post_rules.keep_hiding(before, after, edit tx)
    post_rules.keep_history(before, after, edit tx)
    report_rules.keep_filing(before, after, edit tx)
    report_rules.keep_dismissals(before, after, edit tx)
    allowance_rules.keep_tallies(before, after, edit tx)
    log_rules.keep_presses(before, after, edit tx)
    log_rules.keep_charts(before, after, edit tx)

    if not tx.skips_proof {
      proved require if before.is_valid() { after.is_valid() }
    }
  }

  // This is about the rows themselves, so a new release also tests those that it starts with.
  fn invariants(before: State, after: State, edit checks: saved_state.Checks) {
    has_words = post_rules.have_wordings(before, after)
    kept_has_words = checks.keeps_rule("every post has a wording", has_words)
    proved require kept_has_words

    are_dated = report_rules.are_dated(before, after)
    checks.guard_rule("a post is reported since its oldest open report", are_dated)
  }
}
