// A post, and where it stands with the patrol. What it says is saved apart from this, as a Wording.
import server/store
import ../share/reasons { Reason }
import ./old_post { PostV1 }
import ./standing { Standing }

// A thread's id, and the post's number in that thread. Both count from 1.
pub type PostKey = (Int, Int)

// `decision_id` says which press hid the post.
pub data Hiding { reason: Reason, decision_id: Int }

pub data Post {
  author_id: Text,
  posted_at: Moment,
  revision: Int = 1,                  // Each edit adds one.
  standing: Standing,                 // the author's, when they wrote this revision
  checked_by: List<Text> = [],        // the moderators who have checked this revision
  waiting_since: Moment,              // when the post last began to wait for checks
  cleared_revisions: List<Int> = [],  // the earlier ones that were cleared
  hiding: Hiding? = none,

  // Whether this revision replaced one that needed two checks, and hadn't had them.
  inherits_two_checks: Bool = false,

  // The time of its oldest open report. It's copied here so that one index can order the patrol.
  reported_since: Moment? = none,
}
  where not checked_by.has(author_id)
    and checked_by.size <= (if inherits_two_checks { 2 } else { standing.checks_needed() })
    and (checked_by.size < 2 or checked_by[0] != checked_by[1])

pub Post is store.Row {
  version = 2
  fn upgrade(take old: PostV1) -> Post { old.upgraded() }
}

pub fn Post.new(author_id: Str, standing: Standing, now: Moment) -> Post {
  claim result.is_unchecked()

  Post { author_id, standing, posted_at: now, waiting_since: now }
}

pub fn Post.checks_needed(self) -> Int {
  if @inherits_two_checks { 2 } else { @standing.checks_needed() }
}

pub fn Post.is_cleared(self) -> Bool {
  spec is_newcomers = @standing is :newcomer or @inherits_two_checks

  // Nobody vouches for themselves, and no moderator vouches for a newcomer alone.
  claim if result {
    any id in @checked_by { id != @author_id }
  }

  claim if result and is_newcomers {
    any first in @checked_by {
      any second in @checked_by {
        first != second and first != @author_id and second != @author_id
      }
    }
  }

  // Nor does a post wait for more moderators than that.
  claim if @checked_by.size >= 2 or (@checked_by.size == 1 and not is_newcomers) { result }

  @checked_by.size >= @checks_needed()
}

// A post that isn't may still be on the patrol, for its reports.
pub fn Post.is_unchecked(self) -> Bool { @hiding is none and not @is_cleared() }

pub fn Post.is_on_patrol(self) -> Bool {
  @is_unchecked() or (@hiding is none and @reported_since is not none)
}

// How long it has been on the patrol, if it's there.
pub fn Post.queued_since(self) -> Moment {
  reported = @reported_since else return @waiting_since
  if @is_cleared() or reported < @waiting_since { reported } else { @waiting_since }
}

// Whether the post helps its author to become a regular. Editing a cleared post doesn't cost them.
pub fn Post.earns_trust(self) -> Bool {
  @hiding is none and (@is_cleared() or not @cleared_revisions.is_empty())
}

// The post after its author has changed its wording.
pub fn Post.edited(self, standing: Standing, now: Moment) -> Post {
  claim result.revision > @revision and result.checked_by.is_empty() and not result.is_cleared()

  // Nobody can send their post to the back of the queue by editing it.
  claim if @is_unchecked() { result.waiting_since == @waiting_since }

  Post {
    ..self,
    revision: @revision + 1,
    standing,
    inherits_two_checks: @checks_needed() == 2 and not @is_cleared(),
    checked_by: [],
    waiting_since: if @is_cleared() { now } else { @waiting_since },
    cleared_revisions: if @is_cleared() {
      @cleared_revisions + [@revision]
    } else {
      @cleared_revisions
    },
  }
}

// Whether a moderator's press covers a post, or else why it doesn't.
pub type Coverage = covered | edited | own_post | already_done

pub fn Post.coverage_of_check(self, moderator_id: Str, seen_revision: Int) -> Coverage {
  if @author_id == moderator_id { return :own_post }
  if @revision != seen_revision { return :edited }
  if not @is_unchecked() or @checked_by.has(moderator_id) { return :already_done }
  :covered
}

pub fn Post.takes_check_from(self, moderator_id: Str) -> Bool {
  @coverage_of_check(moderator_id, @revision) is :covered
}

pub fn Post.has_reports_for(self, moderator_id: Str) -> Bool {
  @hiding is none and @reported_since is not none and @author_id != moderator_id
}

pub fn Post.is_in_run_of(self, moderator_id: Str) -> Bool {
  @takes_check_from(moderator_id) or @has_reports_for(moderator_id)
}

// The post after a moderator has pressed Clear, with `seen_revision` on their screen.
pub fn Post.checked(self, moderator_id: Str, seen_revision: Int) -> Post {
  claim if seen_revision != @revision or moderator_id == @author_id or not @is_unchecked() {
    result == self
  }

  claim if seen_revision == @revision and moderator_id != @author_id and @is_unchecked() {
    result.checked_by.has(moderator_id)
  }

  if @coverage_of_check(moderator_id, seen_revision) is not :covered { return self }
  var checked_by = copy @checked_by
  checked_by.push(moderator_id)
  Post { ..self, checked_by }
}

// The post after a moderator has taken back their check of `seen_revision`.
pub fn Post.without_check(self, moderator_id: Str, seen_revision: Int) -> Post {
  Post {
    ..self,
    checked_by: @checked_by.filter(id => id != moderator_id or @revision != seen_revision),

    // No wording gets more checks than it needs, so it isn't cleared without this one.
    cleared_revisions: @cleared_revisions.filter(it => it != seen_revision),
  }
}

pub fn Post.coverage_of_hiding(self, moderator_id: Str, seen_revision: Int) -> Coverage {
  if @author_id == moderator_id { return :own_post }
  if @hiding is not none { return :already_done }
  if @revision != seen_revision { return :edited }
  :covered
}
