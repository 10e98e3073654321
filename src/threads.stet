// Reading a thread.
import server/backend { User }
import ../share/paging { history_page_of, page_of, posts_per_page, wordings_per_page }
import ../share/reasons { Reason }
import ./access
import ./account
import ./post { Hiding, Post, PostKey }
import ./standing { Standing }
import ./state { State }
import ./wording { Wording }

pub data ShownPost {
  key number: Int,
  author: Text,
  standing: Standing?,  // none if this user may not know it
  posted_at: Moment,
  revision: Int,
  wording: Wording?,  // none if it's hidden from this user
  hidden_for: Reason?,
  hiding_to_restore: Hiding?,  // none unless this user may restore it
  is_waiting: Bool,            // for a check, so a report doesn't count
  is_reported_by_me: Bool,
  may_report: Bool,
  may_edit: Bool,
  may_judge: Bool,
  may_read_history: Bool,
}

pub data ThreadPage {
  title: Text,
  posts: List<ShownPost>,
  page: Int,
  page_count: Int,
  reply_refusal: Text?,
}

// A page that the thread doesn't have gives the nearest one that it does.
export query read(user: User, db: State, thread_id: Int, wanted_page: Int) -> ThreadPage {
  reply_refusal = access.reply_refusal(db, thread_id)
  page_count = page_of(db.posts.count_under(thread_id))
  page = wanted_page.clamp(1, page_count)
  last = page * posts_per_page
  rows = db.posts.all().after((thread_id, last - posts_per_page)).through((thread_id, last))
  ThreadPage {
    title: access.title(db, user, thread_id) else "Hidden thread",
    posts: rows.map(row => shown(db, user, row.key(), row.value())),
    page,
    page_count,
    reply_refusal,
  }
}

pub fn shown(db: State, user: User, key: PostKey, post: Post) -> ShownPost {
  ShownPost {
    number: key.1,
    author: account.name_of(db, post.author_id),
    standing: access.shown_standing(user, post),
    posted_at: post.posted_at,
    revision: post.revision,
    wording: access.current_version(db, user, key)?.wording,
    hidden_for: post.hiding?.reason,
    hiding_to_restore: access.hiding_to_restore(user, post),
    is_waiting: access.is_shown_as_unchecked(user, post),
    is_reported_by_me: access.has_reported(db, user, key, post.revision),
    may_report: access.report_refusal(user.id, post) is none,
    may_edit: access.edit_refusal(user.id, post) is none,
    may_judge: access.may_judge(user, post),
    may_read_history: access.may_read_history(user, post),
  }
}

pub data ShownVersion {
  key revision: Int,
  wording: Wording,
  written_at: Moment,
  is_reported_by_me: Bool,
}

// One page of a post's wordings, oldest first.
export query history(
  user: User,
  db: State,
  thread_id: Int,
  number: Int,
  wanted_page: Int = 1,
) -> List<ShownVersion> {
  // A member chooses how many there are, so a reply mustn't grow with that.
  claim if succeeds { result.size <= 10 }

  post = access.post_with_history(db, user, (thread_id, number))
  skipped = (wanted_page.clamp(1, history_page_of(post.revision)) - 1) * wordings_per_page
  List.filled_by(min(post.revision - skipped, wordings_per_page), i => {
    revision = skipped + i + 1
    version =
      access.version(db, user, (thread_id, number), revision) else panic("no wording is ever lost")
    ShownVersion {
      revision,
      wording: version.wording,
      written_at: version.written_at,
      is_reported_by_me: access.has_reported(db, user, (thread_id, number), revision),
    }
  })
}
