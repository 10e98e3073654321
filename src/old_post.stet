// A post as the first release saved it, when it remembered only the last wording that was cleared.
import server/store
import ./post { Hiding, Post }
import ./standing { Standing }

pub data PostV1 {
  author_id: Text,
  posted_at: Moment,
  revision: Int = 1,
  standing: Standing,
  checked_by: List<Text> = [],
  waiting_since: Moment,
  cleared_revision: Int? = none,
  hiding: Hiding? = none,
}
  where not checked_by.has(author_id)
    and checked_by.size <= standing.checks_needed()
    and (checked_by.size < 2 or checked_by[0] != checked_by[1])

pub PostV1 is store.Row

pub fn PostV1.upgraded(self) -> Post {
  Post {
    author_id: @author_id,
    posted_at: @posted_at,
    revision: @revision,
    standing: @standing,
    checked_by: @checked_by,
    waiting_since: @waiting_since,
    cleared_revisions: if @cleared_revision is some(cleared) { [cleared] } else { [] },
    hiding: @hiding,
  }
}

test "an old post keeps its checks, its place and the wording that was cleared" {
  (monday, hiding) = (Moment.epoch(), Hiding { reason: :spam, decision_id: 4 })
  new = PostV1 { author_id: "ann", posted_at: monday, standing: :newcomer, waiting_since: monday }
  post = Post("ann", :newcomer, monday)
  expect new.upgraded() == post

  busy = PostV1 {
    ..new,
    revision: 2,
    checked_by: ["mo"],
    waiting_since: monday + 1h,
    cleared_revision: 1,
    hiding,
  }

  edited = post.checked("mo", 1).checked("pat", 1).edited(:newcomer, monday + 1h)
  expect busy.upgraded() == Post { ..edited.checked("mo", 2), hiding }
}
