// The parts of a post's header that the forum and the patrol both draw.
import avatar { Avatar }
import widgets/relative_time { RelativeTime }
import ../../share/paging { page_of }
import ../../src/standing { Standing }

pub fn post_link(thread_id: Int, number: Int) -> Href {
  "/threads/{thread_id}?page={page_of(number)}#post-{number}"
}

pub view Byline(author: Str, standing: Standing?, posted_at: Moment) {
  <Avatar name={author}/>
  <strong class="author">{author}</strong>
  if standing is some(:newcomer) { <span class="badge hue-3">"Newcomer"</span> }
  if standing is some(:moderator) { <span class="badge primary">"Moderator"</span> }
  <small class="muted"><RelativeTime at={posted_at} is_past={true}/></small>
}
