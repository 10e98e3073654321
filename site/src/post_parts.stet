// The parts of a post that the forum and the patrol both draw.
import avatar { Avatar }
import extra/diff_view
import extra/prose_diff { Paragraph, Row, Span }
import widgets/relative_time { RelativeTime }
import ../../share/paging { page_of }
import ../../src/standing { Standing }
import ../../src/wording { Wording }
import ./edit_reading { reads_the_same }
import ./edit_size
import ./long_text { needs_cutting, stretches }
import ./post_text

pub fn post_link(thread_id: Int, number: Int) -> Href {
  "/threads/{thread_id}?page={page_of(number)}#post-{number}"
}

pub view Byline(author: Str, standing: Standing?, posted_at: Moment) {
  <Avatar name={author}/>
  <strong class="author">{author}</strong>
  if standing is some(:newcomer) { <span class="badge hue-3">"Newcomer"</span> }
  if standing is some(:moderator) { <span class="badge primary">"Moderator"</span> }
  <small class="muted"><RelativeTime at={posted_at} is_past={true}/></small>
}

// Each part is an element, and a run of posts with thousands would freeze the page. So a post with
// more than this is drawn as it was typed.
const most_parts = 200

pub view PostBody(text: Str) {
  blocks = post_text.blocks_to_draw(text)

  <LinesNotice text={text}/>
  <div class="post-body" class.run-together={post_text.has_too_many_lines(text)}>
    if blocks.sum(block => post_text.pieces(block.text).size) > most_parts {
      <p><LongText text={post_text.plain_to_draw(text)}/></p>
    } else {
      for i, block in blocks key i {
        if block.is_quote {
          <blockquote><Linked text={block.text}/></blockquote>
        } else {
          <p><Linked text={block.text}/></p>
        }
      }
    }
  </div>
}

// A text with no quotes or links.
pub view PlainText(text: Str, ...p) {
  <LinesNotice text={text}/>
  <p ...><LongText text={post_text.plain_to_draw(text)}/></p>
}

view LinesNotice(text: Str) {
  if post_text.has_too_many_lines(text) {
    <small class="muted">
      "This has over {post_text.most_lines} lines, so its lines were run together."
    </small>
  }
}

view Linked(text: Str) {
  for i, piece in post_text.pieces(text) key i {
    if piece.is_link and safe_href(piece.text) is some(href) {
      <a href={href} target="_blank" rel="nofollow ugc noopener noreferrer">
        <LongText text={piece.text}/>
      </a>
    } else {
      <LongText text={piece.text}/>
    }
  }
}

// Any text of a member's that can be longer than a title is drawn through this.
view LongText(text: Str) {
  for i, stretch in stretches(text) key i {
    if i > 0 { <wbr/> }
    {stretch}
  }
}

pub view WholeWording(wording: Wording) {
  if wording.title is some(title) { <h2 class="post-title">{title}</h2> }
  <PostBody text={wording.body}/>
}

// The whole of the later wording is drawn, since that's what a check vouches for.
pub view Changes(before: Wording, after: Wording) {
  match marking(before, after) {
    :marked(rows) => <diff_view.ProseRows class="changes" rows={rows} whole_text={true}/>
    :unmarked(why) => {
      <small class="muted">{why}</small>
      <WholeWording wording={after}/>
    }
  }
}

type Marking = marked(List<Row>) | unmarked(why: Text)

fn marking(before: Wording, after: Wording) -> Marking {
  (was, now) = (paragraphs(before), paragraphs(after))
  if max(was.size, now.size) > most_parts {
    return :unmarked("This has too many lines for its changes to be marked.")
  }

  if needs_cutting(before.body) or needs_cutting(after.body) {
    return :unmarked("This has too much unbroken text for its changes to be marked.")
  }

  if not edit_size.is_small(before.body, after.body) {
    return :unmarked("So much of this has changed that its changes aren't marked.")
  }

  rows = prose_diff.compare(was, now)
  if not rows.all(reads_the_same) {
    return :unmarked("Marks could change how this reads, so its changes aren't marked.")
  }

  :marked(rows)
}

fn paragraphs(wording: Wording) -> List<Paragraph> {
  body = prose_diff.from_text(wording.body)
  title = wording.title else return body
  [Paragraph { kind: :heading(3), spans: [Span { text: title }] }] + body
}
