// The views that draw what a member writes. The other files here make the decisions:
// - quotes.stet and links.stet find a post's quotes and links.
// - fitting.stet says when a text has too many lines, or too many of those.
// - wrapping.stet gives long unbroken text places to wrap.
// - marking.stet says which edits are marked, and asks edit_size.stet and edit_reading.stet.
import extra/diff_view
import ../../../src/wording { Wording }
import ./fitting
import ./links { Piece }
import ./marking { marking }
import ./wrapping { stretches }

pub view WholeWording(wording: Wording) {
  if wording.title is some(title) { <h2 class="post-title">{title}</h2> }
  <PostBody text={wording.body}/>
}

// The whole of the later wording is drawn, since that's what a check vouches for.
pub view Changes(before: Wording, after: Wording) {
  match marking(before, after) {
    :marked(rows) => <diff_view.ProseRows class="changes" rows={rows} whole_text={true}/>
    :unmarked(why) => {
      <small class="muted">{why}</small>
      <WholeWording wording={after}/>
    }
  }
}

// In bytes. style.css only lays out a longer one when it's near the window.
const longest_laid_out_at_once = 1_000

// A run can have two hundred reports, which mustn't freeze the page. So this is plain text.
pub view ReportedWording(wording: Wording) {
  <blockquote class.is-long={wording.body.size > longest_laid_out_at_once}>
    if wording.title is some(title) { <p><strong>{title}</strong></p> }
    <PlainText text={wording.body}/>
  </blockquote>
}

pub view PostBody(text: Str) {
  body = fitting.formatted(text)

  if body.is_run_together { <RunTogetherNotice/> }
  <div class="post-body" class.run-together={body.is_run_together}>
    for i, passage in body.passages key i {
      if passage.is_quote {
        <blockquote><Linked pieces={passage.pieces}/></blockquote>
      } else {
        <p><Linked pieces={passage.pieces}/></p>
      }
    }
  </div>
}

pub view PlainText(text: Str, ...p) {
  plain = fitting.plain(text)

  if plain.is_run_together { <RunTogetherNotice/> }
  <p ...><Wrapped text={plain.text}/></p>
}

view RunTogetherNotice() {
  <small class="muted">
    "This has over {fitting.most_lines} lines, so its lines were run together."
  </small>
}

view Linked(pieces: [Piece]) {
  for i, piece in pieces key i {
    if piece.is_link and safe_href(piece.text) is some(href) {
      <a href={href} target="_blank" rel="nofollow ugc noopener noreferrer">
        <Wrapped text={piece.text}/>
      </a>
    } else {
      <Wrapped text={piece.text}/>
    }
  }
}

// Any text of a member's that can be longer than a title is drawn through this.
view Wrapped(text: Str) {
  for i, stretch in stretches(text) key i {
    if i > 0 { <wbr/> }
    {stretch}
  }
}
