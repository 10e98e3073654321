// One post in a thread, with whatever this person may do to it.
import calls
import icons { Icon }
import ../../share/reasons { Reason }
import ../../src/deciding
import ../../src/decision { SeenPost }
import ../../src/post { Hiding }
import ../../src/threads { ShownPost }
import ./history_dialog { HistoryButton }
import ./member_text/drawing { PostBody }
import ./member_text/quotes { quotation }
import ./post_forms { PostEditor }
import ./post_parts { Byline, post_link }
import ./presses { HideMenu }
import ./report_dialog { ReportDialog, ReportedMark }

pub view ThreadPost(thread_id: Int, post: ShownPost, may_quote: Bool, on.quote: Text) {
  var is_editing = false
  var reporting: SeenPost? = none

  <article
    class="card post"
    class.is-waiting={post.is_waiting}
    class.is-hidden={post.hidden_for is not none}
    id="post-{post.number}"
    tabindex="-1"
  >
    <header>
      <Byline author={post.author} standing={post.standing} posted_at={post.posted_at}/>
      if post.revision > 1 { <small class="muted">"· edited"</small> }
      if post.is_waiting { <span class="badge warning">"Unchecked"</span> }
      if post.is_reported_by_me { <ReportedMark/> }
      <a class="post-number" href={post_link(thread_id, post.number)}>"#{post.number}"</a>
    </header>
    if post.hidden_for is some(reason) {
      <HiddenNotice thread_id={thread_id} post={post} reason={reason}/>
    }
    if post.wording is some(wording) {
      if @is_editing {
        <PostEditor
          thread_id={thread_id}
          number={post.number}
          wording={wording}
          on.close={@is_editing = false}
        />
      } else {
        <PostBody text={wording.body}/>
        <PostButtons thread_id={thread_id} post={post} on.edit_post={@is_editing = true}>
          if may_quote and post.hidden_for is none {
            <button
              class="ghost small"
              aria-label="Quote post {post.number}"
              on.click={on.quote(quotation(post.author, wording.body))}
            >
              <Icon name={icons.text_quote}/>"Quote"
            </button>
          }
          if post.may_report and not post.is_reported_by_me {
            <button
              class="ghost small"
              aria-label="Report post {post.number}"
              on.click={@reporting = SeenPost { number: post.number, revision: post.revision }}
            >
              <Icon name={icons.flag}/>"Report"
            </button>
          }
        </PostButtons>
      }
    }
  </article>
  if @reporting is some(seen) {
    <ReportDialog
      thread_id={thread_id}
      seen={seen}
      is_edited={seen.revision != post.revision}
      on.close={@reporting = none}
    />
  }
}

view PostButtons(thread_id: Int, post: ShownPost, on.edit_post, children: view()) {
  <footer>
    children()
    if post.may_read_history and post.revision > 1 {
      <HistoryButton thread_id={thread_id} number={post.number} revision={post.revision}/>
    }
    if post.may_edit {
      <button class="ghost small" aria-label="Edit post {post.number}" on.click={on.edit_post()}>
        <Icon name={icons.pencil}/>"Edit"
      </button>
    }
    if post.may_judge and post.hidden_for is none {
      <HideButton thread_id={thread_id} number={post.number} revision={post.revision}/>
    }
  </footer>
}

// A thread follows edits as they come, so the moderator may have missed one. A press therefore
// names the wording that was first drawn, or that was there at their last press.
view HideButton(thread_id: Int, number: Int, revision: Int) {
  var read_revision = revision
  var times_pressed = 0

  task catch_up {
    restart on @times_pressed

    @read_revision = revision
  }

  <HideMenu
    text="Hide"
    class="ghost small"
    aria-label="Hide post {number}"
    on.pick={
      seen = SeenPost { number, revision: @read_revision }
      await presses.hide(thread_id, [seen], value)
      @times_pressed += 1
    }
  />
}

view HiddenNotice(thread_id: Int, post: ShownPost, reason: Reason) {
  <div class="row">
    <p class="hidden-notice">
      "Hidden by a moderator: {reason.label.lower_ascii()}."
      if post.wording is not none { " Only its author and the moderators can read it." }
    </p>
    if post.hiding_to_restore is some(hiding) {
      <RestoreButton thread_id={thread_id} number={post.number} hiding={hiding}/>
    }
  </div>
}

view RestoreButton(thread_id: Int, number: Int, hiding: Hiding) {
  live decision = calls.deciding_on(hiding)

  <button
    class="small end"
    aria-label="Restore post {number}"
    on.click={await Server.deciding.restore(thread_id, number, @decision.seen)}
  >
    "Restore"
  </button>
}
