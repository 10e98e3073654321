// The forms that reply to a thread and edit a post.
import editing { Draft }
import router
import ../../src/posting
import ../../src/wording { Wording }
import ./layout { Field }
import ./post_parts { post_link }

pub view ReplyForm(thread_id: Int, edit body: Text) {
  <form
    on.submit={
      number = await Server.posting.reply(thread_id, form)
      @body = ""
      router.replace(post_link(thread_id, number))
    }
  >
    <BodyField label="Your reply" id="reply" name="body" value={edit @body}/>
    <footer><button class="primary">"Post reply"</button></footer>
  </form>
}

pub view PostEditor(thread_id: Int, number: Int, wording: Wording, on.close) {
  var draft = Draft.of(wording)

  <form
    edits={edit @draft}
    key={number}
    on.submit={
      await Server.posting.reword(thread_id, number, form)
      on.close()
    }
  >
    if number == 1 { <Field label="Title" value={edit @draft.title} required/> }
    <BodyField label="Your post" value={edit @draft.body} autofocus/>
    <footer>
      <button class="primary">"Save"</button>
      <button type="button" on.click={on.close()}>"Cancel"</button>
    </footer>
  </form>
}

pub view BodyField(label: Str, ...textarea) {
  <div>
    <label>
      {label} <textarea aria-label={label} required ...></textarea>
      <small>"Begin a line with > to quote. Web addresses become links."</small>
    </label>
  </div>
}
