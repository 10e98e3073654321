// A thread, a page at a time.
import icons { Icon }
import ../../src/threads { ShownPost }
import ./layout { ReadingPage }
import ./post_forms { PostEditor, ReplyForm }
import ./post_parts { Byline, PostBody, post_link }

view ThreadScreen(id: Int, page: Int = 1) at "/threads/{id}" in ReadingPage {
  live thread = await Server.threads.read(id, page)
  var reply = ""

  <title>"{@thread.title} · Lantern"</title>
  <header><h1>{@thread.title}</h1></header>
  <PageLinks thread_id={id} page={@thread.page} page_count={@thread.page_count}/>
  <div class="stack">
    for post in @thread.posts { <ThreadPost thread_id={id} post={post}/> }
  </div>
  <PageLinks thread_id={id} page={@thread.page} page_count={@thread.page_count}/>
  if @thread.reply_refusal is some(reason) {
    <p class="alert">{reason}</p>
  } else {
    <ReplyForm thread_id={id} body={edit @reply}/>
  }
}

view ThreadPost(thread_id: Int, post: ShownPost) {
  var is_editing = false

  <article class="card post" id="post-{post.number}" tabindex="-1">
    <header>
      <Byline author={post.author} standing={post.standing} posted_at={post.posted_at}/>
      if post.is_edited { <small class="muted">"· edited"</small> }
      <a class="post-number" href={post_link(thread_id, post.number)}>"#{post.number}"</a>
    </header>
    if post.wording is some(wording) {
      if @is_editing {
        <PostEditor
          thread_id={thread_id}
          number={post.number}
          wording={wording}
          on.close={@is_editing = false}
        />
      } else {
        <PostBody text={wording.body}/>
        <footer>
          if post.may_edit {
            <button
              class="ghost small"
              aria-label="Edit post {post.number}"
              on.click={@is_editing = true}
            >
              <Icon name={icons.pencil}/>"Edit"
            </button>
          }
        </footer>
      }
    }
  </article>
}

view PageLinks(thread_id: Int, page: Int, page_count: Int) {
  if page_count == 1 { return }
  <nav class="row" aria-label="Pages">
    <span class="muted">"Page {page} of {page_count}"</span>
    if page > 1 {
      <a href="/threads/{thread_id}">"First"</a>
      <a href="/threads/{thread_id}?page={page - 1}">"Previous"</a>
    }
    if page < page_count {
      <a href="/threads/{thread_id}?page={page + 1}">"Next"</a>
      <a href="/threads/{thread_id}?page={page_count}">"Last"</a>
    }
  </nav>
}
