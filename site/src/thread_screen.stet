// A thread, a page at a time.
import ../../src/threads
import ./layout { ReadingPage }
import ./post_forms { ReplyForm }
import ./thread_post { ThreadPost }

view ThreadScreen(id: Int, page: Int = 1) at "/threads/{id}" in ReadingPage {
  live thread = await Server.threads.read(id, page)
  var reply = ""

  fn quote(quotation: Str) {
    @reply = if @reply.is_blank() { Text(quotation) } else { "{@reply.trim()}\n\n{quotation}" }
    Window.focus("reply")
  }

  <title>"{@thread.title} · Lantern"</title>
  <header><h1>{@thread.title}</h1></header>
  <PageLinks thread_id={id} page={@thread.page} page_count={@thread.page_count}/>
  <div class="stack">
    for post in @thread.posts {
      <ThreadPost
        thread_id={id}
        post={post}
        may_quote={@thread.reply_refusal is none}
        on.quote={quote(value)}
      />
    }
  </div>
  <PageLinks thread_id={id} page={@thread.page} page_count={@thread.page_count}/>
  if @thread.reply_refusal is some(reason) { <p class="alert">{reason}</p> }

  // A reply that has been begun stays, so that it can be copied.
  if @thread.reply_refusal is none or not @reply.is_empty() {
    <ReplyForm thread_id={id} body={edit @reply}/>
  }
}

view PageLinks(thread_id: Int, page: Int, page_count: Int) {
  if page_count == 1 { return }
  <nav class="row" aria-label="Pages">
    <span class="muted">"Page {page} of {page_count}"</span>
    if page > 1 {
      <a href="/threads/{thread_id}">"First"</a>
      <a href="/threads/{thread_id}?page={page - 1}">"Previous"</a>
    }
    if page < page_count {
      <a href="/threads/{thread_id}?page={page + 1}">"Next"</a>
      <a href="/threads/{thread_id}?page={page_count}">"Last"</a>
    }
  </nav>
}
