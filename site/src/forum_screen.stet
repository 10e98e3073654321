// The first screen, which lists the threads.
import avatar { Avatar }
import icons { Icon }
import widgets/relative_time { RelativeTime }
import ../../src/forum { ListedThread, Search }
import ./layout { ReadingPage }

view ForumScreen(edit search: Search = "", edit before: Text? = none) at "/" in ReadingPage {
  live list = await Server.forum.list(@search, @before)

  <title>"Forum · Lantern"</title>
  <header>
    <h1>"Forum"</h1>
    <a class="button primary" href="/new"><Icon name={icons.plus}/>"New thread"</a>
  </header>
  <input
    type="search"
    aria-label="Search titles"
    placeholder="Search titles"
    maxlength="120"
    value={edit @search}
    on.input={@before = none}
  />
  if @list.threads.is_empty() {
    <p class="empty">
      if @search.is_blank() {
        "Nobody has posted yet. Start the first thread."
      } else {
        "No title has those words."
      }
    </p>
  }
  <ul class="list">
    for thread in @list.threads { <ThreadRow thread={thread}/> }
  </ul>
  <nav class="row" aria-label="Pages">
    if @before is not none { <a href="/?search={@search}">"Latest threads"</a> }
    if @list.next is some(next) {
      <a href="/?search={@search}&before={next}" class="end">"Older threads"</a>
    }
  </nav>
}

view ThreadRow(thread: ListedThread) {
  <li>
    <Avatar name={thread.author}/>
    <div>
      <a class="thread-title" href="/threads/{thread.id}">{thread.title}</a>
      <small>
        "Started by {thread.author} · "
        if thread.reply_count > 0 { "{thread.last_author} replied " }
        <RelativeTime at={thread.last_posted_at} is_past={true}/>
      </small>
    </div>
    if thread.is_hidden { <span class="badge danger">"Hidden"</span> }
    <span class="muted reply-count">{thread.reply_count.with_noun("reply", "replies")}</span>
  </li>
}
