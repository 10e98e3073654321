// Every wording that a post has had, for its author and the moderators.
import icons { Icon }
import locale
import extra/data_table/pagination { Pagination }
import widgets/dialog
import ../../share/paging { history_page_of }
import ../../src/threads
import ./member_text/drawing { Changes, WholeWording }
import ./report_dialog { ReportedMark }

pub view HistoryButton(thread_id: Int, number: Int, revision: Int) {
  var is_open = false

  <button class="ghost small" aria-label="History of post {number}" on.click={@is_open = true}>
    <Icon name={icons.history}/>"History"
  </button>
  if @is_open {
    <HistoryDialog
      thread_id={thread_id}
      number={number}
      page_count={history_page_of(revision)}
      on.close={@is_open = false}
    />
  }
}

view HistoryDialog(thread_id: Int, number: Int, page_count: Int, on.close) {
  var page = 1
  live history = Server.threads.history(thread_id, number, @page)

  <dialog.Dialog aria-label="History" style.width="44rem" on.close={on.close()}>
    <div class="stack">
      <div class="row">
        <h2>"History of post #{number}"</h2>
        <button class="small end" on.click={on.close()}>"Close"</button>
      </div>
      if page_count > 1 {
        <Pagination page={@page} page_count={page_count} on.change={@page = value}/>
      }
      if @history is some(versions) {
        for i, version in versions {
          <div class="card post">
            verb = if version.revision == 1 { "Posted" } else { "Edited" }
            <header>
              <small class="muted">"{verb} {locale.date_time(version.written_at)}"</small>
              if version.is_reported_by_me { <ReportedMark/> }
            </header>
            if i == 0 {
              <WholeWording wording={version.wording}/>
            } else {
              <Changes before={versions[i - 1].wording} after={version.wording}/>
            }
          </div>
        }
      }
    </div>
  </dialog.Dialog>
}
