// Every wording that a post has had, for its author and the moderators.
import icons { Icon }
import locale
import widgets/dialog
import ../../src/threads
import ./post_parts { Changes, WholeWording }

pub view HistoryButton(thread_id: Int, number: Int) {
  var is_open = false

  <button class="ghost small" aria-label="History of post {number}" on.click={@is_open = true}>
    <Icon name={icons.history}/>"History"
  </button>
  if @is_open {
    <HistoryDialog thread_id={thread_id} number={number} on.close={@is_open = false}/>
  }
}

view HistoryDialog(thread_id: Int, number: Int, on.close) {
  live history = Server.threads.history(thread_id, number)

  <dialog.Dialog aria-label="History" style.width="44rem" on.close={on.close()}>
    <div class="stack">
      <div class="row">
        <h2>"History of post #{number}"</h2>
        <button class="small end" on.click={on.close()}>"Close"</button>
      </div>
      if @history is some(versions) {
        for i, version in versions key i {
          <div class="card post">
            when = locale.date_time(version.written_at)
            if i == 0 {
              <small class="muted">"Posted {when}"</small>
              <WholeWording wording={version.wording}/>
            } else {
              <small class="muted">"Edited {when}"</small>
              <Changes before={versions[i - 1].wording} after={version.wording}/>
            }
          </div>
        }
      }
    </div>
  </dialog.Dialog>
}
