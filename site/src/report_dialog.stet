// The form that reports a post, and the mark that a reporter then sees.
import icons { Icon }
import widgets/dialog
import widgets/toasts
import ../../share/reasons { Reason }
import ../../src/decision { SeenPost }
import ../../src/reporting

// `seen` is the wording that was on the screen when this was opened.
pub view ReportDialog(thread_id: Int, seen: SeenPost, is_edited: Bool, on.close) {
  <dialog.Dialog aria-label="Report" on.close={on.close()}>
    <form
      key={seen.number}
      on.submit={
        await Server.reporting.file(thread_id, seen, form)
        toasts.show("Your report has been sent.")
        on.close()
      }
    >
      <hgroup>
        <h2>"Report post #{seen.number}"</h2>
        <p>"This goes to the moderators. The post's author isn't told who sent it."</p>
      </hgroup>
      <div>
        <label>
          "Reason"
          <select name="reason" required autofocus>
            <option value="">"Choose one"</option>
            for reason in Reason.all {
              <option value={reason.name}>{reason.label}</option>
            }
          </select>
        </label>
      </div>
      <div>
        <label>
          "Note" <textarea name="note" aria-label="Note"></textarea>
          <small>"Optional, and up to 500 characters."</small>
        </label>
      </div>
      <footer>
        <button class="primary">"Send report"</button>
        <button type="button" on.click={on.close()}>"Cancel"</button>
      </footer>
      if is_edited {
        <p class="muted" role="status">
          "The post has just been edited. Your report is about the wording that you saw."
        </p>
      }
    </form>
  </dialog.Dialog>
}

pub view ReportedMark() {
  <span class="badge reported-mark"><Icon name={icons.flag}/>"You reported this"</span>
}
