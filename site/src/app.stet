// The page. Each screen is a view with an address. To add one, write it in a file of its own and
// import that file here.
import calls { CallError }
import site
import widgets/dialog
import ../../src/deciding
import ./account_screen
import ./forum_screen
import ./layout { Layout }
import ./log_screen
import ./new_thread_screen
import ./open_run { OpenRun, end_of }
import ./patrol_screen
import ./people_screen
import ./presses
import ./reset_screens
import ./run_screen
import ./sign_in { SignInForm }
import ./thread_screen
import ./viewport { BrowserViewport, Viewport }

with Viewport = BrowserViewport {}

// A Clear names only the ticked wordings of an open run whose ends have been in the window, and the
// reports that are above those ends. Only the run's screen can send one.
claim before Server.deciding.clear(thread_id, wordings, reports) {
  any OpenRun.named(shown) returned named {
    thread_id == shown.thread_id
      and (every post in named { shown.has_ticked(post) and shown.ends_seen.has(end_of(post)) })
      and (every seen in wordings {
        any post in named {
          post.number == seen.number and post.revision == seen.revision
        }
      })
      and every seen in reports {
        any post in named {
          any report in post.reports { report.seen == seen }
        }
      }
  }
}

claim never uses deciding.clear except [presses.clear]
claim never uses presses.clear except [run_screen.RunScreen]

// A wording that a press doesn't name is only hidden once the moderator has agreed to that.
claim before Server.deciding.hide(_, _, _, even_if_edited) {
  not even_if_edited or dialog.confirm returned true
}

// The page's settings, which an ordinary app leaves as they are.
const config = site.Config {}

// This takes a screen's place if there's no such address, or if a query that the screen awaits is
// refused.
view ErrorPage(error: CallError) at else in Layout {
  // If a session has just ended, the layout is already offering a sign-in.
  if error.kind is :signed_out and not Server.session_ended {
    <main class="flow narrow"><SignInForm/></main>
  } else {
    <main class="flow narrow">
      <h1>{error.message}</h1>
      <a href="/">"Go to the forum"</a>
    </main>
  }
}
