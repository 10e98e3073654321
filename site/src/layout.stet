// What the screens share.
import avatar { Avatar }
import icons { Icon }
import router
import widgets/dialog
import widgets/toasts
import widgets/tooltips
import ../../src/account
import ../../src/patrol
import ./sign_in { SignInAgain }

// Goes around every screen, including the sign-in form.
pub view Layout(children: view()) {
  <title>"Lantern"</title>
  if Server.session_ended { <SignInAgain/> }

  // An invisible screen keeps its typing and its scroll position.
  <div class.signed-out={Server.session_ended}>children()</div>

  // The last title wins, and the screen's may be private.
  if Server.session_ended { <title>"Sign in again"</title> }
}

// Goes around the screens that need an account.
pub view Shell(children: view()) in Layout {
  live name = await Server.account.my_name()
  live is_moderator = await Server.account.is_moderator()
  live section = router.segments().first() else "threads"

  task live { await Server.follow_changes() }

  <div class="shell">
    <header>
      <a class="brand" href="/"><Icon name={icons.flame}/>"Lantern"</a>
      <nav>
        <a href="/" aria-current={if @section == "threads" { "page" }}>
          <Icon name={icons.messages_square}/>"Forum"
        </a>
        if @is_moderator { <ModeratorLinks section={@section}/> }
      </nav>
      <div class="row">
        <a class="account-link" href="/account" aria-label="Your account">
          <Avatar name={@name}/><span class="wide-only">{@name}</span>
        </a>
        <button class="ghost small" on.click={Server.sign_out("/")}>"Sign out"</button>
      </div>
    </header>
    children()
    <dialog.ConfirmDialog/>
    <toasts.ToastList/>
    <tooltips.Tooltips/>
  </div>
}

view ModeratorLinks(section: Str) {
  live for_me = Server.patrol.count_for_me()

  <a href="/patrol" aria-current={if section == "patrol" { "page" }}>
    <Icon name={icons.shield_check}/>"Patrol"
    if @for_me is some(count) and count > 0 {
      <span class="badge warning patrol-count">{count}</span>
    }
  </a>
  <a href="/log" aria-current={if section == "log" { "page" }}>
    <Icon name={icons.scroll_text}/>"Log"
  </a>
  <a href="/people" aria-current={if section == "people" { "page" }}>
    <Icon name={icons.users}/>"People"
  </a>
}

pub view WidePage(children: view()) in Shell { <main class="flow">children()</main> }
pub view ReadingPage(children: view()) in Shell { <main class="flow reading">children()</main> }
pub view NarrowPage(children: view()) in Shell { <main class="flow narrow">children()</main> }
pub view VisitorPage(children: view()) in Layout { <main class="flow narrow">children()</main> }

// An input and its label. If what's typed is refused, Stet puts the reason after the label, inside
// the div.
pub view Field(label: Str, ...input) {<div><label>{label} <input .../></label></div>}
