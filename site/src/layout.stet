// What the screens share.
import avatar { Avatar }
import icons { Icon }
import router
import widgets/dialog
import widgets/toasts
import widgets/tooltips
import ../../src/account
import ../../src/doubts
import ./report { ReportDialog }
import ./sign_in { SignInAgain }
import ./throw_away { ThrowAwayDialog }

// Goes around every screen.
pub view Layout(children: view()) {
  <title>"Grid Box Register"</title>
  if Server.session_ended { <SignInAgain/> }

  // An invisible screen keeps its typing and its scroll position.
  <div class.signed-out={Server.session_ended}>children()</div>

  // The last title wins, and the screen's may be private.
  if Server.session_ended { <title>"Sign in again"</title> }
}

// Goes around the screens that need no account.
pub view Doorway(children: view()) in Layout { <main class="flow narrow">children()</main> }

// Goes around the screens that need an account.
pub view Shell(children: view()) in Layout {
  live me = await Server.account.me()
  live notices = await Server.doubts.open()
  live open_doubts = @notices.doubts

  task live { await Server.follow_changes() }

  <div class="shell">
    <header>
      <a class="brand" href="/"><Icon name={icons.microscope}/>"Grid Box Register"</a>
      <nav>
        <a href="/" aria-current={current_if("")}><Icon name={icons.layout_grid}/>"Boxes"</a>
        <a href="/grids" aria-current={current_if("grids")}>
          <Icon name={icons.circle_dot}/>"Grids"
        </a>
        <a href="/doubts" aria-current={current_if("doubts")}>
          <Icon name={icons.flag}/>"Doubts"
          if not @open_doubts.is_empty() { <span class="badge danger">"{@open_doubts.size}"</span> }
        </a>
        <a href="/history" aria-current={current_if("history")}>
          <Icon name={icons.scroll_text}/>"History"
        </a>
        if @me.is_manager {
          <a href="/people" aria-current={current_if("people")}>
            <Icon name={icons.users}/>"People"
          </a>
        }
      </nav>
      <div class="row">
        <a class="me" href="/account" aria-label="Your account">
          <Avatar name={@me.name}/>
          <span class="wide-only">{@me.name}</span>
        </a>
        <button class="ghost small" on.click={Server.sign_out("/")}>"Sign out"</button>
      </div>
    </header>
    <main class="flow">children()</main>
  </div>
  <ReportDialog/>
  <ThrowAwayDialog/>
  <toasts.ToastList/>
  <tooltips.Tooltips/>
  <dialog.ConfirmDialog/>
}

fn current_if(section: Str) -> Literal? {
  if (router.segments().first() else "") == section { "page" } else { none }
}

// An input and its label. If what's typed is refused, Stet puts the reason after the label, inside
// the div.
pub view Field(label: Str, ...input) {<div><label>{label} <input .../></label></div>}

pub view NoteField(label: Str, ...textarea) {
  <div><label>{label} <textarea required ...></textarea></label></div>
}

// The buttons at the end of a dialog's form.
pub view FormButtons(accept: Str, is_destructive: Bool = false, is_ready: Bool = true, on.cancel) {
  <footer>
    <button type="button" on.click={on.cancel()}>"Cancel"</button>
    <button class={if is_destructive { "danger" } else { "primary" }} disabled={not is_ready}>
      {accept}
    </button>
  </footer>
}
