// What the screens share.
import avatar { Avatar }
import icons { Icon }
import router
import widgets/dialog
import widgets/toasts
import ../../src/account
import ../../src/queue
import ./sign_in { SignInAgain }

// Goes around every screen.
pub view Layout(children: view()) {
  <title>"Clausebook"</title>
  if Server.session_ended { <SignInAgain/> }

  // An invisible screen keeps its typing and its scroll position.
  <div class.signed-out={Server.session_ended}>children()</div>
  <dialog.ConfirmDialog/>
  <toasts.ToastList/>

  // The last title wins, and the screen's may be private.
  if Server.session_ended { <title>"Sign in again"</title> }
}

// Goes around the screens that need no account.
pub view VisitorLayout(children: view()) in Layout {
  <main class="flow narrow">children()</main>
}

// Goes around the screens that need an account.
pub view Shell(children: view()) in Layout {
  live name = await Server.account.my_name()
  live is_lawyer = await Server.account.is_lawyer()

  task live { await Server.follow_changes() }

  <div class="shell">
    <header>
      <a class="brand wordmark" href="/"><Icon name={icons.scale}/>"Clausebook"</a>
      <nav>
        <NavLink section="contracts" href="/"><Icon name={icons.file_text}/>"Contracts"</NavLink>
        if @is_lawyer { <QueueLink/> }
        <NavLink section="book" href="/book"><Icon name={icons.book_open}/>"Clause book"</NavLink>
        if @is_lawyer {
          <NavLink section="people" href="/people"><Icon name={icons.users}/>"People"</NavLink>
        }
      </nav>
      <div class="row">
        <a class="account-link" href="/account" aria-label="Your account">
          <Avatar name={@name}/><span class="wide-only">{@name}</span>
        </a>
        <button class="ghost small" on.click={Server.sign_out("/")}>"Sign out"</button>
      </div>
    </header>
    <main class="flow">children()</main>
  </div>
}

view QueueLink() {
  live requests = Server.queue.list()

  <NavLink section="queue" href="/queue">
    <Icon name={icons.inbox}/>"To review"
    if @requests is some(waiting) and not waiting.is_empty() {
      <span class="badge warning">"{waiting.size}"</span>
    }
  </NavLink>
}

// `section` is the first segment of the addresses at which this link is the current one.
view NavLink(section: Str, children: view(), ...a) {
  live is_current = (router.segments().first() else "contracts") == section

  <a aria-current={if @is_current { "page" }} ...>
    children()
  </a>
}

// An input and its label. If what's typed is refused, Stet puts the reason after the label, inside
// the div.
pub view Field(label: Str, ...input) {<div><label>{label} <input .../></label></div>}
