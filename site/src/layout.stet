// The frames that go around the screens.
import avatar { Avatar }
import drafts
import icons { Icon }
import router
import widgets/dialog
import widgets/toasts
import ../../src/account
import ./sign_in { SignInAgain }

// Goes around every screen.
pub view Layout(children: view()) {
  <title>"Herd Book"</title>
  if Server.session_ended { <SignInAgain/> }

  // An invisible screen keeps its typing and its scroll position.
  <div class.signed-out={Server.session_ended}>children()</div>

  // The last title wins, and the screen's may be private.
  if Server.session_ended { <title>"Sign in again"</title> }
}

// Goes around the screens that need no account.
pub view VisitorLayout(children: view()) in Layout { <Doorway>children()</Doorway> }

pub view Doorway(children: view()) {
  <div class="doorway">
    <aside>
      <p class="wordmark"><Icon name={icons.book_marked}/>"Herd Book"</p>
      <p>
        "The official record of the breed's ancestry. Every calf's parents are checked against its DNA, and its share of the breed is worked out exactly."
      </p>
    </aside>
    <main class="stack">children()</main>
  </div>
}

// Goes around the screens for people who are signed in.
pub view Shell(children: view()) in Layout {
  live me = await Server.account.me()

  task live { await Server.follow_changes() }

  <div class="shell">
    <header>
      <a class="brand" href="/"><Icon name={icons.book_marked}/>"Herd Book"</a>
      <nav>
        <a href="/" aria-current={current_in("applications")}>
          <Icon name={icons.inbox}/>"Applications"
        </a>
        <a href="/book" aria-current={current_in("book")}>
          <Icon name={icons.book_open}/>"The book"
        </a>
        if @me.is_registrar {
          <a href="/people" aria-current={current_in("people")}>
            <Icon name={icons.users}/>
            "People"
          </a>
        }
      </nav>
      <div class="row no-print">
        <a class="me" href="/account" aria-label="Your account">
          <Avatar name={@me.name}/>
          <span class="wide-only">{@me.name} <small>{@me.role.name}</small></span>
        </a>
        <button class="ghost small" on.click={Server.sign_out("/")}>"Sign out"</button>
      </div>
    </header>
    <main class="flow">
      children()
      <drafts.UnsavedDrafts/>
    </main>
  </div>
  <dialog.ConfirmDialog/>
  <toasts.ToastList/>
}

// Marks the link to the part of the app that's open.
fn current_in(section: Str) -> Literal? {
  if (router.segments().first() else "applications") == section { "page" } else { none }
}

// An input and its label. If what's typed is refused, Stet puts the reason after the label, inside
// the div.
pub view Field(label: Str, ...input) {<div><label>{label} <input .../></label></div>}
