// What the screens share.
import icons { Icon }
import router
import widgets/dialog
import ../../src/account
import ./sign_in { SignInAgain }
import ./unsaved_taps { UnsavedTaps }

// Goes around every screen.
pub view Layout(children: view()) {
  live me = await Server.account.me()

  task live { await Server.follow_changes() }

  <title>"Long Relay Handoffs"</title>
  if Server.session_ended { <SignInAgain/> }

  // An invisible screen keeps its typing and its scroll position.
  <div class="shell" class.signed-out={Server.session_ended}>
    <header>
      <Brand/>
      <div class="row end"><AccountLinks me={@me}/></div>
    </header>
    children()
    <UnsavedTaps/>
  </div>
  <dialog.ConfirmDialog/>

  // The last title wins, and the screen's may be private.
  if Server.session_ended { <title>"Sign in again"</title> }
}

view AccountLinks(me: account.Me?) {
  if me is some(person) {
    if person.is_director {
      <a class="button ghost" href="/people" aria-label="People">
        <Icon name={icons.users}/><span class="wide-only">"People"</span>
      </a>
    }
    <a class="button ghost" href="/account" aria-label="Your account">
      <Icon name={icons.user}/>
      <span class="wide-only">{person.name}</span>
    </a>
    <SignOutButton/>
  } else if not router.segments().is_empty() {
    // The first screen has the form itself.
    <a class="button" href="/">"Sign in"</a>
  }
}

pub view Brand() {
  <a class="brand" href="/"><Icon name={icons.timer}/><span>"Long Relay Handoffs"</span></a>
}

pub view SignOutButton() {
  <button class="ghost" aria-label="Sign out" on.click={Server.sign_out("/")}>
    <Icon name={icons.log_out}/>
    <span class="wide-only">"Sign out"</span>
  </button>
}

// Goes around a screen that's one narrow column.
pub view FormLayout(children: view()) in Layout { <main class="flow narrow">children()</main> }

// An input and its label. If what's typed is refused, Stet puts the reason after the label, inside
// the div.
pub view Field(label: Str, ...input) {<div><label>{label} <input .../></label></div>}

// The foot of a form that's in a dialog.
pub view FormButtons(action: Str, on.cancel) {
  <footer>
    <button type="button" on.click={on.cancel()}>"Cancel"</button>
    <button class="primary">{action}</button>
  </footer>
}

pub view Bib(number: Int) {
  <span class="bib"><span class="sr-only">"Bib "</span>"{number}"</span>
}
