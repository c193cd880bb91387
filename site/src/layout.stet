// What the screens share.
import avatar { Avatar }
import icons { Icon }
import widgets/dialog
import widgets/toasts
import ../../src/account
import ./sign_in { SignInAgain }

// Goes around every screen.
pub view Layout(children: view()) {
  <title>"Slack Water"</title>
  if Server.session_ended { <SignInAgain/> }

  // An invisible screen keeps its typing and its scroll position.
  <div class.signed-out={Server.session_ended}>children()</div>
  <dialog.ConfirmDialog/>
  <toasts.ToastList/>

  // The last title wins, and the screen's may be private.
  if Server.session_ended { <title>"Sign in again"</title> }
}

// Goes around a form for visitors.
pub view Narrow(children: view()) in Layout { <main class="flow narrow">children()</main> }

// Goes around the screens that need an account, but aren't about one trip.
pub view Shell(children: view()) in Layout {
  live name = await Server.account.my_name()

  <Frame user_name={@name}>children()</Frame>
}

// The bar along the top, and a screen that follows other people's changes.
pub view Frame(user_name: Str, links: view() = view() {}, children: view()) {
  task live { await Server.follow_changes() }

  <div class="shell">
    <header>
      <a class="brand" href="/"><Icon name={icons.kayak}/>"Slack Water"</a>
      links()
      <div class="row end">
        <a href="/account" class="row account" aria-label="Your account">
          <Avatar name={user_name}/>
          <span class="wide-only">{user_name}</span>
        </a>
        <button class="ghost small" on.click={Server.sign_out("/")}>"Sign out"</button>
      </div>
    </header>
    <main class="flow">children()</main>
  </div>
}

// An input and its label. If what's typed is refused, Stet puts the reason after the label, inside
// the div.
pub view Field(label: Str, ...input) {<div><label>{label} <input .../></label></div>}

// Stands in for something that isn't there yet, and says what to do about it.
pub view Empty(title: Str, children: view()) {
  <div class="empty">
    <Icon name={icons.waves}/>
    <h3>{title}</h3>
    children()
  </div>
}
