// The frame around every screen.
import icons { Icon }
import router
import widgets/dialog
import widgets/toasts
import ../../src/account { Me }
import ./sign_in { SignInAgain }

pub view Layout(children: view()) {
  live me = await Server.account.me()

  task live { await Server.follow_changes() }

  <title>"Another Way to Apply"</title>
  if Server.session_ended { <SignInAgain/> }

  // An invisible screen keeps its typing and its scroll position.
  <div class="shell" class.signed-out={Server.session_ended}>
    <header>
      <a class="brand" href="/"><Icon name={icons.signpost}/>"Another Way to Apply"</a>
      <Navigation me={@me}/>
      <div class="row">
        <a class="account-link" href="/account">{@me?.name else "Staff sign-in"}</a>
      </div>
    </header>
    <main class="flow">children()</main>
  </div>
  <dialog.ConfirmDialog/>
  <toasts.ToastList/>

  // The last title wins, and the screen's may be private.
  if Server.session_ended { <title>"Sign in again"</title> }
}

view Navigation(me: Me?) {
  live section = router.segments().first() else ""

  <nav aria-label="Main">
    if me?.is_editor == true {
      <a href="/services" aria-current={if @section == "services" { "page" }}>
        <Icon name={icons.landmark}/>"Services"
      </a>
      <a href="/people" aria-current={if @section == "people" { "page" }}>
        <Icon name={icons.users}/>"People"
      </a>
    }
  </nav>
}

// An input and its label. If what's typed is refused, Stet puts the reason after the label, inside
// the div.
pub view Field(label: Str, ...input) {<div><label>{label} <input .../></label></div>}
