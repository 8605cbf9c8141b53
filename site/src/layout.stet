// The frame around every screen.
import icons { Icon }
import router
import widgets/dialog
import widgets/toasts
import ../../src/account { Me }
import ../../src/overview
import ./channel_picker { home_link }
import ./sign_in { SignInAgain }

pub view Layout(children: view()) {
  live me = await Server.account.me()

  task live { await Server.follow_changes() }

  <title>"Another Way to Apply"</title>
  if Server.session_ended { <SignInAgain/> }

  // An invisible screen keeps its typing and its scroll position.
  <div class="shell" class.signed-out={Server.session_ended}>
    <header>
      <a class="brand" href={home_link()}><Icon name={icons.signpost}/>"Another Way to Apply"</a>
      if @me is some(me) { <Navigation me={me}/> }
      <div class="row">
        if @me is some(me) {
          <a href="/account">{me.name}</a>
        } else {
          <a href="/desk">"Staff sign-in"</a>
        }
      </div>
    </header>
    <main class="flow">children()</main>
  </div>
  <dialog.ConfirmDialog/>
  <toasts.ToastList/>

  // The last title wins, and the screen's may be private.
  if Server.session_ended { <title>"Sign in again"</title> }
}

view Navigation(me: Me) {
  <nav aria-label="Main">
    <NavLink href={home_link()} sections={["", "tasks"]}><Icon name={icons.route}/>"Tasks"</NavLink>
    <NavLink href="/desk" sections={["desk"]}><Icon name={icons.clipboard_check}/>"Desk"</NavLink>
    if me.is_editor {
      <NavLink href="/editor" sections={["editor"]}>
        <Icon name={icons.gauge}/>"Overview"<BlockedCount/>
      </NavLink>
      <NavLink href="/services" sections={["services"]}>
        <Icon name={icons.building_2}/>"Services"
      </NavLink>
      <NavLink href="/people" sections={["people"]}><Icon name={icons.users}/>"People"</NavLink>
    }
  </nav>
}

// The link is marked as current while the address begins with one of `sections`.
view NavLink(sections: List<Text>, children: view(), ...a) {
  live is_current = sections.has(router.segments().first() else "")

  <a aria-current={if @is_current { "page" }} ...>
    children()
  </a>
}

view BlockedCount() {
  live blocked = Server.overview.blocked()

  if @blocked is some(blocked) and not blocked.is_empty() {
    <span class="badge danger">"{blocked.size}"<span class="sr-only">" with no route"</span></span>
  }
}

// An input and its label. If what's typed is refused, Stet puts the reason after the label, inside
// the div.
pub view Field(label: Str, ...input) {<div><label>{label} <input .../></label></div>}
