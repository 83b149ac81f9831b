// The frames that go around the screens.
import icons { Icon }
import router
import widgets/dialog
import widgets/toasts
import ../../src/account
import ./sign_in { SignInAgain }

// Goes around every screen.
pub view Layout(children: view()) {
  <title>"The Plucking Crew's Rounds"</title>
  if Server.session_ended { <SignInAgain/> }

  // An invisible screen keeps its typing and its scroll position.
  <div class.signed-out={Server.session_ended}>children()</div>

  // The last title wins, and the screen's may be private.
  if Server.session_ended { <title>"Sign in again"</title> }
}

// Goes around the screens that need no account.
pub view Gate(children: view()) in Layout {
  <main class="flow narrow">children()</main>
}

// Goes around the screens that need an account.
pub view Shell(children: view()) in Layout {
  live me = await Server.account.me()

  task live { await Server.follow_changes() }

  <div class="shell">
    <header>
      <a class="brand" href="/"><Icon name={icons.leaf}/>"Plucking Rounds"</a>
      if @me.sees_all_plots { <StaffNav me={@me}/> }
      <div class="row">
        <a class="account-link" href="/account">{@me.name}</a>
        <button class="ghost small" on.click={Server.sign_out("/")}>"Sign out"</button>
      </div>
    </header>
    <main class="flow">children()</main>
  </div>
  <dialog.ConfirmDialog/>
  <toasts.ToastList/>
}

// A farmer has just one screen to start from, and so needs no menu.
view StaffNav(me: account.Me) {
  <nav aria-label="Main">
    if me.may_manage {
      <NavLink section="office"><Icon name={icons.book_open}/>"Office"</NavLink>
    }
    <NavLink section="crew"><Icon name={icons.clipboard_list}/>"Crew"</NavLink>
    <NavLink section="plots"><Icon name={icons.land_plot}/>"Plots"</NavLink>
    if me.has_plots {
      <NavLink section="my-plots"><Icon name={icons.sprout}/>"Mine"</NavLink>
    }
    if me.may_manage {
      <NavLink section="people"><Icon name={icons.users}/>"People"</NavLink>
      <NavLink section="settings"><Icon name={icons.settings}/>"Settings"</NavLink>
    }
  </nav>
}

view NavLink(section: Str, children: view()) {
  <a href="/{section}" aria-current={if router.segments().first() == section { "page" }}>
    children()
  </a>
}

// An input and its label. If what's typed is refused, Stet puts the reason after the label, inside
// the div.
pub view Field(label: Str, ...input) {<div><label>{label} <input .../></label></div>}
