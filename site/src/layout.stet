// What the screens share.
import avatar { Avatar }
import icons { Icon }
import router
import widgets/dialog
import widgets/menus
import widgets/toasts
import ../../share/tidying { plain }
import ../../share/town
import ../../src/account { Profile }
import ./names { Name }
import ./sign_in { SignInAgain, SignInForm }

var is_signing_in = false

// Opens the sign-in form over the screen, so that the person comes back to what they were reading.
pub fn offer_sign_in() { @is_signing_in = true }

view Layout(children: view()) {
  <title>"Corrections to the Minutes"</title>
  if Server.session_ended { <SignInAgain/> }

  // An invisible screen keeps its typing and its scroll position.
  <div class.signed-out={Server.session_ended}>children()</div>
  <dialog.ConfirmDialog/>
  <toasts.ToastList/>

  // The last title wins, and the screen's may be private.
  if Server.session_ended { <title>"Sign in again"</title> }
}

pub view Shell(children: view()) in Layout {
  live viewer = await Server.account.viewer()
  live section = Text(router.segments().first() else "minutes")

  task live { await Server.follow_changes() }

  <div class="shell">
    <header>
      <a class="brand" href="/"><Icon name={icons.landmark}/>{town.council}</a>
      <nav aria-label="Main">
        <a href="/" aria-current={if @section == "minutes" { "page" }}>
          <Icon name={icons.book_open}/>"Minutes"
        </a>
        if @viewer is not none {
          <a href="/requests" aria-current={if @section == "requests" { "page" }}>
            <Icon name={icons.mail}/>"My requests"
          </a>
        }
        if @viewer?.is_clerk == true {
          <a href="/desk" aria-current={if @section == "desk" { "page" }}>
            <Icon name={icons.feather}/>"Clerk’s desk"
          </a>
        }
      </nav>
      <div class="row">
        if @viewer is some(profile) {
          <AccountMenu profile={profile}/>
        } else {
          <button on.click={offer_sign_in()}>"Sign in or join"</button>
        }
      </div>
    </header>
    children()
  </div>
  if @is_signing_in {
    // A click outside doesn't close this, since people who are joining leave to fetch their code.
    <dialog.AlertDialog
      aria-label="Welcome"
      class="sign-in-dialog"
      on.close={@is_signing_in = false}
    >
      <SignInForm/>
      <button class="ghost icon" aria-label="Close" on.click={@is_signing_in = false}>
        <Icon name={icons.x}/>
      </button>
    </dialog.AlertDialog>
  }
}

view AccountMenu(profile: Profile) {
  <menus.Menu aria-label="Account menu" class="ghost">
    view label() {
      <Avatar name={plain(profile.name)}/>
      <span class="wide-only name"><Name text={profile.name}/></span>
    }
    <menus.MenuLink href="/account">"Your account"</menus.MenuLink>
    if profile.is_clerk { <menus.MenuLink href="/people">"People"</menus.MenuLink> }
    <menus.MenuItem on.click={Server.sign_out("/")}>"Sign out"</menus.MenuItem>
  </menus.Menu>
}

pub view WidePage(children: view()) in Shell { <main class="flow">children()</main> }

pub view NarrowPage(children: view()) in Shell { <main class="flow narrow">children()</main> }

// An input and its label. If what's typed is refused, Stet puts the reason after the label, inside
// the div.
pub view Field(label: Str, ...input) {<div><label>{label} <input .../></label></div>}
