// What the screens share.
import avatar { Avatar }
import drafts
import icons { Icon }
import router
import widgets/dialog
import widgets/menus
import widgets/toasts
import widgets/tooltips
import ../../share/chao2 { Counts }
import ../../src/account
import ./leaves { Leaves }
import ./sign_in { SignInAgain }

// Goes around every screen.
pub view Layout(children: view()) {
  <title>"What We Haven't Found Yet"</title>
  if Server.session_ended { <SignInAgain/> }

  // An invisible screen keeps its typing and its scroll position.
  <div class.signed-out={Server.session_ended}>children()</div>

  // The last title wins, and the screen's may be private.
  if Server.session_ended { <title>"Sign in again"</title> }
}

// Goes around the screens that a visitor can see.
pub view VisitorLayout(children: view()) in Layout { <Porch>children()</Porch> }

pub view Porch(children: view()) {
  <div class="porch">
    <aside>
      <p class="title">"What We Haven't Found Yet"</p>
      <p>
        "Pool the species that you find in the park, and see where the most is left to discover."
      </p>
      <Leaves counts={Counts { outings: 6, found: 26, once: 11, twice: 3 }}/>
    </aside>
    <main class="stack">children()</main>
  </div>
}

// Goes around the screens that need an account.
pub view Shell(children: view()) in Layout {
  live name = await Server.account.my_name()
  live is_leader = await Server.account.is_leader()

  task live { await Server.follow_changes() }

  <div class="shell">
    <header>
      <a class="brand" href="/">
        <Icon name={icons.binoculars}/><span>"What We Haven't Found Yet"</span>
      </a>
      <Sections is_leader={@is_leader}/>
      <div class="row"><AccountMenu name={@name} is_leader={@is_leader}/></div>
    </header>
    <main class="flow"><drafts.UnsavedDrafts/> children()</main>
  </div>
  <dialog.ConfirmDialog/>
  <toasts.ToastList/>
  <tooltips.Tooltips/>
}

view Sections(is_leader: Bool) {
  <nav>
    <Section href="/"><Icon name={icons.trees}/>"Park"</Section>
    <Section href="/send"><Icon name={icons.list_plus}/>"Send a list"</Section>
    <Section href="/outings"><Icon name={icons.footprints}/>"Outings"</Section>
    <Section href="/species"><Icon name={icons.bird}/>"Species"</Section>
    if is_leader {
      <Section href="/tidy"><Icon name={icons.tags}/>"Tidy names"</Section>
    }
  </nav>
}

view Section(href: Href, children: view()) {
  live is_current = "/{router.segments().first() else ""}" == "{href}"

  <a href={href} aria-current={if @is_current { "page" }}>
    children()
  </a>
}

view AccountMenu(name: Str, is_leader: Bool) {
  <menus.Menu aria-label="Account menu" class="ghost icon">
    view label() { <Avatar name={name}/> }
    if is_leader {
      <menus.MenuLink href="/setup">"Set up the park"</menus.MenuLink>
      <menus.MenuLink href="/people">"People"</menus.MenuLink>
    }
    <menus.MenuLink href="/account">"Your account"</menus.MenuLink>
    <menus.MenuItem on.click={Server.sign_out("/")}>"Sign out"</menus.MenuItem>
  </menus.Menu>
}

// An input and its label. If what's typed is refused, Stet puts the reason after the label, inside
// the div.
pub view Field(label: Str, ...input) {<div><label>{label} <input .../></label></div>}
