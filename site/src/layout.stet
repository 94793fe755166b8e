// What the screens share.
import avatar { Avatar }
import icons { Icon }
import router
import widgets/dialog
import widgets/menus
import widgets/toasts
import ../../src/account { Me }
import ./sign_in { SignInAgain }
import ./tomato { Tomato }
import ../../src/rulings
import ../../src/weighing

// Goes around every screen, including a visitor's.
pub view Layout(children: view()) {
  <title>"Three Weighings"</title>
  if Server.session_ended { <SignInAgain/> }

  // An invisible screen keeps its typing and its scroll position.
  <div class.signed-out={Server.session_ended}>
    children()
    <dialog.ConfirmDialog/>
    <toasts.ToastList/>
  </div>

  // The last title wins, and the screen's may be private.
  if Server.session_ended { <title>"Sign in again"</title> }
}

// Goes around the screens that need an account.
pub view Shell(children: view()) in Layout {
  live me = await Server.account.me()

  // This brings other people's weighings, and the countdown.
  task live { await Server.follow_changes() }

  <div class="shell">
    <header>
      <a class="brand" href="/"><Tomato/>"Three Weighings"</a>
      <nav aria-label="Main">
        <a href="/" aria-current={current_if("")}><Icon name={icons.trophy}/>"Contest"</a>
        if @me.may_weigh { <ScaleLink/> }
        if @me.may_organize { <ProtestsLink/> }
        <a href="/seasons" aria-current={current_if("seasons")}>
          <Icon name={icons.calendar}/>"Seasons"
        </a>
        if @me.may_organize {
          <a href="/people" aria-current={current_if("people")}>
            <Icon name={icons.users}/>"People"
          </a>
        }
      </nav>
      <AccountMenu me={@me}/>
    </header>
    children()
  </div>
}

fn current_if(section: Str) -> Literal? {
  if (router.segments().first() else "") == section { "page" } else { none }
}

// An attempt that no steward notices becomes a zero, so the count shows on every screen.
view ScaleLink() {
  live desk = Server.weighing.desk()
  live count = @desk.map(found => found.waiting.count(waiting => waiting.refusal is none)) else 0

  <a href="/scale" aria-current={current_if("scale")}>
    <Icon name={icons.scale}/>
    <span>"Scale"<WaitingCount count={@count}/></span>
  </a>
}

// Likewise, a protest that no organizer notices lapses.
view ProtestsLink() {
  live docket = Server.rulings.docket()

  <a href="/protests" aria-current={current_if("protests")}>
    <Icon name={icons.flag}/>
    <span>"Protests"<WaitingCount count={@docket?.size else 0}/></span>
  </a>
}

view WaitingCount(count: Int) {
  if count > 0 {
    <span class="waiting-count">"{count}"<span class="sr-only">" waiting"</span></span>
  }
}

view AccountMenu(me: Me) {
  <div class="row">
    <menus.Menu class="ghost" aria-label="Your account">
      view label() {
        <Avatar name={me.name}/>
        <span class="wide-only">{me.name}</span>
      }
      <menus.MenuLink href="/account">"Name and password"</menus.MenuLink>
      <menus.MenuItem on.click={Server.sign_out("/")}>"Sign out"</menus.MenuItem>
    </menus.Menu>
  </div>
}

// An input and its label. If what's typed is refused, Stet puts the reason after the label, inside
// the div.
pub view Field(label: Str, ...input) {<div><label>{label} <input .../></label></div>}

// The same, for a reason or a reply.
pub view RemarkField(label: Str, ...textarea) {
  <div><label>{label} <textarea required .../><small>"Up to 200 characters"</small></label></div>
}
