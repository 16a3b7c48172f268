// What the screens share.
import avatar { Avatar }
import icons { Icon }
import locale
import router
import widgets/dialog
import ../../share/units { Hours, Kilowatts, kw }
import ../../src/account { Me }
import ../../src/shown_request { ShownRequest }
import ./sign_in { SignInAgain }

// Goes around every screen.
pub view Layout(children: view()) {
  <title>"Who Has Powered Down"</title>
  if Server.session_ended { <SignInAgain/> }

  // An invisible screen keeps its typing and its scroll position.
  <div class.signed-out={Server.session_ended}>children()</div>
  <dialog.ConfirmDialog/>

  // The last title wins, and the screen's may be private.
  if Server.session_ended { <title>"Sign in again"</title> }
}

// Goes around the screens that work without an account.
pub view Narrow(children: view()) in Layout { <main class="flow narrow">children()</main> }

// Goes around the screens that need an account.
pub view Shell(children: view()) in Layout {
  live me = await Server.account.me()

  task live { await Server.follow_changes() }

  <div class="shell">
    <header>
      <a class="brand" href="/"><Icon name={icons.power}/>"Who Has Powered Down"</a>
      <Navigation me={@me}/>
      <div class="row">
        <a href="/account" aria-label="Your account"><Avatar name={@me.name}/></a>
        <button class="ghost small" on.click={Server.sign_out("/")}>"Sign out"</button>
      </div>
    </header>
    <main class="flow">children()</main>
  </div>
}

view Navigation(me: Me) {
  live path = router.segments()
  live is_own_building = me.buildings.any(building => @path.get(1) == building.id)
  live section: Text = if @is_own_building { "mine" } else { @path.first() else "" }

  <nav>
    <a href="/" aria-current={if @section == "" { "page" }}>
      <Icon name={icons.zap}/>"Roll call"
    </a>
    if me.buildings.first() is some(own) {
      <a href="/buildings/{own.id}" aria-current={if @section == "mine" { "page" }}>
        <Icon name={icons.plug}/>"My building"
      </a>
    }
    if me.takes_part {
      <a href="/buildings" aria-current={if @section == "buildings" { "page" }}>
        <Icon name={icons.building_2}/>"Buildings"
      </a>
      <a href="/events" aria-current={if @section == "events" { "page" }}>
        <Icon name={icons.calendar}/>"History"
      </a>
    }
    if me.is_operator {
      <a href="/people" aria-current={if @section == "people" { "page" }}>
        <Icon name={icons.users}/>"People"
      </a>
    }
  </nav>
}

// A building's name, which is a link for those who may open it.
pub view BuildingName(me: Me, id: Str, name: Str) {
  is_mine = me.buildings.any(building => building.id == id)

  if is_mine or me.is_operator { <a href="/buildings/{id}">{name}</a> } else { {name} }
}

// The start of a row: an item, its size and its limit, with small print under them.
pub view ItemText(name: Str, power: Kilowatts, limit: Hours?, children: view()) {
  <div class="item-text">
    <p>
      <strong>{name}</strong>" "<span class="power">{kw(power)}</span>
      if limit is some(hours) { " "<span class="limit">{up_to(hours)}</span> }
    </p>
    <small>children()</small>
  </div>
}

pub fn up_to(limit: Hours) -> Text { "for up to {limit.with_noun("hour", "hours")}" }

pub view Due(request: ShownRequest) {
  due = request.due else return

  <span class="due">
    "Due {locale.date_time(due, :month_and_day)}"
    if request.is_overdue { " "<span class="badge danger">"Overdue"</span> }
  </span>
}

pub view FormDialog(title: Str, on.close, children: view()) {
  <dialog.Dialog class="form-dialog" aria-labelledby="dialog-title" on.close={on.close()}>
    <h2 id="dialog-title">{title}</h2>
    children()
  </dialog.Dialog>
}

pub view FormButtons(submit: Str, on.cancel) {
  <footer>
    <button type="button" on.click={on.cancel()}>"Cancel"</button>
    <button class="primary">{submit}</button>
  </footer>
}

// An input and its label. If what's typed is refused, Stet puts the reason after the label, inside
// the div.
pub view Field(label: Str, ...input) {<div><label>{label} <input .../></label></div>}

pub fn percent(part: Int, whole: Int) -> F64 {
  if whole == 0 { 0.0 } else { 100.0 * F64(part) / F64(whole) }
}
