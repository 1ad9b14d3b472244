// The frames that go around the screens.
import avatar { Avatar }
import drafts
import icons { Icon }
import router
import widgets/dialog
import widgets/toasts
import widgets/tooltips
import ../../share/catalog { Entry }
import ../../src/account
import ../../src/submissions
import ./section_tabs { SectionTabs, Tab }
import ./sign_in { SignInAgain }

// Goes around every screen.
pub view Layout(children: view()) {
  <title>"Market Measures"</title>
  if Server.session_ended { <SignInAgain/> }

  // An invisible screen keeps its typing and its scroll position.
  <div class.signed-out={Server.session_ended}>children()</div>
  <dialog.ConfirmDialog/>
  <toasts.ToastList/>
  <tooltips.Tooltips/>

  // The last title wins, and the screen's may be private.
  if Server.session_ended { <title>"Sign in again"</title> }
}

pub view VisitorLayout(children: view()) in Layout { <Doorway>children()</Doorway> }

// Goes around the forms that a visitor can use.
pub view Doorway(children: view()) {
  <div class="doorway">
    <aside>
      <p class="brand"><Icon name={icons.scale}/>"Market Measures"</p>
      <p class="pitch">"Sold by the tin, heap or sack. Compared by the kilogram."</p>
      <p class="wide-only">
        "A price book for Ghana's food markets, which shows the weighings behind every figure."
      </p>
    </aside>
    <main class="stack">children()</main>
  </div>
}

// Goes around the screens that need an account.
pub view Shell(children: view()) in Layout {
  live me = await Server.account.me()
  live to_do = await Server.submissions.count_for_me()

  task live { await Server.follow_changes() }

  <div class="shell side">
    <header>
      <a class="brand" href="/"><Icon name={icons.scale}/>"Market Measures"</a>
      <nav aria-label="Main">
        <NavLink href="/" sections={["", "crops"]}><Icon name={icons.chart_bar}/>"Book"</NavLink>
        <NavLink href="/prices" sections={["prices"]}><Icon name={icons.tags}/>"Prices"</NavLink>
        if @me.may_record {
          <NavLink href="/record" sections={["record"]}>
            <Icon name={icons.notebook_pen}/>"Record"
          </NavLink>
        }
        <NavLink
          href={if @to_do > 0 { "/measurements/waiting" } else { "/measurements" }}
          sections={["measurements"]}
        >
          <Icon name={icons.weight}/>"Weighings"
          if @to_do > 0 {
            <span class="badge warning" aria-label="{@to_do} waiting for you">"{@to_do}"</span>
          }
        </NavLink>
        <NavLink href="/lists" sections={["lists", "borrowing", "seasons", "people", "account"]}>
          <Icon name={icons.settings}/>"Settings"
        </NavLink>
      </nav>
      <a class="row me" href="/account" aria-label="Your account">
        <Avatar name={@me.name}/>
        <span class="wide-only">{@me.name}<small>{@me.role.name}</small></span>
      </a>
    </header>
    <main class="flow">
      children()
      <drafts.UnsavedDrafts/>
    </main>
  </div>
}

// It's marked as current while the address begins with one of `sections`.
view NavLink(sections: [Str], children: view(), ...a) {
  live is_current = sections.has(router.segments().first() else "")

  <a aria-current={if @is_current { "page" }} ...>
    children()
  </a>
}

pub view Measuring(children: view()) in Shell {
  live me = await Server.account.me()
  live tabs = [Tab.approved, :waiting, :missing].filter(tab => tab != :waiting or @me.may_record)

  <h1>"Weighings and counts"</h1>
  <SectionTabs items={@tabs}>children()</SectionTabs>
}

pub view Settings(children: view()) in Shell {
  live me = await Server.account.me()
  live tabs = [Tab.lists, :borrowing, :seasons, :people, :account].filter(
    tab => tab != :people or @me.may_supervise
  )

  <header>
    <h1>"Settings"</h1>
    <button on.click={Server.sign_out("/")}><Icon name={icons.log_out}/>"Sign out"</button>
  </header>
  <SectionTabs items={@tabs}>children()</SectionTabs>
}

// An input and its label. If what's typed is refused, Stet puts the reason after the label, inside
// the div.
pub view Field(label: Str, ...input) {<div><label>{label} <input .../></label></div>}

// The same, for choosing a market, a crop or a measure by its id.
pub view Choice(label: Str, entries: [Entry], ...select) {
  <div>
    <label>
      {label}
      <select required ...>
        <option value="">"Choose…"</option>
        for entry in entries { <option value={entry.id}>{entry.name}</option> }
      </select>
    </label>
  </div>
}
