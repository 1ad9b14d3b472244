// Tabs between the screens of one section. Each has its own address, so it can be linked to.
import router
import widgets/tabs

pub table Tab        | label: Str      | address: Href {
  record_price       | "A price"       | "/record"
  record_measurement | "A measurement" | "/record/measurement"
  approved           | "Approved"      | "/measurements"
  waiting            | "Waiting"       | "/measurements/waiting"
  missing            | "Missing"       | "/measurements/missing"
  lists              | "Lists"         | "/lists"
  borrowing          | "Borrowing"     | "/borrowing"
  seasons            | "Seasons"       | "/seasons"
  people             | "People"        | "/people"
  account            | "Account"       | "/account"
}

pub view SectionTabs(items: [Tab], children: view()) {
  live path: Text = "/{router.segments().join("/")}"
  live selected = items.first_where(tab => "{tab.address}" == @path) else items[0]

  <tabs.Tabs
    id="section"
    aria-label="Screens"
    items={items}
    selected={@selected}
    on.select={router.push(value.address)}
  >
    view label(tab) { {tab.label} }
  </tabs.Tabs>
  <tabs.Panel id="section" class="stack">children()</tabs.Panel>
}
