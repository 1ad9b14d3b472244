// Which market may borrow from which.
import text_search
import widgets/combobox { Option }
import ../../share/catalog { Entry }
import ../../src/account
import ../../src/borrowing { Borrower }
import ./layout { Settings }

view BorrowingScreen() at "/borrowing" in Settings {
  live me = await Server.account.me()
  live borrowers = await Server.borrowing.list()
  live markets = @borrowers.map(borrower => borrower.market)

  <title>"Borrowing"</title>
  <p class="muted">
    "A market borrows a figure only when its own measurements don't lead to a weight, and only for the same crop. Borrowing goes one way, and nobody lends what they've borrowed."
  </p>
  if @borrowers.is_empty() { <p class="empty">"There are no markets yet."</p> }
  <dl class="borrowers">
    for borrower in @borrowers key borrower.market.id {
      <div>
        <dt>{borrower.market.name}<small>"may borrow from"</small></dt>
        <dd>
          if @me.may_supervise {
            <LenderPicker borrower={borrower} markets={@markets}/>
          } else if borrower.lenders.is_empty() {
            <span class="muted">"No other market"</span>
          } else {
            for lender in borrower.lenders { <span class="badge warning">{lender.name}</span> }
          }
        </dd>
      </div>
    }
  </dl>
}

fn option_for(market: Entry) -> Option { Option { value: market.id, label: market.name } }

view LenderPicker(borrower: Borrower, markets: [Entry]) {
  var typed = ""
  live lenders = borrower.lenders.map(option_for)
  live others = markets.filter(market => market.id != borrower.market.id).map(option_for)

  action save(shown: List<Option>, chosen: List<Option>) {
    queue if running

    for added in chosen.filter(it => not shown.has(it)) {
      await Server.borrowing.allow(borrower.market.id, added.value)
    }

    for removed in shown.filter(it => not chosen.has(it)) {
      await Server.borrowing.stop(borrower.market.id, removed.value)
    }
  }

  <combobox.MultiSelect
    aria-label="{borrower.market.name} may borrow from"
    placeholder="Add a market"
    chosen={@lenders}
    options={@others.filter(other => text_search.contains(other.label, @typed))}
    on.search={@typed = value}
    on.change={save(@lenders, value)}
  />
}
