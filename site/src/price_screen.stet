// One price, with the working that turns it into a price per kilogram.
import locale
import ../../share/marks { Mark }
import ../../src/account
import ../../src/lists
import ../../src/measurements { Approved }
import ../../src/workings { Link, Working }
import ./gap_advice { GapAdvice }
import ./layout { Shell }
import ./parts { MarkBadge, Renames, cedis }
import ./price_actions { PriceActions }

view PriceScreen(id: Text) at "/prices/{id}" in Shell {
  live me = await Server.account.me()
  live catalog = await Server.lists.all()
  live working = await Server.workings.of_price(id)
  live names = @working.names

  <title>"{@names.crop} in {@names.market}"</title>
  <header>
    <hgroup>
      <h1>"{@names.crop} by the {@names.measure} in {@names.market}"</h1>
      <p>"{locale.date(@working.quote.day)} · recorded by {@working.collector}"</p>
      if not @working.quote.note.is_blank() { <p class="note">{@working.quote.note}</p> }
    </hgroup>
    <PriceActions id={id} working={@working} catalog={@catalog}/>
  </header>
  <Sum working={@working}/>
  match @working.basis {
    :chain(chain) => {
      <h2>"From the {@names.measure} to the kilogram"</h2>
      if @working.rate is none {
        <p class="alert danger">
          "This weight is too small to give a price. Check the figures below."
        </p>
      }
      <ol class="chain">
        for i, link in chain.links key i { <LinkCard link={link} market={@names.market}/> }
      </ol>
    }
    :missing(gap) => <div class="card"><GapAdvice gap={gap} me={@me}/></div>
  }
  <p>
    <a href="/crops/{@working.quote.subject.crop_id}">"Compare {@names.crop} across the markets"</a>
  </p>
}

view Sum(working: Working) {
  <div class="sum">
    <p><strong>{cedis(working.quote.cost)}</strong><small>"per {working.names.measure}"</small></p>
    <span>"÷"</span>
    <p>
      <strong>
        if working.basis is :chain(chain) { {chain.weight} } else { "? kg" }
      </strong>
      <small>"per {working.names.measure}"</small>
    </p>
    <span>"="</span>
    <p class="answer">
      if working.rate is some(rate) {
        <strong>{cedis(rate.per_kg)}</strong>
        <small>"per kilogram " <MarkBadge mark={Mark.of_figure(rate.is_borrowed)}/></small>
      } else {
        <strong>"Not known"</strong>
        <small>"per kilogram"</small>
      }
    </p>
  </div>
}

view LinkCard(link: Link, market: Str) {
  <li>
    <div class="card">
      <div class="row">
        <h3>{link.finding}</h3>
        if link.measurements.size > 1 {
          <span class="muted">"average of {link.measurements.size}"</span>
        }
        if link.lender is some(lender) {
          <span class="badge warning end">"Borrowed from {lender}"</span>
        } else {
          <span class="badge success end">"Measured in {market}"</span>
        }
      </div>
      if link.days_after is some(days) { <p class="muted nearness">{nearness(days)}</p> }
      <ul class="list">
        for measurement in link.measurements { <MeasurementLine measurement={measurement}/> }
      </ul>
    </div>
  </li>
}

fn nearness(days_after: Int) -> Text {
  if days_after == 0 { return "Measured on the same day as the price" }
  side = if days_after > 0 { "after" } else { "before" }
  "Measured {days_after.abs().with_noun("day", "days")} {side} the price"
}

view MeasurementLine(measurement: Approved) {
  <li>
    <div>
      <a class="finding" href="/measurements/{measurement.id}">{measurement.finding}</a>
      <small>
        "{locale.date(measurement.day)} · measured by {measurement.collector} · approved by {measurement.approver}"
      </small>
      if not measurement.note.is_blank() { <small class="note">{measurement.note}</small> }
      <Renames renames={measurement.renames}/>
    </div>
  </li>
}
