// Where a collector writes down what they find in a market.
import drafts
import editing { Draft }
import router
import widgets/toasts
import ../../share/catalog { Catalog }
import ../../share/records { Observation, Quote, Subject }
import ../../src/account
import ../../src/lists
import ../../src/price_list { PriceRow }
import ../../src/prices
import ../../src/submissions
import ./layout { Shell }
import ./parts { MarkBadge, Renames, cedis, short_day }
import ./record_fields { ObservationFields, QuoteFields }
import ./section_tabs { SectionTabs }
import ./visit

view Recording(children: view()) in Shell {
  live me = await Server.account.me()
  live catalog = await Server.lists.all()

  <h1>"Record"</h1>
  if not @me.may_record {
    <p class="empty">"Ask a supervisor to make you a collector first."</p>
  } else if @catalog.has_empty_list() {
    <p class="empty">
      "A supervisor has to list the markets, crops and measures first, in Settings."
    </p>
  } else {
    <SectionTabs items={[:record_price, :record_measurement]}>children()</SectionTabs>
  }
}

view RecordPrice() at "/record" in Recording {
  live catalog = await Server.lists.all()
  live latest = await Server.price_list.my_latest()

  <title>"Record a price"</title>
  <div class="columns">
    <PriceForm key={visit.today} catalog={@catalog}/>
    <div class="stack">
      <h2>"Your latest prices"</h2>
      if @latest.is_empty() {
        <p class="empty">"Each price that you record shows here, per kilogram."</p>
      }
      <ul class="list latest">
        for row in @latest { <LatestPrice row={row}/> }
      </ul>
    </div>
  </div>
}

// A form that's been begun ignores a new preset, so each is drawn with today as its key. It then
// starts afresh at midnight, and Autosave offers back what was in it.
view PriceForm(catalog: Catalog) {
  var draft = Draft<Quote>.blank().preset((edit new) => {
    new.subject.set(visit.subject)
    editing.enter(edit new.day, "{visit.day}")
  })

  <form
    class="card"
    edits={edit @draft}
    key="price"
    on.submit={
      _ = await Server.prices.record(form)
      if @draft.value() is some(saved) { visit.go_on_from(saved.subject, saved.day) }
      form.reset()
      toasts.show("The price has been recorded.", kind: :success)
    }
  >
    <QuoteFields quote={edit @draft} catalog={catalog}/>
    <drafts.Autosave name="price"/>
    <button class="primary">"Record price"</button>
  </form>
}

view LatestPrice(row: PriceRow) {
  <li>
    <div>
      <a href="/prices/{row.id}">"{row.names.crop} in {row.names.market}"</a>
      <small>"{cedis(row.cost)} per {row.names.measure} · {short_day(row.day)}"</small>
    </div>
    if row.rate is some(rate) { <strong class="number">"{cedis(rate.per_kg)}/kg"</strong> }
    <MarkBadge mark={row.mark}/>
  </li>
}

// A link from something that's missing fills in what to measure.
view RecordMeasurement(
  market: Text = "",
  crop: Text = "",
  measure: Text = "",
) at "/record/measurement" in Recording {
  live catalog = await Server.lists.all()
  live unapproved = await Server.submissions.list()
  live linked = Subject { market_id: market, crop_id: crop, measure_id: measure }

  <title>"Record a measurement"</title>
  <div class="columns">
    <MeasurementForm
      key={visit.today}
      catalog={@catalog}
      subject={if market.is_empty() { visit.subject } else { @linked }}
    />
    <OwnSubmissions sent={@unapproved.filter(it => it.may_change).reversed()}/>
  </div>
}

view MeasurementForm(catalog: Catalog, subject: Subject) {
  var draft = Draft<Observation>.blank().preset((edit new) => {
    new.subject.set(subject)
    new.unit.set(:kilogram)
    editing.enter(edit new.day, "{visit.day}")
  })

  <form
    class="card"
    edits={edit @draft}
    key="measurement"
    on.submit={
      _ = await Server.submissions.submit(form)
      if @draft.value() is some(sent) { visit.go_on_from(sent.subject, sent.day) }
      form.reset()
      router.replace("/record/measurement")
      toasts.show("Sent. It will count once it's approved.", kind: :success)
    }
  >
    <ObservationFields found={edit @draft} catalog={catalog}/>
    <drafts.Autosave name="measurement"/>
    <button class="primary">"Send for approval"</button>
  </form>
}

view OwnSubmissions(sent: [submissions.Unapproved]) {
  <div class="stack">
    <h2>"Yours, not yet approved"</h2>
    if sent.is_empty() {
      <p class="empty">"A measurement counts once a supervisor has approved it."</p>
    }
    <ul class="list latest">
      for submission in sent {
        <li>
          <div>
            <a href="/measurements/waiting">
              "{submission.names.crop} in {submission.names.market}"
            </a>
            <small>{submission.finding}</small>
            <Renames renames={submission.renames}/>
          </div>
          if submission.is_sent_back {
            <span class="badge danger">"Sent back"</span>
          } else {
            <span class="badge">"Waiting"</span>
          }
        </li>
      }
    </ul>
  </div>
}
