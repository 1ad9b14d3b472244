// Compares the queries with the model on drawn books. There's no server here, so many are tried.
import time
import extra/data_table { Query }
import server/backend
import server/private_rows { Private }
import server/saved_state
import ../share/period { Period }
import ../share/records { Amount, Observation, Quote, Subject, Unit }
import ./book
import ./draws { drawn_book, drawn_routine }
import ./gaps
import ./measurements
import ./model { Crop, Finding, Goods, Market, Measure, Model, Sale, kilograms, today }
import ./model_checks
import ./price_list
import ./state {
  Listing, Measurement, Objection, Permission, Price, Round, Season, State, Submission,
}
import ./submissions
import ./workings

const now = today.start_of_day()

test "each price's figure, chain and advice are the model's" (seed: u64) {
  model = drawn_book(seed)
  (db, ama, kofi) = (saved(model), backend.fake_user("ama"), backend.fake_user("kofi"))
  for sale in model.sales {
    model_checks.expect_working(model, sale, workings.of_price(ama, db, now, sale.id))
    model_checks.expect_working(model.published(), sale, workings.of_price(kofi, db, now, sale.id))
  }
}

test "the table, the download and the list of what's missing are the model's" (seed: u64) {
  model = drawn_book(seed)
  (db, ama) = (saved(model), backend.fake_user("ama"))
  model_checks.expect_table(model, price_list.page(ama, db, Query {}).rows)
  model_checks.expect_sheet(model, price_list.sheet(ama, db, Query {}))
  model_checks.expect_needs(model, gaps.list(ama, db, now))
}

test "each choice of the table's filter gives just the prices that are called that" (seed: u64) {
  model = drawn_book(seed)
  (db, ama) = (saved(model), backend.fake_user("ama"))
  for label in ["Local", "Borrowed", "Check weight", "Missing"] {
    query = Query { filter: "chain:{label.lower_ascii().replace(" ", "_")}" }
    expect price_list.page(ama, db, query).rows.map(it => it.id)
      == model_checks.newest_first(model).filter(it => model.label(it) == label).map(it => it.id)
  }
}

test "a search finds just the approved measurements that show its word" (seed: u64) {
  (db, ama) = (saved(drawn_book(seed)), backend.fake_user("ama"))
  rows = measurements.page(ama, db, Query { page_size: 50 }).rows
  shown = rows.map(row => {
    [_, measure, _, amount, unit] = row.finding.split(' ').list() else panic("it has five words")
    Text("{measure} {amount} {unit} {row.names.crop} {row.names.market} {row.collector}")
      .lower_ascii()
  })

  for word in Set.of(shown.flat_map(line => line.split(' ').list().map(it => Text(it)))) {
    found = measurements.page(ama, db, Query { search: word, page_size: 50 }).rows
    for index, row in rows { expect found.has(row) == shown[index].contains(word) }
  }
}

test "the charts are the model's" (seed: u64, period: Period) {
  model = drawn_book(seed)
  (db, ama) = (saved(model), backend.fake_user("ama"))
  charts = Crop.all.map(crop => book.of_crop(ama, db, now, crop.name, period))
  model_checks.expect_charts(model, period, charts, book.overview(ama, db, now, period))
}

test "the averages and flags beside unapproved measurements are the model's" (seed: u64) {
  model = drawn_book(seed)
  model_checks.expect_comparisons(model, unapproved_for(backend.fake_user("ama"), saved(model)))
}

test "the measurements that agree are the model's" (seed: u64) {
  model = drawn_routine(seed)
  model_checks.expect_comparisons(model, unapproved_for(backend.fake_user("ama"), saved(model)))
}

// This goes by what an approval would do, and not by the rules for a flag.
test "a weighing is flagged if approving it would move a local price's weight by over 15%" (
  seed: u64,
) {
  model = drawn_book(seed)
  listed = unapproved_for(backend.fake_user("ama"), saved(model))
  for index, sent in model.findings {
    if sent.unit is not none or sent.status is not :waiting { continue }
    sale = Sale { id: "", goods: sent.goods, cost: 1, day: sent.day }
    chain = model.chain(sale) else continue
    var approved = copy model
    approved.findings[index].status = :approved
    change = kilograms(approved.chain(sale) else never) / kilograms(chain) - 1.0
    if change.abs() > 0.150001 and chain.all(leg => leg.source == sent.goods.market) {
      expect listed.any(it => it.id == sent.id and it.comparison.flag is not none)
    }
  }
}

test "no seasonal measurement from too far away makes a difference to a price's screen" (
  seed: u64,
) {
  (model, ama) = (drawn_book(seed), backend.fake_user("ama"))
  db = saved(model)
  for sale in model.sales {
    near =
      saved(Model { ..model, findings: model.findings.filter(it => model.is_good(it, sale.day)) })
    expect workings.of_price(ama, db, now, sale.id) == workings.of_price(ama, near, now, sale.id)
  }
}

// privacy.stet can't cover these replies, since they do depend on the user's own measurements.
test "others' unapproved measurements make no difference to what a reader is sent" (seed: u64) {
  (model, kofi) = (drawn_book(seed), backend.fake_user("kofi"))
  var db = saved(model), alone = saved(model.published())
  for index, finding in model.findings {
    if index % 2 == 0 and finding.status is :waiting | :sent_back {
      save_finding(edit db, finding, "kofi")
      save_finding(edit alone, finding, "kofi")
    }
  }

  expect unapproved_for(kofi, db) == unapproved_for(kofi, alone)
  expect submissions.count_for_me(kofi, db) == submissions.count_for_me(kofi, alone)
  expect gaps.list(kofi, db, now) == gaps.list(kofi, alone, now)
  for sale in model.sales {
    expect workings.of_price(kofi, db, now, sale.id) == workings.of_price(kofi, alone, now, sale.id)
  }
}

fn unapproved_for(user: backend.User, db: State) -> List<submissions.Unapproved> {
  submissions.shown_to(user, db, saved_state.fake_tx(user.id, now, 0).members)
}

// ## Saving a drawn book

fn saved(model: Model) -> State {
  var db = State {}
  db.names.insert("ama", "ama")
  for it in Market.all {
    db.listings.insert(it.name, Listing { kind: :market, name: it.title })
  }

  for it in Crop.all {
    db.listings.insert(it.name, Listing { kind: :crop, name: it.title })
  }

  for it in Measure.all {
    db.listings.insert(it.name, Listing { kind: :measure, name: it.name })
  }

  for finding in model.findings { save_finding(edit db, finding, "ama") }

  for sale in model.sales {
    quote = Quote { subject: subject_of(sale.goods), cost: sale.cost, day: sale.day }
    db.prices.insert(sale.id, Price { collector_id: "ama", quote })
  }

  for (borrower, lender) in model.borrowing {
    db.borrowings.insert((borrower.name, lender.name), Permission {
      supervisor_id: "esi",
      since: now,
    })
  }

  for (crop, measure), good_days in model.seasons {
    db.seasons.insert((crop.name, measure.name), Season {
      good_days,
      supervisor_id: "esi",
      at: now,
    })
  }

  db
}

fn save_finding(edit db: State, finding: Finding, collector_id: Str) {
  Finding { id, goods, amount, unit, day, status, remarks } = finding
  observation = observation_of(goods, amount, unit, day)
  wrong = Objection { supervisor_id: "esi", at: now, reason: "Wrong" }
  objection: Objection? = match status {
    :sent_back | :retired => wrong
    :waiting | :approved => none
  }

  if status is :waiting | :sent_back {
    earlier = remarks.map(it => Round {
      objection: wrong,
      observation: observation_of(it.goods, it.amount, it.unit, it.day),
    })

    db.submissions.put(id, Private(collector_id, Submission {
      observation,
      sent_back: objection,
      earlier,
    }))
  } else {
    db.measurements.insert(id, Measurement {
      collector_id,
      observation,
      approver_id: "esi",
      approved_at: now,
      retired: objection,
    })
  }
}

fn observation_of(goods: Goods, amount: Amount, unit: Measure?, day: time.Date) -> Observation {
  Observation {
    subject: subject_of(goods),
    amount,
    unit: unit.map(it => Unit.measure(it.name)) else :kilogram,
    day,
  }
}

fn subject_of(goods: Goods) -> Subject {
  Subject { market_id: goods.market.name, crop_id: goods.crop.name, measure_id: goods.measure.name }
}
