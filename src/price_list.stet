// Every price, as a table or a spreadsheet.
import csv
import fields
import time
import unicode
import extra/data_table { Query, ServerPage }
import server/backend { User }
import ../share/marks { Mark }
import ../share/records { Cedis }
import ./account
import ./rates { Rate, Scale, rate_of }
import ./state { Price, State }
import ./table_query { Sieve }
import ./wording { Names }

pub data PriceRow {
  key id: Text,
  day: time.Date,
  names: Names,
  cost: Cedis,
  rate: Rate?,
  mark: Mark,
  collector: Text,
  note: Text,
}

pub PriceRow is fields.Fields

// Whether a row shows a saved price, under its own names and with its own figure and mark.
spec fn is_faithful(db: State, row: PriceRow) -> Bool {
  quote = db.prices.row(row.id)?.quote else return false
  row.day == quote.day
    and row.cost == quote.cost
    and row.names == wording.names(db, quote.subject)
    and row.rate == rate_of(db, quote)
    and row.mark == rates.mark_of(db, quote)
}

export query page(_user: User, db: State, query: Query) -> ServerPage<PriceRow> {
  claim fails == table_query.is_too_long(query)
  claim if succeeds {
    every row in result.rows { is_faithful(db, row) }
  }

  query.page_of(matching(db, query))
}

export query my_latest(user: User, db: State) -> List<PriceRow> {
  claim succeeds and every row in result { is_faithful(db, row) }

  var rows = List<PriceRow>(), scale = Scale()
  for stored in db.prices.all_with_key(it => it.collector, user.id).reversed().limit(6) {
    invariant scale.is_true_to(db) and every row in rows { is_faithful(db, row) }

    rows.push(describe(db, edit scale, stored.key(), stored.value()))
  }

  rows
}

// The rows of all the pages, as CSV.
export query sheet(_user: User, db: State, query: Query) -> Text {
  var writer = csv.Writer.for_people(',')
  writer.write_row([
    "Day", "Market", "Crop", "Measure", "GHS", "GHS per kg", "Chain", "Collector", "Note",
  ])
  for row in matching(db, query) {
    Names { market, crop, measure } = row.names
    per_kg = row.rate.map(rate => "{rate.per_kg}") else ""
    writer.write_row([
      "{row.day}",
      market,
      crop,
      measure,
      "{row.cost}",
      per_kg,
      row.mark.label.lower_ascii(),
      row.collector,
      row.note,
    ])
  }

  writer.take_text()
}

fn matching(db: State, query: Query) -> List<PriceRow> {
  claim fails == table_query.is_too_long(query)
  claim if succeeds {
    every row in result { is_faithful(db, row) }
  }

  sieve = Sieve(query, "chain")
  var rows = List<PriceRow>(), scale = Scale()
  for stored in db.prices.all() {
    invariant scale.is_true_to(db) and every row in rows { is_faithful(db, row) }

    saved = stored.value()
    if not sieve.allows_subject(saved.quote.subject) { continue }
    row = describe(db, edit scale, stored.key(), saved)
    if sieve.allows_status(row.mark.name) and sieve.finds(() => searched_text(row)) {
      rows.push(row)
    }
  }

  sort(edit rows, query.order("-day"))
  rows
}

fn searched_text(row: PriceRow) -> Text {
  Names { market, crop, measure } = row.names
  "{market} {crop} {measure} {row.collector} {row.note}"
}

fn describe(db: State, edit scale: Scale, id: Str, saved: Price) -> PriceRow {
  proved require scale.is_true_to(db) and db.prices.row(id) == saved
  claim is_faithful(db, result) and scale.is_true_to(db)

  (rate, mark) = scale.rate_and_mark(db, saved.quote)
  PriceRow {
    id,
    day: saved.quote.day,
    names: wording.names(db, saved.quote.subject),
    cost: saved.quote.cost,
    rate,
    mark,
    collector: account.name_of(db, saved.collector_id),
    note: saved.quote.note,
  }
}

fn sort(edit rows: List<PriceRow>, order: data_table.Sort) {
  claim is_permutation(rows, old rows)

  match order.field {
    "market" => rows.sort_by(row => unicode.name_key(row.names.market))
    "crop" => rows.sort_by(row => unicode.name_key(row.names.crop))
    "per_kg" => rows.sort_by(row => row.rate?.per_kg else 0)
    else => rows.sort_by(row => row.day)
  }

  if order.is_descending { rows.reverse() }

  // A price that isn't known is neither the cheapest nor the dearest.
  if order.field == "per_kg" { rows.sort_by(row => row.rate is none) }
}
