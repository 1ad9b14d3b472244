// Approved measurements, which everyone may read.
import calls
import fields
import time
import unicode
import extra/data_table { Query, ServerPage }
import server/backend { User }
import ../share/records { Observation }
import ./account
import ./pools
import ./renames { Renaming }
import ./state { Measurement, State }
import ./table_query { Sieve }
import ./wording { Names, Remark }

// What the table shows of a measurement.
pub data MeasurementRow {
  key id: Text,
  names: Names,
  finding: Text,
  day: time.Date,
  collector: Text,
  is_retired: Bool,
}

pub MeasurementRow is fields.Fields

export query page(_user: User, db: State, query: Query) -> ServerPage<MeasurementRow> {
  sieve = Sieve(query, "status")
  var rows = List<MeasurementRow>()
  for stored in db.measurements.all() {
    saved = stored.value()
    status = if saved.retired is none { "in_force" } else { "retired" }
    if not sieve.allows_subject(saved.observation.subject) or not sieve.allows_status(status) {
      continue
    }

    row = row_of(db, stored.key(), saved)
    if sieve.finds(() => searched_text(db, row, saved.observation)) { rows.push(row) }
  }

  sort(edit rows, query.order("-day"))
  query.page_of(rows)
}

fn row_of(db: State, id: Str, saved: Measurement) -> MeasurementRow {
  MeasurementRow {
    id,
    names: wording.names(db, saved.observation.subject),
    finding: wording.finding(db, saved.observation),
    day: saved.observation.day,
    collector: account.name_of(db, saved.collector_id),
    is_retired: saved.retired is not none,
  }
}

// This leaves out the finding's "1" and its verb, which would match nearly every row.
fn searched_text(db: State, row: MeasurementRow, found: Observation) -> Text {
  Names { market, crop, measure } = row.names
  "{market} {crop} {measure} {wording.found_quantity(db, found)} {row.collector} {found.note}"
}

fn sort(edit rows: List<MeasurementRow>, order: data_table.Sort) {
  match order.field {
    "market" => rows.sort_by(row => unicode.name_key(row.names.market))
    "crop" => rows.sort_by(row => unicode.name_key(row.names.crop))
    else => rows.sort_by(row => row.day)
  }

  if order.is_descending { rows.reverse() }
}

// A measurement in full, for its own screen and a price's working.
pub data Approved {
  key id: Text,
  names: Names,
  finding: Text,
  day: time.Date,
  note: Text,
  collector: Text,
  approver: Text,
  approved_on: time.Date,
  retired: Remark?,
  renames: List<Renaming>,
  is_seasonal: Bool,
}

export query one(_user: User, db: State, id: Text) -> Approved {
  saved = db.measurements.get(id) else fail calls.not_found("That measurement isn't approved.")
  describe(db, id, saved)
}

pub fn describe(db: State, id: Str, saved: Measurement) -> Approved {
  found = saved.observation
  Approved {
    id,
    names: wording.names(db, found.subject),
    finding: wording.finding(db, found),
    day: found.day,
    note: found.note,
    collector: account.name_of(db, saved.collector_id),
    approver: account.name_of(db, saved.approver_id),
    approved_on: time.date(saved.approved_at),
    retired: saved.retired.map(objection => wording.remark(db, objection)),
    renames: renames.since(db, found),
    is_seasonal: pools.has_season(db, found),
  }
}
