// Approved measurements, which everyone may read.
import calls
import fields
import time
import unicode
import extra/data_table { Query, ServerPage }
import server/backend { User }
import ./account
import ./pools
import ./renames { Renaming }
import ./state { Measurement, State }
import ./table_query { Sieve }
import ./wording { Names, Remark }

pub data Approved {
  key id: Text,
  names: Names,
  finding: Text,
  day: time.Date,
  note: Text,
  collector: Text,
  approver: Text,
  approved_on: time.Date,
  retired: Remark?,

  // The table leaves these two out.
  renames: List<Renaming> = [],
  is_seasonal: Bool = false,
}

pub Approved is fields.Fields

export query page(_user: User, db: State, query: Query) -> ServerPage<Approved> {
  sieve = Sieve(query, "status")
  var rows = List<Approved>()
  for stored in db.measurements.all() {
    saved = stored.value()
    if not sieve.allows_subject(saved.observation.subject) { continue }
    row = describe(db, stored.key(), saved)
    status = if row.retired is none { "in_force" } else { "retired" }
    quantity: Text = if sieve.has_search() {
      wording.found_quantity(db, saved.observation)
    } else {
      ""
    }

    if sieve.allows_kind(status) and sieve.finds(row.names, row.collector, row.note, quantity) {
      rows.push(row)
    }
  }

  sort(edit rows, query.order("-day"))
  query.page_of(rows)
}

fn sort(edit rows: List<Approved>, order: data_table.Sort) {
  match order.field {
    "market" => rows.sort_by(row => unicode.name_key(row.names.market))
    "crop" => rows.sort_by(row => unicode.name_key(row.names.crop))
    else => rows.sort_by(row => row.day)
  }

  if order.is_descending { rows.reverse() }
}

export query one(_user: User, db: State, id: Text) -> Approved {
  saved = db.measurements.get(id) else fail calls.not_found("That measurement isn't approved.")
  describe_in_full(db, id, saved)
}

pub fn describe_in_full(db: State, id: Str, saved: Measurement) -> Approved {
  found = saved.observation
  Approved {
    ..describe(db, id, saved),
    renames: renames.since(db, found),
    is_seasonal: pools.has_season(db, found),
  }
}

fn describe(db: State, id: Str, saved: Measurement) -> Approved {
  Approved {
    id,
    names: wording.names(db, saved.observation.subject),
    finding: wording.finding(db, saved.observation),
    day: saved.observation.day,
    note: saved.observation.note,
    collector: account.name_of(db, saved.collector_id),
    approver: account.name_of(db, saved.approver_id),
    approved_on: time.date(saved.approved_at),
    retired: saved.retired.map(objection => wording.remark(db, objection)),
  }
}
