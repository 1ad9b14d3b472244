// Approved measurements, which everyone may read.
import calls
import time
import server/backend { User }
import ./account
import ./state { Measurement, State }
import ./wording { Names, Remark }

pub data Approved {
  key id: Text,
  names: Names,
  finding: Text,
  day: time.Date,
  note: Text,
  collector: Text,
  approver: Text,
  approved_on: time.Date,
  retired: Remark?,
}

export query one(_user: User, db: State, id: Text) -> Approved {
  saved = db.measurements.get(id) else fail calls.not_found("That measurement isn't approved.")
  describe(db, id, saved)
}

pub fn describe(db: State, id: Str, saved: Measurement) -> Approved {
  Approved {
    id,
    names: wording.names(db, saved.observation.subject),
    finding: wording.finding(db, saved.observation),
    day: saved.observation.day,
    note: saved.observation.note,
    collector: account.name_of(db, saved.collector_id),
    approver: account.name_of(db, saved.approver_id),
    approved_on: time.date(saved.approved_at),
    retired: saved.retired.map(objection => wording.remark(db, objection)),
  }
}
