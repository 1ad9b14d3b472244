// The checks on a record that its type can't make, since they depend on the lists or the date.
import calls
import time
import ../share/catalog { Kind }
import ../share/records { Day, Observation, Quote, Subject }
import ./state { State }

pub fn check_quote(db: State, quote: Quote, now: Moment) {
  check_subject(db, quote.subject)
  check_day(quote.day, now)
}

pub fn check_observation(db: State, observation: Observation, now: Moment) {
  check_subject(db, observation.subject)
  if observation.unit is :measure(id) { check_listed(db, :measure, id) }
  check_day(observation.day, now)
}

pub fn check_listed(db: State, kind: Kind, id: Str) {
  if not db.lists(kind, id) {
    fail calls.invalid("That {kind.name} is no longer on the list. Choose another.")
  }
}

fn check_subject(db: State, subject: Subject) {
  check_listed(db, :market, subject.market_id)
  check_listed(db, :crop, subject.crop_id)
  check_listed(db, :measure, subject.measure_id)
}

// Ghana keeps UTC all year.
fn check_day(day: Day, now: Moment) {
  if day > time.date(now) {
    fail calls.invalid("That day hasn't come yet.", field: "day")
  }
}
