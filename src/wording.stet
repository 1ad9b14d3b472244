// Puts records into the words that the page shows.
import time
import ../share/catalog { plural }
import ../share/records { Observation, Subject, Unit }
import ./account
import ./arithmetic { Figure }
import ./fraction { Fraction }
import ./state { Objection, State }

pub data Names { market: Text, crop: Text, measure: Text }
pub data Remark { supervisor: Text, day: time.Date, reason: Text }

// Here and below, `as_of` asks for the name that something had then, in place of today's.
pub fn name_of(db: State, listing_id: Str, as_of: Moment? = none) -> Text {
  db.listings.read(listing_id, listing => {
    then = as_of else return copy listing.name
    copy (listing.renames.first_where(rename => rename.at > then)?.from else listing.name)
  }) else panic("what's in use stays on its list")
}

pub fn names(db: State, subject: Subject, as_of: Moment? = none) -> Names {
  Names {
    market: name_of(db, subject.market_id, as_of: as_of),
    crop: name_of(db, subject.crop_id, as_of: as_of),
    measure: name_of(db, subject.measure_id, as_of: as_of),
  }
}

pub fn remark(db: State, objection: Objection) -> Remark {
  Remark {
    supervisor: account.name_of(db, objection.supervisor_id),
    day: time.date(objection.at),
    reason: objection.reason,
  }
}

pub fn finding(db: State, observation: Observation, as_of: Moment? = none) -> Text {
  (measure_id, unit) = (observation.subject.measure_id, observation.unit)
  figure(
    db,
    Figure { measure_id, amount: arithmetic.amount_in(unit, observation), unit },
    as_of: as_of,
  )
}

// The end of its finding.
pub fn found_quantity(db: State, observation: Observation) -> Text {
  quantity(db, arithmetic.amount_in(observation.unit, observation), observation.unit)
}

// As in "1 tin weighs 2.5 kg" or "1 sack holds 40 tins".
pub fn figure(db: State, found: Figure, as_of: Moment? = none) -> Text {
  verb = if found.unit is :kilogram { "weighs" } else { "holds" }
  measure = name_of(db, found.measure_id, as_of: as_of)
  "1 {measure} {verb} {quantity(db, found.amount, found.unit, as_of: as_of)}"
}

// As in "2.5 kg" or "40 tins".
pub fn quantity(db: State, amount: Fraction, unit: Unit, as_of: Moment? = none) -> Text {
  digits = amount.digits()
  number = without_spare_zeros(digits)
  match unit {
    :kilogram => "{number} kg"
    :measure(id) if number == "1" => "1 {name_of(db, id, as_of: as_of)}"
    :measure(id) => "{number} {plural(name_of(db, id, as_of: as_of))}"
  }
}

// `digits` always has a decimal point.
fn without_spare_zeros(digits: Str) -> Str {
  var rest = digits
  while rest.strip_suffix("0") is some(shorter) { rest = shorter }
  rest.strip_suffix(".") else rest
}

expect without_spare_zeros("2.500") == "2.5"
expect without_spare_zeros("100.000") == "100"
