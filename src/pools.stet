// Says which of a crop's approved measurements count on a day. Each average is worked out once.
part pool_proofs

import time
import ../share/records { GoodDays, Observation, Subject, Unit }
import ./arithmetic { Figure }
import ./state { Measurement, State }

// An approved measurement, and its id.
pub type Evidence = (Text, Measurement)

// What one market has measured against what. A count is of the same thing either way round.
pub data Thing { market_id: Text, measure_id: Text, unit: Unit }

pub fn thing_of(observation: Observation) -> Thing {
  Subject { market_id, measure_id, .. } = observation.subject
  if observation.unit is :measure(other_id) and other_id < measure_id {
    return Thing { market_id, measure_id: other_id, unit: :measure(measure_id) }
  }

  Thing { market_id, measure_id, unit: observation.unit }
}

// How many days a measurement of this is good for, or none if it isn't seasonal.
fn good_days_of(db: State, crop_id: Str, thing: Thing) -> GoodDays? {
  own = db.seasons.get((crop_id, thing.measure_id))?.good_days
  :measure(other_id) = thing.unit else return own
  others = db.seasons.get((crop_id, other_id))?.good_days else return own
  if own is some(days) and days < others { days } else { others }
}

pub fn has_season(db: State, observation: Observation) -> Bool {
  good_days_of(db, observation.subject.crop_id, thing_of(observation)) is not none
}

// Whether a measurement would be good for a price of that day, once it's approved.
pub fn would_be_good(db: State, observation: Observation, day: time.Date) -> Bool {
  good_days = good_days_of(db, observation.subject.crop_id, thing_of(observation)) else return true
  are_within(good_days, number_of(observation.day), number_of(day))
}

pub fn number_of(day: time.Date) -> time.DayNumber { day.day_number() }

fn days_apart(a: time.DayNumber, b: time.DayNumber) -> Int { (Int(a) - Int(b)).abs() }

fn are_within(good_days: GoodDays, a: time.DayNumber, b: time.DayNumber) -> Bool {
  days_apart(a, b) <= good_days
}

// The measurements that are averaged into one figure, in the order that they were recorded.
pub type Batch {
  pub readonly thing: Thing,
  pub readonly evidence: List<Evidence>,
  pub readonly figure: Figure,
  pub readonly last_day_number: time.DayNumber,
}
  claim not @evidence.is_empty() and arithmetic.is_mean(@figure, @evidence)
  claim identical(@figure, arithmetic.figure(@evidence))
    and is_last_day(@last_day_number, @evidence)

fn batch_of(thing: Thing, evidence: [Evidence]) -> Frozen<Batch> {
  claim result.thing == thing and identical(result.evidence, evidence)

  last_day_number = evidence.map(((_, saved)) => number_of(saved.observation.day)).max()
    else panic("a batch is never empty")
  Frozen.of(Batch { thing, evidence, figure: arithmetic.figure(evidence), last_day_number })
}

// All the measurements of a thing. A seasonal one has a batch for each day, and any other just one.
data Series { thing: Thing, good_days: GoodDays?, batches: List<Frozen<Batch>> }

fn series_of(thing: Thing, evidence: [Evidence], good_days: GoodDays?) -> Series {
  claim result.thing == thing and result.good_days == good_days
  claim if is_in_order(evidence) { result.holds(evidence) }

  if good_days is none {
    return Series { thing, good_days, batches: [batch_of(thing, evidence)] }
  }

  by_day = evidence.group_by(((_, saved)) => number_of(saved.observation.day))
  prove every day_number, on_day in by_day {
    (if is_in_order(evidence) { is_in_order(on_day) }) and every it: Evidence {
      on_day.has(it) == (evidence.has(it) and day_number_of(it) == day_number)
    }
  }

  Series { thing, good_days, batches: by_day.map((_, on_day) => batch_of(thing, on_day)) }
}

// The nearest day's, or the earlier of two. If that's too far away, so are all the rest.
fn Series.batch_for(self, day_number: time.DayNumber) -> Frozen<Batch>? {
  good_days = @good_days else return copy try @batches.first()
  nearest =
    try @batches.min_by(it => (days_apart(it.last_day_number, day_number), it.last_day_number))
  if are_within(good_days, nearest.last_day_number, day_number) { nearest } else { none }
}

// A crop's measurements that are approved and not retired, from every market.
pub type Pool { series: List<Series> }

pub fn Pool.new(db: State, crop_id: Str) -> Pool {
  claim result.is_true_to(db, crop_id)

  by_thing = in_force(db, crop_id).group_by(((_, saved)) => thing_of(saved.observation))
  prove every thing, evidence in by_thing {
    is_in_order(evidence)
      and every it: Evidence { evidence.has(it) == is_of(db, crop_id, thing, it) }
  }

  var all_series = List<Series>()
  for thing, evidence in by_thing {
    invariant every series in all_series { series.is_true_to(db, crop_id) }
    invariant all_series.all_distinct(it => it.thing)
      and every series in all_series { not _rest.has(series.thing) }
    invariant every done, _ in by_thing {
      _rest.has(done) or any series in all_series { series.thing == done }
    }

    series = series_of(thing, evidence, good_days_of(db, crop_id, thing))
    prove series.is_true_to(db, crop_id)
    all_series.push(series)
  }

  prove every it: Evidence {
    if is_in_force(db, crop_id, it) { by_thing.has(thing_of(it.1.observation)) }
  }

  Pool { series: all_series }
}

fn in_force(db: State, crop_id: Str) -> List<Evidence> {
  claim every it in result { is_in_force(db, crop_id, it) }
  claim every id: Text {
    if db.measurements.row(id) is some(saved) and is_in_force(db, crop_id, (id, saved)) {
      result.has((id, saved))
    }
  }

  claim is_in_order(result)

  db.measurements
    .all_with_key(it => it.crop, crop_id)
    .to_list()
    .filter(((_, saved)) => saved.retired is none)
}

// The batches that count for a price of that day. There's at most one for each thing.
pub fn Pool.counting_on(self, day: time.Date) -> List<Frozen<Batch>> {
  batches_for(@series, number_of(day))
}

fn batches_for(all_series: [Series], day_number: time.DayNumber) -> List<Frozen<Batch>> {
  all_series.filter_map(series => series.batch_for(day_number))
}

pub fn Pool.is_seasonal(self) -> Bool { @series.any(series => series.good_days is not none) }

// A query that looks at many records keeps one of these, to make each crop's pool only once.
pub type Pools { by_crop: Map<Text, Frozen<Pool>> = Map() }

pub fn Pools.new() -> Pools { Pools {} }

// Whether each remembered pool is the one that this State gives its crop.
pub spec fn Pools.is_true_to(self, db: State) -> Bool {
  every crop_id, pool in @by_crop { pool.value.is_that_of(db, crop_id) }
}

pub fn Pools.of_crop(edit self, db: State, crop_id: Str) -> Frozen<Pool> {
  proved require @is_true_to(db)
  claim result.value.is_that_of(db, crop_id) and @is_true_to(db)

  if @by_crop.get(crop_id) is some(known) { return known }
  pool = Frozen.of(Pool(db, crop_id))
  @by_crop[crop_id] = pool
  pool
}
