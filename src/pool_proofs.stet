// Which measurements count on a day, stated about the saved tables. The definitions in the first
// section don't call the code that they judge.
part of pools

// How many days a measure's own setting gives it, if it has one.
spec fn setting_for(db: State, crop_id: Str, unit: Unit) -> Int? {
  :measure(measure_id) = unit else return none
  Int(try db.seasons.row((crop_id, measure_id))?.good_days)
}

spec fn settings_on(db: State, found: Observation) -> (Int?, Int?) {
  Subject { crop_id, measure_id, .. } = found.subject
  (setting_for(db, crop_id, :measure(measure_id)), setting_for(db, crop_id, found.unit))
}

pub spec fn is_seasonal(db: State, found: Observation) -> Bool {
  (one, other) = settings_on(db, found)
  one is not none or other is not none
}

spec fn days_between(a: time.Date, b: time.Date) -> Int {
  (Int(a.day_number()) - Int(b.day_number())).abs()
}

// Whether it was measured no further from that day than the setting of either measure allows.
pub spec fn is_good_for(db: State, found: Observation, day: time.Date) -> Bool {
  (one, other) = settings_on(db, found)
  (if one is some(days) { days_between(found.day, day) <= days })
    and (if other is some(days) { days_between(found.day, day) <= days })
}

// Whether one market made both, of one crop and between the same two units.
spec fn are_alike(a: Observation, b: Observation) -> Bool {
  (a_measure, b_measure) = (Unit.measure(a.subject.measure_id), Unit.measure(b.subject.measure_id))
  is_same_way = a_measure == b_measure and a.unit == b.unit
  is_other_way = a_measure == b.unit and a.unit == b_measure
  a.subject.market_id == b.subject.market_id
    and a.subject.crop_id == b.subject.crop_id
    and (is_same_way or is_other_way)
}

// Whether `a` is nearer to the day than `b`, or as near and earlier.
spec fn is_nearer(a: time.Date, b: time.Date, day: time.Date) -> Bool {
  days_between(a, day) < days_between(b, day)
    or (days_between(a, day) == days_between(b, day) and a.day_number() < b.day_number())
}

spec fn is_candidate(db: State, saved: Measurement, day: time.Date) -> Bool {
  saved.retired is none and is_good_for(db, saved.observation, day)
}

// Whether an approved measurement counts for prices of that day.
pub spec fn counts_on(db: State, saved: Measurement, day: time.Date) -> Bool {
  is_candidate(db, saved, day)
    and if is_seasonal(db, saved.observation) {
      every id: Text {
        if db.measurements.row(id) is some(rival)
            and is_candidate(db, rival, day)
            and are_alike(rival.observation, saved.observation) {
          not is_nearer(rival.observation.day, saved.observation.day, day)
        }
      }
    }
}

// Whether these are just the measurements that make its own market's figure beside a new one.
pub spec fn make_figure_for(db: State, found: Observation, evidence: [Evidence]) -> Bool {
  not evidence.is_empty() and is_in_order(evidence) and every it: Evidence {
    evidence.has(it)
      == (db.measurements.row(it.0) == it.1
        and are_alike(it.1.observation, found)
        and counts_on(db, it.1, found.day))
  }
}

// ## A pool gives just those

pub spec fn is_in_force(db: State, crop_id: Str, it: Evidence) -> Bool {
  db.measurements.row(it.0) == it.1
    and it.1.observation.subject.crop_id == crop_id
    and it.1.retired is none
}

spec fn is_of(db: State, crop_id: Str, thing: Thing, it: Evidence) -> Bool {
  is_in_force(db, crop_id, it) and thing_of(it.1.observation) == thing
}

pub spec fn is_in_order(evidence: [Evidence]) -> Bool {
  evidence.strictly_sorted((a, b) => a.0 < b.0)
}

// Whether a batch has just those measurements of its thing that count on that day.
pub spec fn Batch.is_whole_on(self, db: State, crop_id: Str, day: time.Date) -> Bool {
  is_in_order(@evidence) and every it: Evidence {
    @evidence.has(it) == (is_of(db, crop_id, @thing, it) and counts_on(db, it.1, day))
  }
}

// Whether these are just the batches that count on that day.
pub spec fn are_those_counting(
  db: State,
  crop_id: Str,
  day: time.Date,
  batches: [Frozen<Batch>],
) -> Bool {
  batches.all_distinct(it => it.thing)
    and (every batch in batches { batch.value.is_whole_on(db, crop_id, day) })
    and every it: Evidence {
      if is_in_force(db, crop_id, it) and counts_on(db, it.1, day) {
        any batch in batches { batch.thing == thing_of(it.1.observation) }
      }
    }
}

pub proof fn just_those_count(db: State, crop_id: Str, pool: Pool, day: time.Date) {
  require pool.is_true_to(db, crop_id)
  claim are_those_counting(db, crop_id, day, pool.counting_on(day))

  prove every series in pool.series { series.picks_well(db, crop_id, day) } by {
    the_nearest_counts(db, crop_id, series, day)
  }

  one_for_each_thing(pool.series, number_of(day))
}

// The figure beside a new measurement is the batch of its own thing, if there is one.
pub proof fn own_batch_is_the_figure(db: State, pool: Pool, found: Observation) {
  require pool.is_true_to(db, found.subject.crop_id)

  spec batches = pool.counting_on(found.day)
  claim batches.all_distinct(it => it.thing)
  claim every batch in batches {
    if batch.thing == thing_of(found) { make_figure_for(db, found, batch.evidence) }
  }

  claim every evidence: List<Evidence> {
    if make_figure_for(db, found, evidence) {
      any batch in batches {
        batch.thing == thing_of(found) and identical(batch.evidence, evidence)
      }
    }
  }

  just_those_count(db, found.subject.crop_id, pool, found.day)
  prove every other: Observation {
    are_alike(other, found)
      == (other.subject.crop_id == found.subject.crop_id and thing_of(other) == thing_of(found))
  }

  prove every evidence: List<Evidence> {
    if make_figure_for(db, found, evidence) {
      evidence.has(evidence[0]) and any batch in batches { batch.thing == thing_of(found) }
    }
  }

  prove every evidence: List<Evidence> {
    every batch in batches {
      if make_figure_for(db, found, evidence) and make_figure_for(db, found, batch.evidence) {
        identical(batch.evidence, evidence)
      }
    }
  } by {
    there_is_one_figure(db, found, batch.evidence, evidence)
  }
}

proof fn there_is_one_figure(db: State, found: Observation, one: [Evidence], other: [Evidence]) {
  require make_figure_for(db, found, one) and make_figure_for(db, found, other)
  claim identical(one, other)

  same_members_sorted(one, other, (a, b) => a.0 < b.0)
}

proof fn one_for_each_thing(all_series: [Series], day_number: time.DayNumber) {
  require all_series.all_distinct(it => it.thing)
  require every series in all_series {
    every batch in series.batches { batch.thing == series.thing }
  }

  claim batches_for(all_series, day_number).all_distinct(it => it.thing)
  claim every batch in batches_for(all_series, day_number) {
    any series in all_series { series.thing == batch.thing }
  }

  if all_series.size > 0 {
    one_for_each_thing(all_series[..all_series.size - 1], day_number)
  }
}

// So a weight from such a pool can be remembered for every day.
pub proof fn no_season_no_change(pool: Pool, a: time.Date, b: time.Date) {
  require not pool.is_seasonal()
  claim identical(pool.counting_on(a), pool.counting_on(b))

  same_batches(pool.series, number_of(a), number_of(b))
}

proof fn same_batches(all_series: [Series], a: time.DayNumber, b: time.DayNumber) {
  require every series in all_series { series.good_days is none }
  claim identical(batches_for(all_series, a), batches_for(all_series, b))

  if all_series.size > 0 { same_batches(all_series[..all_series.size - 1], a, b) }
}

// The first part tells the prover that making it didn't run out of memory.
pub spec fn Pool.is_that_of(self, db: State, crop_id: Str) -> Bool {
  Pool(db, crop_id) returns _ and identical(self, Pool(db, crop_id))
}

// Whether it has one series for each thing that the crop's measurements are of.
pub spec fn Pool.is_true_to(self, db: State, crop_id: Str) -> Bool {
  @series.all_distinct(it => it.thing)
    and (every series in @series { series.is_true_to(db, crop_id) })
    and every it: Evidence {
      if is_in_force(db, crop_id, it) {
        any series in @series { series.thing == thing_of(it.1.observation) }
      }
    }
}

spec fn is_last_day(day_number: Int, evidence: [Evidence]) -> Bool {
  (every it in evidence { day_number_of(it) <= day_number })
    and any it in evidence { day_number_of(it) == day_number }
}

spec fn day_number_of(it: Evidence) -> Int { Int(it.1.observation.day.day_number()) }

// Whether a series has shared out just these measurements between its batches.
spec fn Series.holds(self, evidence: [Evidence]) -> Bool {
  (every batch in @batches {
    batch.thing == @thing and is_in_order(batch.evidence) and every it: Evidence {
      batch.evidence.has(it) == (evidence.has(it) and @puts_in(batch.value, it))
    }
  })
    and every it in evidence {
      any batch in @batches { @puts_in(batch.value, it) }
    }
}

spec fn Series.puts_in(self, batch: Batch, it: Evidence) -> Bool {
  @good_days is none or day_number_of(it) == batch.last_day_number
}

// Whether it has its thing's setting, and holds just its thing's saved measurements.
spec fn Series.is_true_to(self, db: State, crop_id: Str) -> Bool {
  @good_days == good_days_of(db, crop_id, @thing)
    and (every batch in @batches {
      batch.thing == @thing and is_in_order(batch.evidence) and every it: Evidence {
        batch.evidence.has(it) == (is_of(db, crop_id, @thing, it) and @puts_in(batch.value, it))
      }
    })
    and every it: Evidence {
      if is_of(db, crop_id, @thing, it) {
        any batch in @batches { @puts_in(batch.value, it) }
      }
    }
}

spec fn Series.picks_well(self, db: State, crop_id: Str, day: time.Date) -> Bool {
  match @batch_for(number_of(day)) {
    some(batch) => batch.thing == @thing and batch.value.is_whole_on(db, crop_id, day)
    none => every it: Evidence {
      not (is_of(db, crop_id, @thing, it) and counts_on(db, it.1, day))
    }
  }
}

proof fn the_nearest_counts(db: State, crop_id: Str, series: Series, day: time.Date) {
  require series.is_true_to(db, crop_id)
  claim series.picks_well(db, crop_id, day)

  spec day_number = number_of(day)
  prove every it: Evidence {
    if is_of(db, crop_id, series.thing, it) {
      counts_on(db, it.1, day) == series.is_nearest(day_number_of(it), day_number)
    }
  } by {
    counts_if_nearest(db, crop_id, series, day, it)
  }
}

spec fn gap(a: Int, b: Int) -> Int { (a - b).abs() }

spec fn Series.is_nearest(self, measured: Int, day_number: Int) -> Bool {
  good_days = @good_days else return true
  gap(measured, day_number) <= good_days and every batch in @batches {
    gap(measured, day_number) < gap(batch.last_day_number, day_number)
      or (gap(measured, day_number) == gap(batch.last_day_number, day_number)
        and measured <= batch.last_day_number)
  }
}

proof fn counts_if_nearest(db: State, crop_id: Str, series: Series, day: time.Date, it: Evidence) {
  require series.is_true_to(db, crop_id)
  claim if is_of(db, crop_id, series.thing, it) {
    counts_on(db, it.1, day) == series.is_nearest(day_number_of(it), number_of(day))
  }

  if not is_of(db, crop_id, series.thing, it) { return }
  prove every rival: Observation {
    are_alike(rival, it.1.observation)
      == (rival.subject.crop_id == crop_id and thing_of(rival) == series.thing)
  }

  prove every found: Observation {
    if found.subject.crop_id == crop_id and thing_of(found) == series.thing {
      is_seasonal(db, found) == (series.good_days is not none)
        and is_good_for(db, found, day)
          == (if series.good_days is some(days) { days_between(found.day, day) <= days })
    }
  }

  prove every batch in series.batches {
    is_of(db, crop_id, series.thing, batch.evidence[0])
      and series.puts_in(batch.value, batch.evidence[0])
  }

  prove every id: Text {
    if db.measurements.row(id) is some(rival) and is_of(db, crop_id, series.thing, (id, rival)) {
      any batch in series.batches { series.puts_in(batch.value, (id, rival)) }
    }
  }
}

// ## Two books in which the same measurements count

pub spec fn count_the_same(db: State, other: State, crop_id: Str, day: time.Date) -> Bool {
  every it: Evidence {
    (is_in_force(db, crop_id, it) and counts_on(db, it.1, day))
      == (is_in_force(other, crop_id, it) and counts_on(other, it.1, day))
  }
}

pub proof fn same_counting_same_batches(
  db: State,
  other: State,
  crop_id: Str,
  day: time.Date,
  batches: [Frozen<Batch>],
  others: [Frozen<Batch>],
) {
  require count_the_same(db, other, crop_id, day)
  require are_those_counting(db, crop_id, day, batches)
    and are_those_counting(other, crop_id, day, others)
  claim every batch in batches { others.has(batch) }

  prove every batch in batches {
    first = batch.evidence[0]
    is_of(other, crop_id, batch.thing, first) and counts_on(other, first.1, day)
  }

  prove every batch in batches {
    any twin in others { twin.thing == batch.thing }
  }

  prove every batch in batches {
    every twin in others {
      if twin.thing == batch.thing { identical(batch.value, twin.value) }
    }
  } by {
    twins_are_identical(db, other, crop_id, day, batch.value, twin.value)
  }
}

proof fn twins_are_identical(
  db: State,
  other: State,
  crop_id: Str,
  day: time.Date,
  batch: Batch,
  twin: Batch,
) {
  require count_the_same(db, other, crop_id, day) and batch.thing == twin.thing
  require batch.is_whole_on(db, crop_id, day) and twin.is_whole_on(other, crop_id, day)
  claim identical(batch, twin)

  prove every it: Evidence { batch.evidence.has(it) == twin.evidence.has(it) }

  same_members_sorted(batch.evidence, twin.evidence, (a, b) => a.0 < b.0)
}

pub proof fn no_batch_shares(db: State, crop_id: Str, day: time.Date, batches: [Frozen<Batch>]) {
  require are_those_counting(db, crop_id, day, batches)
  claim batches.all_distinct(it => it.evidence[0].0)

  prove every batch in batches { is_of(db, crop_id, batch.thing, batch.evidence[0]) }
}
