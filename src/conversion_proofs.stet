// The brief's rules about chains, stated about the saved tables. The definitions here don't call
// the code that they judge.
part of conversion

// How many days a measure's own setting gives it, if it has one.
spec fn setting_for(db: State, crop_id: Str, unit: Unit) -> Int? {
  :measure(measure_id) = unit else return none
  Int(try db.seasons.row((crop_id, measure_id))?.good_days)
}

spec fn settings_on(db: State, found: Observation) -> (Int?, Int?) {
  Subject { crop_id, measure_id, .. } = found.subject
  (setting_for(db, crop_id, :measure(measure_id)), setting_for(db, crop_id, found.unit))
}

pub spec fn is_seasonal(db: State, found: Observation) -> Bool {
  (one, other) = settings_on(db, found)
  one is not none or other is not none
}

spec fn days_between(a: time.Date, b: time.Date) -> Int {
  (Int(a.day_number()) - Int(b.day_number())).abs()
}

// Whether it was measured no further from that day than the setting of either measure allows.
pub spec fn is_good_for(db: State, found: Observation, day: time.Date) -> Bool {
  (one, other) = settings_on(db, found)
  (if one is some(days) { days_between(found.day, day) <= days })
    and (if other is some(days) { days_between(found.day, day) <= days })
}

// Whether one market made both, of one crop and between the same two units.
spec fn are_alike(a: Observation, b: Observation) -> Bool {
  (a_measure, b_measure) = (Unit.measure(a.subject.measure_id), Unit.measure(b.subject.measure_id))
  is_same_way = a_measure == b_measure and a.unit == b.unit
  is_other_way = a_measure == b.unit and a.unit == b_measure
  a.subject.market_id == b.subject.market_id
    and a.subject.crop_id == b.subject.crop_id
    and (is_same_way or is_other_way)
}

// Whether `a` is nearer to the day than `b`, or as near and earlier.
spec fn is_nearer(a: time.Date, b: time.Date, day: time.Date) -> Bool {
  days_between(a, day) < days_between(b, day)
    or (days_between(a, day) == days_between(b, day) and a.day_number() < b.day_number())
}

spec fn is_candidate(db: State, saved: Measurement, day: time.Date) -> Bool {
  saved.retired is none and is_good_for(db, saved.observation, day)
}

// Whether an approved measurement counts for prices of that day.
pub spec fn counts_on(db: State, saved: Measurement, day: time.Date) -> Bool {
  is_candidate(db, saved, day)
    and if is_seasonal(db, saved.observation) {
      every id: Text {
        if db.measurements.row(id) is some(rival)
            and is_candidate(db, rival, day)
            and are_alike(rival.observation, saved.observation) {
          not is_nearer(rival.observation.day, saved.observation.day, day)
        }
      }
    }
}

// Whether an approved measurement may be used for the subject on that day.
spec fn may_use(db: State, subject: Subject, day: time.Date, saved: Measurement) -> Bool {
  Subject { market_id, crop_id, .. } = saved.observation.subject
  is_permitted = market_id == subject.market_id or db.borrowings.has((subject.market_id, market_id))
  crop_id == subject.crop_id and counts_on(db, saved, day) and is_permitted
}

// Whether it's between a hop's two units, and was made where the hop says.
spec fn measures(saved: Measurement, hop: Hop, home_id: Str) -> Bool {
  Subject { market_id, measure_id, .. } = saved.observation.subject
  (measure, unit) = (Unit.measure(measure_id), saved.observation.unit)
  joins = (hop.from == measure and hop.to == unit) or (hop.from == unit and hop.to == measure)
  joins and (if market_id == home_id { hop.lender_id is none } else { hop.lender_id == market_id })
}

spec fn supports(
  db: State,
  subject: Subject,
  day: time.Date,
  saved: Measurement,
  hop: Hop,
) -> Bool {
  may_use(db, subject, day, saved) and measures(saved, hop, subject.market_id)
}

// A chain leads to the kilogram. Every measurement behind it is approved, counts on that day, is of
// the same crop, and is the market's own or from a market that it may borrow from.
pub proof fn chain_is_permitted(db: State, subject: Subject, day: time.Date) {
  claim if chain_for(db, subject, day) is some(chain) {
    chains.leads_to_kilogram(:measure(subject.measure_id), chain.map(step => step.hop))
  }

  claim if chain_for(db, subject, day) is some(chain) {
    every step in chain {
      not step.batch.evidence.is_empty() and every it in step.batch.evidence {
        db.measurements.row(it.0) == it.1 and supports(db, subject, day, it.1, step.hop)
      }
    }
  }
}

// A step's average has every measurement that belongs in it, and none of them twice.
pub proof fn steps_are_complete(db: State, subject: Subject, day: time.Date) {
  claim if chain_for(db, subject, day) is some(chain) {
    every step in chain {
      every id: Text {
        if db.measurements.row(id) is some(saved) and supports(db, subject, day, saved, step.hop) {
          step.batch.evidence.has((id, saved))
        }
      }
    }
  }

  claim if chain_for(db, subject, day) is some(chain) {
    every step in chain { has_no_repeats(step.batch.evidence) }
  }
}

spec fn has_no_repeats(evidence: [Evidence]) -> Bool { evidence.all_distinct(it => it.0) }

// Take any way to the kilogram that the saved measurements allow, where `ids` has a measurement for
// each hop. Then a chain is found. It's local if the rival is, and no longer than a rival of its
// kind. If it's just as long, it borrows no more.
pub proof fn chain_is_best(db: State, subject: Subject, day: time.Date, rival: [Hop], ids: [Text]) {
  require chains.leads_to_kilogram(:measure(subject.measure_id), rival) and ids.size == rival.size
  require every i in 0..rival.size {
    db.measurements.row(ids[i]) is some(saved) and supports(db, subject, day, saved, rival[i])
  }

  claim chain_for(db, subject, day) is not none
  claim if chain_for(db, subject, day) is some(chain) and chains.is_local(rival) { is_local(chain) }
  claim if chain_for(db, subject, day) is some(chain)
      and is_local(chain) == chains.is_local(rival) {
    chains.is_as_good(chain.map(step => step.hop), rival)
  }

  ranked = usable(db, Pool(db, subject.crop_id).counting_on(day), subject.market_id)
    .sorted_by(batch => tie_break(batch.value))
  hops = steps_in(ranked, subject.market_id).map(step => step.hop)
  chains.no_rival_is_better(hops, :measure(subject.measure_id), rival)
}

spec fn is_local(chain: [Step]) -> Bool {
  every step in chain { step.hop.lender_id is none }
}

pub spec fn is_all_measured_in(market_id: Str, chain: [Step]) -> Bool {
  every step in chain {
    every it in step.batch.evidence { it.1.observation.subject.market_id == market_id }
  }
}
