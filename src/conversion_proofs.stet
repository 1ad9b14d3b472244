// The brief's rules about chains, stated about the saved tables. The definitions in the first
// section don't call the code that they judge.
part of conversion

// Whether an approved measurement may be used for the subject on that day.
spec fn may_use(db: State, subject: Subject, day: time.Date, saved: Measurement) -> Bool {
  Subject { market_id, crop_id, .. } = saved.observation.subject
  is_permitted = market_id == subject.market_id or db.borrowings.has((subject.market_id, market_id))
  crop_id == subject.crop_id and pools.counts_on(db, saved, day) and is_permitted
}

// Whether it's between a hop's two units, and was made where the hop says.
spec fn measures(saved: Measurement, hop: Hop, home_id: Str) -> Bool {
  Subject { market_id, measure_id, .. } = saved.observation.subject
  (measure, unit) = (Unit.measure(measure_id), saved.observation.unit)
  joins = (hop.from == measure and hop.to == unit) or (hop.from == unit and hop.to == measure)
  joins and (if market_id == home_id { hop.lender_id is none } else { hop.lender_id == market_id })
}

spec fn supports(
  db: State,
  subject: Subject,
  day: time.Date,
  saved: Measurement,
  hop: Hop,
) -> Bool {
  may_use(db, subject, day, saved) and measures(saved, hop, subject.market_id)
}

// A chain leads to the kilogram. Every measurement behind it is approved, counts on that day, is of
// the same crop, and is the market's own or from a market that it may borrow from.
pub proof fn chain_is_permitted(db: State, subject: Subject, day: time.Date) {
  claim if chain_for(db, subject, day) is some(chain) {
    chains.leads_to_kilogram(:measure(subject.measure_id), chain.map(step => step.hop))
  }

  claim if chain_for(db, subject, day) is some(chain) {
    every step in chain {
      not step.batch.evidence.is_empty() and every it in step.batch.evidence {
        db.measurements.row(it.0) == it.1 and supports(db, subject, day, it.1, step.hop)
      }
    }
  }

  the_search_is_fair(db, subject, day)
}

// A step's average has every measurement that belongs in it, and none of them twice.
pub proof fn steps_are_complete(db: State, subject: Subject, day: time.Date) {
  claim if chain_for(db, subject, day) is some(chain) {
    every step in chain {
      every id: Text {
        if db.measurements.row(id) is some(saved) and supports(db, subject, day, saved, step.hop) {
          step.batch.evidence.has((id, saved))
        }
      }
    }
  }

  claim if chain_for(db, subject, day) is some(chain) {
    every step in chain { has_no_repeats(step.batch.evidence) }
  }

  the_search_is_fair(db, subject, day)
}

spec fn has_no_repeats(evidence: [Evidence]) -> Bool { evidence.all_distinct(it => it.0) }

// Take any way to the kilogram that the saved measurements allow, where `ids` has a measurement for
// each hop. Then a chain is found. It's local if the rival is, and no longer than a rival of its
// kind. If it's just as long, it borrows no more.
pub proof fn chain_is_best(db: State, subject: Subject, day: time.Date, rival: [Hop], ids: [Text]) {
  require chains.leads_to_kilogram(:measure(subject.measure_id), rival) and ids.size == rival.size
  require every i in 0..rival.size {
    db.measurements.row(ids[i]) is some(saved) and supports(db, subject, day, saved, rival[i])
  }

  claim if chain_for(db, subject, day) returns found { found is not none }
  claim if chain_for(db, subject, day) is some(chain) and chains.is_local(rival) { is_local(chain) }
  claim if chain_for(db, subject, day) is some(chain)
      and is_local(chain) == chains.is_local(rival) {
    chains.is_as_good(chain.map(step => step.hop), rival)
  }

  if chain_for(db, subject, day) returns _ {
    the_search_is_fair(db, subject, day)
    steps = steps_for(db, subject, day)
    prove every hop in rival {
      any step in steps { step.hop == hop }
    }

    prove every hop in rival { hops_of(steps).has(hop) }
    chains.no_rival_is_better(hops_of(steps), :measure(subject.measure_id), rival)
  }
}

spec fn is_local(chain: [Step]) -> Bool {
  every step in chain { step.hop.lender_id is none }
}

pub spec fn is_all_measured_in(market_id: Str, chain: [Step]) -> Bool {
  every step in chain {
    every it in step.batch.evidence { it.1.observation.subject.market_id == market_id }
  }
}

// ## Lemmas about the code, which those rest on

// Whether a step has just the measurements that support its hop.
spec fn is_whole(db: State, subject: Subject, day: time.Date, step: Step) -> Bool {
  has_no_repeats(step.batch.evidence)
    and not step.batch.evidence.is_empty()
    and every it: Evidence {
      step.batch.evidence.has(it)
        == (db.measurements.row(it.0) == it.1 and supports(db, subject, day, it.1, step.hop))
    }
}

spec fn steps_for(db: State, subject: Subject, day: time.Date) -> [Step] {
  ranked_steps(db, Pool(db, subject.crop_id).counting_on(day), subject.market_id)
}

spec fn are_those_supported(db: State, subject: Subject, day: time.Date, steps: [Step]) -> Bool {
  (every step in steps { is_whole(db, subject, day, step) }) and every hop: Hop {
    every id: Text {
      if db.measurements.row(id) is some(saved) and supports(db, subject, day, saved, hop) {
        any step in steps { step.hop == hop }
      }
    }
  }
}

proof fn the_search_is_fair(db: State, subject: Subject, day: time.Date) {
  claim if chain_for(db, subject, day) returns _ {
    are_those_supported(db, subject, day, steps_for(db, subject, day))
  }

  if chain_for(db, subject, day) returns _ {
    pool = Pool(db, subject.crop_id)
    pools.just_those_count(db, subject.crop_id, pool, day)
    steps_are_those_supported(db, subject, day, pool.counting_on(day))
  }
}

// The search is offered a whole step for each hop that any measurement supports, and nothing else.
proof fn steps_are_those_supported(
  db: State,
  subject: Subject,
  day: time.Date,
  counting: [Frozen<Batch>],
) {
  require pools.are_those_counting(db, subject.crop_id, day, counting)
  claim are_those_supported(db, subject, day, ranked_steps(db, counting, subject.market_id))

  steps = ranked_steps(db, counting, subject.market_id)
  prove every step in steps { is_whole(db, subject, day, step) } by {
    a_batch_supports_its_hops(db, subject, day, step)
  }

  prove every hop: Hop {
    every saved: Measurement {
      measures(saved, hop, subject.market_id)
        == is_hop_of(pools.thing_of(saved.observation), hop, subject.market_id)
    }
  }

  prove every id: Text {
    if db.measurements.row(id) is some(saved) and may_use(db, subject, day, saved) {
      pools.is_in_force(db, subject.crop_id, (id, saved))
        and any batch in counting { batch.thing == pools.thing_of(saved.observation) }
    }
  }
}

spec fn is_hop_of(thing: Thing, hop: Hop, market_id: Str) -> Bool {
  hop == hop_of(thing, market_id) or hop == reversed(hop_of(thing, market_id))
}

proof fn a_batch_supports_its_hops(db: State, subject: Subject, day: time.Date, step: Step) {
  require step.batch.value.is_whole_on(db, subject.crop_id, day)
  require may_draw_on(db, subject.market_id, step.batch.thing.market_id)
  require is_hop_of(step.batch.thing, step.hop, subject.market_id)
  claim is_whole(db, subject, day, step)

  prove pools.thing_of(step.batch.evidence[0].1.observation) == step.batch.thing
  prove every saved: Measurement {
    measures(saved, step.hop, subject.market_id)
      == (pools.thing_of(saved.observation) == step.batch.thing)
  }
}

// No two batches tie, so the chain doesn't depend on the order that they come in.
pub proof fn same_batches_same_chain(
  db: State,
  other: State,
  subject: Subject,
  batches: [Frozen<Batch>],
  others: [Frozen<Batch>],
) {
  require identical(db.borrowings, other.borrowings)
  require (every batch in batches { others.has(batch) })
    and every batch in others { batches.has(batch) }
  require batches.all_distinct(it => it.evidence[0].0)
    and others.all_distinct(it => it.evidence[0].0)
  claim if chain_in(db, batches, subject) returns chain
      and chain_in(other, others, subject) returns twin {
    identical(chain, twin)
  }

  if chain_in(db, batches, subject) returns _ and chain_in(other, others, subject) returns _ {
    (mine, theirs) =
      (usable(db, batches, subject.market_id), usable(other, others, subject.market_id))
    prove mine.all_distinct(it => it.evidence[0].0) and theirs.all_distinct(it => it.evidence[0].0)
    prove (every batch in mine { theirs.has(batch) }) and every batch in theirs { mine.has(batch) }
    same_members_sorted(
      ranked(mine),
      ranked(theirs),
      (a, b) => tie_break(a.value) < tie_break(b.value),
    )
    prove identical(
      ranked_steps(db, batches, subject.market_id),
      ranked_steps(other, others, subject.market_id),
    )
  }
}
