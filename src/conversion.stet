// Chooses the measurements that turn a tin, a heap or a sack into kilograms.
part conversion_proofs

import ../share/records { Observation, Subject, Unit }
import ./chains { Hop }
import ./state { Measurement, State }

// An approved measurement, and its id.
pub type Evidence = (Text, Measurement)

// One hop of a chain, and all the measurements behind it, in the order that they were recorded.
pub data Step { hop: Hop, evidence: List<Evidence> }

// The best chain for the subject, or none if nothing leads from it to a weight.
pub fn chain_for(db: State, subject: Subject) -> List<Step>? {
  chain_from(usable(db, subject), subject)
}

// The measurements of a crop that count, from every market.
pub fn of_crop(db: State, crop_id: Str) -> List<Evidence> {
  claim has_no_repeats(result)

  db.measurements
    .all_with_key(it => it.crop, crop_id)
    .to_list()
    .filter(((_, saved)) => saved.retired is none)
}

// Those that are the subject's market's own, or that it may borrow.
pub fn usable(db: State, subject: Subject) -> List<Evidence> {
  claim every it in result {
    db.measurements.row(it.0) == it.1 and may_use(db, subject, it.1)
  }

  claim every id: Text {
    if db.measurements.row(id) is some(row) and may_use(db, subject, row) { result.has((id, row)) }
  }

  claim has_no_repeats(result)

  of_crop(db, subject.crop_id).filter(((_, saved)) => {
    may_draw_on(db, subject.market_id, saved.observation.subject.market_id)
  })
}

fn may_draw_on(db: State, market_id: Str, source_id: Str) -> Bool {
  source_id == market_id or db.borrowings.has((market_id, source_id))
}

fn chain_from(pool: [Evidence], subject: Subject) -> List<Step>? {
  chain = try chains.best(ranked_hops(pool, subject.market_id), :measure(subject.measure_id))
  chain.map(hop => Step { hop, evidence: behind(hop, pool, subject.market_id) })
}

fn ranked_hops(pool: [Evidence], market_id: Str) -> List<Hop> {
  claim every hop: Hop {
    result.has(hop) == any it in pool { measures(it.1, hop, market_id) }
  }

  hops_in(pool, market_id).sorted_by(hop => tie_break(behind(hop, pool, market_id)))
}

// Each hop that the measurements allow a market, once.
pub fn hops_in(pool: [Evidence], market_id: Str) -> List<Hop> {
  claim every hop: Hop {
    result.has(hop) == any it in pool { measures(it.1, hop, market_id) }
  }

  var hops = List<Hop>()
  for done, (_, saved) in pool {
    invariant every hop: Hop {
      hops.has(hop) == any it in pool[..done] { measures(it.1, hop, market_id) }
    }

    forward = hop_of(saved.observation, market_id)
    if not hops.has(forward) { hops.push(forward) }
    if not hops.has(reversed(forward)) { hops.push(reversed(forward)) }
  }

  hops
}

pub fn hop_of(observation: Observation, market_id: Str) -> Hop {
  source_id = observation.subject.market_id
  Hop {
    from: :measure(observation.subject.measure_id),
    to: observation.unit,
    lender_id: if source_id == market_id { none } else { source_id },
  }
}

fn reversed(hop: Hop) -> Hop { Hop { from: hop.to, to: hop.from, lender_id: hop.lender_id } }

// The measurements of a hop, whichever way round they were written.
pub fn behind(hop: Hop, pool: [Evidence], market_id: Str) -> List<Evidence> {
  claim every it: Evidence {
    result.has(it) == (pool.has(it) and measures(it.1, hop, market_id))
  }

  claim if has_no_repeats(pool) { has_no_repeats(result) }

  backward = reversed(hop)
  pool.filter(((_, saved)) => {
    measured = hop_of(saved.observation, market_id)
    measured == hop or measured == backward
  })
}

// Sorts the hop that has the most measurements first, and then the one that was measured last.
fn tie_break(evidence: [Evidence]) -> (Int, Int) {
  latest = evidence.map(((_, saved)) => Int(saved.observation.day.day_number())).max()
  (-evidence.size, -(latest else panic("every hop comes from a measurement")))
}
