// Chooses the measurements that turn a tin, a heap or a sack into kilograms.
part conversion_proofs

import time
import ../share/records { Observation, Subject, Unit }
import ./chains { Hop }
import ./pools { Batch, Evidence, Pool, Thing }
import ./state { Measurement, State }

// One hop of a chain, and all the measurements behind it.
pub data Step { hop: Hop, batch: Frozen<Batch> }

// The best chain for a price of the subject on that day, or none if nothing leads from it to a
// weight.
pub fn chain_for(db: State, subject: Subject, day: time.Date) -> List<Step>? {
  chain_in(db, Pool(db, subject.crop_id), subject, day)
}

// The same, for a caller that already has the pool of the subject's crop.
pub fn chain_in(db: State, pool: Pool, subject: Subject, day: time.Date) -> List<Step>? {
  ranked =
    usable(db, pool.counting_on(day), subject.market_id).sorted_by(batch => tie_break(batch.value))
  steps = steps_in(ranked, subject.market_id)
  chain = try chains.best(steps.map(step => step.hop), :measure(subject.measure_id))
  chain.map(hop => {
    copy (steps.first_where(step => step.hop == hop) else panic("every hop comes from a step"))
  })
}

// Those that are a market's own, or that it may borrow.
pub fn usable(db: State, batches: [Frozen<Batch>], market_id: Str) -> List<Frozen<Batch>> {
  batches.filter(batch => may_draw_on(db, market_id, batch.thing.market_id))
}

fn may_draw_on(db: State, market_id: Str, source_id: Str) -> Bool {
  source_id == market_id or db.borrowings.has((market_id, source_id))
}

// A figure can be used in either direction.
fn steps_in(batches: [Frozen<Batch>], market_id: Str) -> List<Step> {
  batches.flat_map(batch => {
    forward = hop_of(batch.thing, market_id)
    [Step { hop: reversed(forward), batch }, Step { hop: forward, batch }]
  })
}

pub fn hop_of(thing: Thing, market_id: Str) -> Hop {
  Hop {
    from: :measure(thing.measure_id),
    to: thing.unit,
    lender_id: if thing.market_id == market_id { none } else { thing.market_id },
  }
}

fn reversed(hop: Hop) -> Hop { Hop { from: hop.to, to: hop.from, lender_id: hop.lender_id } }

// The most measurements come first, then what was measured last, and then what was sent in first.
fn tie_break(batch: Batch) -> (Int, Int, Str) {
  (-batch.evidence.size, -batch.last_day_number, batch.evidence[0].0)
}
