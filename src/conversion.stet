// Chooses the measurements that turn a tin, a heap or a sack into kilograms.
part conversion_proofs

import time
import ../share/records { Subject, Unit }
import ./chains { Hop }
import ./pools { Batch, Evidence, Pool, Thing }
import ./state { Measurement, State }

// One hop of a chain, and all the measurements behind it.
pub data Step { hop: Hop, batch: Frozen<Batch> }

// The best chain for a price of the subject on that day, or none if nothing leads from it to a
// weight.
pub fn chain_for(db: State, subject: Subject, day: time.Date) -> List<Step>? {
  chain_in(db, Pool(db, subject.crop_id).counting_on(day), subject)
}

// The same, for a caller that already has the crop's batches that count on that day.
pub fn chain_in(db: State, counting: [Frozen<Batch>], subject: Subject) -> List<Step>? {
  spec offered = ranked_steps(db, counting, subject.market_id)
  claim match (result, chains.best(hops_of(offered), :measure(subject.measure_id))) {
    (some(chain), some(hops)) => hops_of(chain) == hops
      and every step in chain { offered.has(step) }
    (none, none) => true
    else => false
  }

  steps = ranked_steps(db, counting, subject.market_id)
  chain = try chains.best(hops_of(steps), :measure(subject.measure_id))
  chain.map(hop => {
    copy (steps.first_where(step => step.hop == hop) else panic("every hop comes from a step"))
  })
}

// Each step that a market could take, in the order that breaks a tie.
fn ranked_steps(db: State, counting: [Frozen<Batch>], market_id: Str) -> List<Step> {
  claim every step in result {
    counting.has(step.batch)
      and may_draw_on(db, market_id, step.batch.thing.market_id)
      and is_hop_of(step.batch.thing, step.hop, market_id)
  }

  claim every batch in counting {
    if may_draw_on(db, market_id, batch.thing.market_id) {
      every hop: Hop {
        if is_hop_of(batch.thing, hop, market_id) {
          any step in result { step.hop == hop }
        }
      }
    }
  }

  steps_in(ranked(usable(db, counting, market_id)), market_id)
}

fn ranked(batches: [Frozen<Batch>]) -> List<Frozen<Batch>> {
  claim is_permutation(result, batches)
  claim if batches.all_distinct(it => it.evidence[0].0) {
    result.strictly_sorted((a, b) => tie_break(a.value) < tie_break(b.value))
  }

  batches.sorted_by(batch => tie_break(batch.value))
}

fn hops_of(steps: [Step]) -> List<Hop> { steps.map(step => step.hop) }

// Those that are a market's own, or that it may borrow.
pub fn usable(db: State, batches: [Frozen<Batch>], market_id: Str) -> List<Frozen<Batch>> {
  batches.filter(batch => may_draw_on(db, market_id, batch.thing.market_id))
}

fn may_draw_on(db: State, market_id: Str, source_id: Str) -> Bool {
  source_id == market_id or db.borrowings.has((market_id, source_id))
}

// A figure can be used in either direction.
fn steps_in(batches: [Frozen<Batch>], market_id: Str) -> List<Step> {
  batches.flat_map(batch => {
    forward = hop_of(batch.thing, market_id)
    [Step { hop: reversed(forward), batch }, Step { hop: forward, batch }]
  })
}

pub fn hop_of(thing: Thing, market_id: Str) -> Hop {
  Hop {
    from: :measure(thing.measure_id),
    to: thing.unit,
    lender_id: if thing.market_id == market_id { none } else { thing.market_id },
  }
}

fn reversed(hop: Hop) -> Hop { Hop { from: hop.to, to: hop.from, lender_id: hop.lender_id } }

// The most measurements come first, then what was measured last, and then what was sent in first.
fn tie_break(batch: Batch) -> (Int, Int, Str) {
  (-batch.evidence.size, -batch.last_day_number, batch.evidence[0].0)
}
