// Sets a new measurement beside the approved ones of the same thing, so that a slip stands out.
part comparison_proofs

import ../share/records { Observation }
import ./arithmetic { amount_in }
import ./chains { Hop }
import ./conversion { Step }
import ./fraction { Fraction }
import ./lists
import ./pools { Batch, Evidence, Pool, Thing }
import ./rates
import ./ratio { Ratio }
import ./state { State }
import ./wording

// A market's figure for the day of the new measurement, as in "2.5 kg".
pub data Benchmark { market: Text, average: Text }

// A measurement is flagged if it's at least this far from its own market's average or chain.
const surprising_percent = 15

pub data Comparison {
  benchmarks: List<Benchmark>,
  chain_weight: Text?,  // As in "100 kg", for a weighing whose own market has no benchmark.
  surprise: Text?,      // As in "90% below", if it's flagged.
  is_seasonal: Bool,
}

// `pool` is that of the measurement's crop.
pub fn compare(db: State, pool: Pool, observation: Observation) -> Comparison {
  alike = alike_in(pool, observation)
  benchmarks = lists.entries(db, :market).filter_map(market => {
    average = try average_in(market.id, alike, observation)
    some(Benchmark {
      market: market.name,
      average: wording.quantity(db, average, observation.unit),
    })
  })

  var share = share_of_usual(alike, observation), chain_weight: Text? = none
  if share is none and weight_by_own_chain(db, pool, observation) is some(kilograms) {
    share = amount_in(:kilogram, observation).times(kilograms.inverse())
    chain_weight = wording.quantity(db, kilograms, :kilogram)
  }

  Comparison {
    benchmarks,
    chain_weight,
    surprise: if share is some(known) { surprise(known) } else { none },
    is_seasonal: pools.has_season(db, observation),
  }
}

// The weight that a price of a weighing's own subject and day has, unless that's borrowed.
fn weight_by_own_chain(db: State, pool: Pool, observation: Observation) -> Fraction? {
  if observation.unit is not :kilogram { return none }
  market_id = observation.subject.market_id
  own = pool.counting_on(observation.day).filter(it => it.thing.market_id == market_id)
  rates.weigh(db, own, observation.subject)?.kilograms
}

// Whether its own market has a figure beside it, and it isn't flagged.
pub fn is_near_usual(pool: Pool, observation: Observation) -> Bool {
  claim if result {
    any batch in pool.counting_on(observation.day) {
      batch.thing == pools.thing_of(observation)
        and is_close(arithmetic.share_of(observation, batch.evidence))
    }
  }

  claim if not result and pool.counting_on(observation.day).all_distinct(it => it.thing) {
    every batch in pool.counting_on(observation.day) {
      batch.thing != pools.thing_of(observation)
        or not is_close(arithmetic.share_of(observation, batch.evidence))
    }
  }

  share = share_of_usual(alike_in(pool, observation), observation) else return false
  not is_surprising(share)
}

// Each market's measurements of the same thing that count on its day.
fn alike_in(pool: Pool, observation: Observation) -> List<Frozen<Batch>> {
  Thing { measure_id, unit, .. } = pools.thing_of(observation)
  pool.counting_on(observation.day)
    .filter(it => it.thing.measure_id == measure_id and it.thing.unit == unit)
}

// A chain can give so small a weight that the percentage wouldn't fit in an Int.
fn surprise(share: Fraction) -> Text? {
  if not is_surprising(share) { return none }
  percent = share.times(Fraction(100)).rounded_in_full().sub_int(100)
  "{percent.abs()}% {if percent.negative { "below" } else { "above" }}"
}

// It over its own market's figure, if there is one.
fn share_of_usual(alike: [Frozen<Batch>], observation: Observation) -> Fraction? {
  claim match alike.first_where(it => it.thing.market_id == observation.subject.market_id) {
    some(batch) =>
      result is some(share) and share.equals(arithmetic.share_of(observation, batch.evidence))
    none => result is none
  }

  usual = try average_in(observation.subject.market_id, alike, observation)
  share = amount_in(observation.unit, observation).times(usual.inverse())
  spec batch =
    alike.first_where(it => it.thing.market_id == observation.subject.market_id) else never
  proof arithmetic.equal_shares(share.value(), observation, usual.value(), batch.evidence)
  share
}

fn is_surprising(share: Fraction) -> Bool {
  claim every like: Ratio {
    if share.equals(like) { result != is_close(like) }
  }

  prove every like: Ratio {
    if share.equals(like) { is_close(share.value()) == is_close(like) }
  } by {
    equally_close(share.value(), like)
  }

  is_high = share.is_at_least(Fraction(100 + surprising_percent, 100))
  is_low = Fraction(100 - surprising_percent, 100).is_at_least(share)
  is_high or is_low
}

// What a chain would take from a market for the same measure and unit as `like`.
fn average_in(market_id: Str, alike: [Frozen<Batch>], like: Observation) -> Fraction? {
  hop = Hop { from: :measure(like.subject.measure_id), to: like.unit, lender_id: none }
  batch = try alike.first_where(it => it.thing.market_id == market_id)
  arithmetic.factor(Step { hop, batch })
}
