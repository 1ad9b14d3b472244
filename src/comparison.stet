// Sets a new measurement beside each market's figure for the same thing, so that a slip stands out.
// A weighing whose own market has no figure is set beside that market's chain too.
part comparison_proofs

import ../share/records { Observation }
import ./arithmetic { amount_in }
import ./fraction { Fraction }
import ./lists
import ./pools { Batch, Evidence, Pool, Thing }
import ./rates
import ./ratio { Ratio }
import ./state { State }
import ./wording

// A market's figure for the day of the new measurement, as in "2.5 kg".
pub data MarketFigure { market: Text, quantity: Text }

// A measurement is flagged if it's at least this far from its own market's figure or chain.
const flagged_percent = 15

// How far off it is. A chain can give so small a weight that `percent` wouldn't fit in an Int.
pub data Flag { percent: Text, is_above: Bool }

pub data Comparison {
  figures: List<MarketFigure>,
  chain_weight: Text?,  // As in "100 kg", for a weighing whose own market has no figure.
  flag: Flag?,
  is_seasonal: Bool,
}

// `pool` is that of the measurement's crop.
pub fn compare(db: State, pool: Pool, observation: Observation) -> Comparison {
  alike = alike_in(pool, observation)
  figures = lists.entries(db, :market).filter_map(market => {
    figure = try figure_in(market.id, alike, observation)
    some(MarketFigure {
      market: market.name,
      quantity: wording.quantity(db, figure, observation.unit),
    })
  })

  yardstick = yardstick_for(db, pool, alike, observation)
  Comparison {
    figures,
    chain_weight: match yardstick {
      :chain(kilograms) => wording.quantity(db, kilograms, :kilogram)
      :figure(_) | :nothing => none
    },
    flag: match yardstick {
      :figure(amount) | :chain(amount) => flag_for(share_of_expected(observation, amount))
      :nothing => none
    },
    is_seasonal: pools.has_season(db, observation),
  }
}

// What its own market would lead one to expect of a measurement.
type Yardstick = figure(Fraction) | chain(Fraction) | nothing

fn yardstick_for(
  db: State,
  pool: Pool,
  alike: [Frozen<Batch>],
  observation: Observation,
) -> Yardstick {
  if figure_in(observation.subject.market_id, alike, observation) is some(amount) {
    return :figure(amount)
  }

  kilograms = weight_by_own_chain(db, pool, observation) else return :nothing
  :chain(kilograms)
}

// The weight that a price of a weighing's own subject and day has, unless that's borrowed.
fn weight_by_own_chain(db: State, pool: Pool, observation: Observation) -> Fraction? {
  if observation.unit is not :kilogram { return none }
  market_id = observation.subject.market_id
  own = pool.counting_on(observation.day).filter(it => it.thing.market_id == market_id)
  rates.weigh(db, own, observation.subject)?.kilograms
}

fn flag_for(share: Fraction) -> Flag? {
  if not is_flagged(share) { return none }
  excess = share.times(Fraction(100)).rounded_in_full().sub_int(100)
  Flag { percent: "{excess.abs()}", is_above: not excess.negative }
}

// Whether its own market has a figure beside it, and it isn't flagged.
pub fn matches_own_figure(pool: Pool, observation: Observation) -> Bool {
  claim if result {
    any batch in pool.counting_on(observation.day) {
      batch.thing == pools.thing_of(observation)
        and is_close(arithmetic.share_of(observation, batch.evidence))
    }
  }

  claim if not result and pool.counting_on(observation.day).all_distinct(it => it.thing) {
    every batch in pool.counting_on(observation.day) {
      batch.thing != pools.thing_of(observation)
        or not is_close(arithmetic.share_of(observation, batch.evidence))
    }
  }

  share = share_of_own_figure(alike_in(pool, observation), observation) else return false
  not is_flagged(share)
}

// Each market's measurements of the same thing that count on its day.
fn alike_in(pool: Pool, observation: Observation) -> List<Frozen<Batch>> {
  Thing { measure_id, unit, .. } = pools.thing_of(observation)
  pool.counting_on(observation.day)
    .filter(it => it.thing.measure_id == measure_id and it.thing.unit == unit)
}

// A market's figure, if it has one, turned the same way round as `like`.
fn figure_in(market_id: Str, alike: [Frozen<Batch>], like: Observation) -> Fraction? {
  batch = try alike.first_where(it => it.thing.market_id == market_id)
  arithmetic.figure_amount_in(like.unit, batch.value)
}

fn share_of_own_figure(alike: [Frozen<Batch>], observation: Observation) -> Fraction? {
  claim match alike.first_where(it => it.thing.market_id == observation.subject.market_id) {
    some(batch) =>
      result is some(share) and share.equals(arithmetic.share_of(observation, batch.evidence))
    none => result is none
  }

  figure = try figure_in(observation.subject.market_id, alike, observation)
  share = share_of_expected(observation, figure)
  spec batch =
    alike.first_where(it => it.thing.market_id == observation.subject.market_id) else never
  proof arithmetic.equal_shares(share.value(), observation, figure.value(), batch.evidence)
  share
}

// What a measurement found, over what was expected.
fn share_of_expected(observation: Observation, expected: Fraction) -> Fraction {
  amount_in(observation.unit, observation).times(expected.inverse())
}

fn is_flagged(share: Fraction) -> Bool {
  claim every like: Ratio {
    if share.equals(like) { result != is_close(like) }
  }

  prove every like: Ratio {
    if share.equals(like) { is_close(share.value()) == is_close(like) }
  } by {
    equally_close(share.value(), like)
  }

  is_high = share.is_at_least(Fraction(100 + flagged_percent, 100))
  is_low = Fraction(100 - flagged_percent, 100).is_at_least(share)
  is_high or is_low
}
