// Sets a new measurement beside the approved ones of the same thing, so that a slip stands out.
import ../share/records { Observation }
import ./arithmetic { amount_in }
import ./chains { Hop }
import ./conversion { Step }
import ./fraction { Fraction }
import ./lists
import ./pools { Batch, Pool, Thing }
import ./state { State }
import ./wording

// A market's figure for the day of the new measurement, as in "2.5 kg".
pub data Benchmark { market: Text, average: Text }

// A measurement is flagged if it's at least this far from its own market's approved average.
const surprising_percent = 15

// If it's flagged, `surprise` is how many percent above that it is, or is negative if it's below.
pub data Comparison { benchmarks: List<Benchmark>, surprise: Int?, is_seasonal: Bool }

// `pool` is that of the measurement's crop.
pub fn compare(db: State, pool: Pool, observation: Observation) -> Comparison {
  (thing, alike) = (pools.thing_of(observation), alike_in(pool, observation))
  benchmarks = lists.entries(db, :market).filter_map(market => {
    average = try average_in(market.id, alike, observation)
    some(Benchmark {
      market: market.name,
      average: wording.quantity(db, average, observation.unit),
    })
  })

  is_seasonal = pools.good_days_of(db, observation.subject.crop_id, thing) is not none
  Comparison { benchmarks, surprise: surprise(alike, observation), is_seasonal }
}

// Whether its own market has a figure beside it, and it isn't flagged.
pub fn is_near_usual(pool: Pool, observation: Observation) -> Bool {
  share = share_of_usual(alike_in(pool, observation), observation) else return false
  not is_surprising(share)
}

// Each market's measurements of the same thing that count on its day.
fn alike_in(pool: Pool, observation: Observation) -> List<Frozen<Batch>> {
  Thing { measure_id, unit, .. } = pools.thing_of(observation)
  pool.counting_on(observation.day)
    .filter(it => it.thing.measure_id == measure_id and it.thing.unit == unit)
}

fn surprise(alike: [Frozen<Batch>], observation: Observation) -> Int? {
  share = try share_of_usual(alike, observation)
  if not is_surprising(share) { return none }
  (try share.times(Fraction(100)).rounded()) - 100
}

// It over its own market's figure, if there is one.
fn share_of_usual(alike: [Frozen<Batch>], observation: Observation) -> Fraction? {
  usual = try average_in(observation.subject.market_id, alike, observation)
  amount_in(observation.unit, observation).times(usual.inverse())
}

fn is_surprising(share: Fraction) -> Bool {
  is_high = share.is_at_least(Fraction(100 + surprising_percent, 100))
  is_low = Fraction(100 - surprising_percent, 100).is_at_least(share)
  is_high or is_low
}

// What a chain would take from a market for the same measure and unit as `like`.
fn average_in(market_id: Str, alike: [Frozen<Batch>], like: Observation) -> Fraction? {
  hop = Hop { from: :measure(like.subject.measure_id), to: like.unit, lender_id: none }
  batch = try alike.first_where(it => it.thing.market_id == market_id)
  arithmetic.factor(Step { hop, batch })
}
