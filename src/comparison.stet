// Sets a new measurement beside the approved ones of the same thing, so that a slip stands out.
import ../share/records { Observation }
import ./arithmetic { amount_in }
import ./chains { Hop }
import ./conversion { Evidence, Step }
import ./fraction { Fraction }
import ./lists
import ./state { State }
import ./wording

// A market's approved average, as in "2.5 kg".
pub data Benchmark { market: Text, average: Text }

// A measurement is flagged if it's at least this far from its own market's approved average.
const surprising_percent = 15

// If it's flagged, `surprise` is how many percent above that it is, or is negative if it's below.
pub data Comparison { benchmarks: List<Benchmark>, surprise: Int? }

pub fn compare(db: State, observation: Observation) -> Comparison {
  pool = conversion.of_crop(db, observation.subject.crop_id)
  benchmarks = lists.entries(db, :market).filter_map(market => {
    average = try average_in(market.id, pool, observation)
    some(Benchmark {
      market: market.name,
      average: wording.quantity(db, average, observation.unit),
    })
  })

  Comparison { benchmarks, surprise: surprise(pool, observation) }
}

fn surprise(pool: [Evidence], observation: Observation) -> Int? {
  usual = try average_in(observation.subject.market_id, pool, observation)
  share = amount_in(observation.unit, observation).times(usual.inverse())
  is_high = share.is_at_least(Fraction(100 + surprising_percent, 100))
  is_low = Fraction(100 - surprising_percent, 100).is_at_least(share)
  if not is_high and not is_low { return none }
  (try share.times(Fraction(100)).rounded()) - 100
}

// What a chain would take from a market for the same measure and unit as `like`.
fn average_in(market_id: Str, pool: [Evidence], like: Observation) -> Fraction? {
  hop = Hop { from: :measure(like.subject.measure_id), to: like.unit, lender_id: none }
  evidence = conversion.behind(hop, pool, market_id)
  if evidence.is_empty() { return none }
  arithmetic.factor(Step { hop, evidence })
}
