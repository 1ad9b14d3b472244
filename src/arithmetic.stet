// The sums along a chain.
part arithmetic_proofs

import ../share/records { Cedis, Cost, Observation, Unit }
import ./conversion { Step }
import ./fraction { Fraction }
import ./pools { Batch, Evidence }
import ./ratio { Ratio }

// What one of a measure comes to, on average.
pub data Figure { measure_id: Text, amount: Fraction, unit: Unit }

// Averages measurements of one thing, the way round that the first of them was written.
pub fn figure(evidence: [Evidence]) -> Figure {
  claim is_mean(result, evidence)

  first = evidence[0].1.observation
  amounts = evidence.map(((_, saved)) => amount_in(first.unit, saved.observation))
  Figure {
    measure_id: first.subject.measure_id,
    amount: fraction.average(amounts),
    unit: first.unit,
  }
}

// A measurement has two ends. This is how many of `unit` make one of the other end.
pub fn amount_in(unit: Unit, observation: Observation) -> Fraction {
  claim result.value() == written_in(unit, observation)

  amount = Fraction(observation.amount.units, 1_000)
  if observation.unit == unit { amount } else { amount.inverse() }
}

// The same, by a batch's figure.
pub fn figure_amount_in(unit: Unit, batch: Batch) -> Fraction {
  claim result.equals(mean_in(unit, batch.evidence))

  if batch.figure.unit == unit { batch.figure.amount } else { batch.figure.amount.inverse() }
}

// How many of the unit that a step leads to make one of the unit that it leaves.
pub fn factor(step: Step) -> Fraction {
  claim result.equals(factor_of(step))

  figure_amount_in(step.hop.to, step.batch.value)
}

// What the measure at the start of the chain weighs.
pub fn kilograms(chain: [Step]) -> Fraction {
  claim result.equals(weight_by(chain))

  var total = Fraction(1)
  for done, step in chain {
    invariant total.equals(weight_by(chain[..done]))

    next = factor(step)
    spec product = ratio.times(total.value(), next.value())
    proof ratio.equal_products(
      total.value(),
      next.value(),
      weight_by(chain[..done]),
      factor_of(step),
    )
    total = total.times(next)
    proof ratio.equal_in_turn(total.value(), product, weight_by(chain[..done + 1]))
  }

  total
}

// The limit is the highest price over the lightest weighing. Only an absurd chain can pass it.
pub type PerKilogram = Cedis where 0 <= it <= 1_000_000_000

// This is none if it would be over the limit.
pub fn per_kilogram(cost: Cost, weight: Fraction) -> PerKilogram? {
  claim every like: Ratio {
    if weight.equals(like) { is_price(result, cost, like) }
  }

  exact = Fraction(cost.units).times(weight.inverse())
  prove every like: Ratio {
    if weight.equals(like) { ratio.round_alike(exact.value(), pesewas_per_kg(cost, like)) }
  } by {
    equal_weights(exact.value(), cost, weight.value(), like)
  }

  pesewas = try exact.rounded()
  PerKilogram.of(Cedis.units(pesewas))
}
