// The sums along a chain.
import ../share/records { Cedis, Cost, Observation, Unit }
import ./conversion { Step }
import ./fraction { Fraction }

// What one of a measure comes to, on average.
pub data Figure { measure_id: Text, amount: Fraction, unit: Unit }

// Averages a step's measurements, the way round that the first of them was written.
pub fn figure(step: Step) -> Figure {
  first = step.evidence[0].1.observation
  amounts = step.evidence.map(((_, saved)) => amount_in(first.unit, saved.observation))
  Figure {
    measure_id: first.subject.measure_id,
    amount: fraction.average(amounts),
    unit: first.unit,
  }
}

// A measurement has two ends. This is how many of `unit` make one of the other end.
pub fn amount_in(unit: Unit, observation: Observation) -> Fraction {
  amount = Fraction(observation.amount.units, 1_000)
  if observation.unit == unit { amount } else { amount.inverse() }
}

// What the measure at the start of the chain weighs.
pub fn kilograms(chain: [Step]) -> Fraction {
  var total = Fraction(1)
  for step in chain {
    Figure { amount, unit, .. } = figure(step)
    total = total.times(if unit == step.hop.to { amount } else { amount.inverse() })
  }

  total
}

// The limit is the highest price over the lightest weighing. Only an absurd chain can pass it.
pub type PerKilogram = Cedis where 0 <= it <= 1_000_000_000

// This is none if it would be over the limit.
pub fn per_kilogram(cost: Cost, weight: Fraction) -> PerKilogram? {
  pesewas = try Fraction(cost.units).times(weight.inverse()).rounded()
  PerKilogram.of(Cedis.units(pesewas))
}
