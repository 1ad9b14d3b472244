// What the sums should come to. The definitions here don't call the code that they judge.
part of arithmetic

// How many of `unit` a measurement found in one of its other unit.
spec fn written_in(unit: Unit, observation: Observation) -> Ratio {
  thousandths = observation.amount.units
  if observation.unit == unit { ratio.of(thousandths, 1_000) } else { ratio.of(1_000, thousandths) }
}

// There's always a measurement, so the `else` is never taken.
spec fn first_unit(evidence: [Evidence]) -> Unit {
  (_, saved) = evidence.first() else return :kilogram
  saved.observation.unit
}

// The mean of some measurements, the way round that the first was written.
spec fn mean_of(evidence: [Evidence]) -> Ratio {
  unit = first_unit(evidence)
  ratio.mean(evidence.map(it => written_in(unit, it.1.observation)))
}

pub spec fn is_mean(found: Figure, evidence: [Evidence]) -> Bool {
  found.amount.equals(mean_of(evidence)) and found.unit == first_unit(evidence)
}

// How many of the unit that a step leads to make one of the unit that it leaves.
spec fn factor_of(step: Step) -> Ratio {
  mean = mean_of(step.batch.evidence)
  if first_unit(step.batch.evidence) == step.hop.to { mean } else { ratio.inverse(mean) }
}

pub spec fn weight_by(chain: [Step]) -> Ratio {
  last = chain.last() else return ratio.of(1, 1)
  ratio.times(weight_by(chain[..chain.size - 1]), factor_of(last))
}

// A new measurement over the mean of some others of the same thing, turned the same way round as
// it.
pub spec fn share_of(found: Observation, evidence: [Evidence]) -> Ratio {
  over(found, mean_in(found.unit, evidence))
}

spec fn over(found: Observation, expected: Ratio) -> Ratio {
  ratio.times(ratio.of(found.amount.units, 1_000), ratio.inverse(expected))
}

spec fn mean_in(unit: Unit, evidence: [Evidence]) -> Ratio {
  if first_unit(evidence) == unit { mean_of(evidence) } else { ratio.inverse(mean_of(evidence)) }
}

spec fn pesewas_per_kg(cost: Cost, weight: Ratio) -> Ratio {
  ratio.times(ratio.of(cost.units, 1), ratio.inverse(weight))
}

// Whether it's the cost over the weight, to the nearest pesewa, or is none since that's over a
// billion cedis.
pub spec fn is_price(price: PerKilogram?, cost: Cost, weight: Ratio) -> Bool {
  match price {
    some(cedis) => ratio.rounds_to(pesewas_per_kg(cost, weight), cedis.units)
    none => ratio.rounds_above(pesewas_per_kg(cost, weight), 100 * 1_000_000_000)
  }
}

proof fn equal_weights(pesewas: Ratio, cost: Cost, weight: Ratio, like: Ratio) {
  require ratio.are_equal(pesewas, pesewas_per_kg(cost, weight)) and ratio.are_equal(weight, like)
  claim ratio.round_alike(pesewas, pesewas_per_kg(cost, like))

  paid = ratio.of(cost.units, 1)
  ratio.equal_products(paid, ratio.inverse(weight), paid, ratio.inverse(like))
  ratio.equal_in_turn(pesewas, pesewas_per_kg(cost, weight), pesewas_per_kg(cost, like))
  ratio.equal_roundings(pesewas, pesewas_per_kg(cost, like))
}

pub proof fn equal_shares(share: Ratio, found: Observation, expected: Ratio, evidence: [Evidence]) {
  require ratio.are_equal(share, over(found, expected))
  require ratio.are_equal(expected, mean_in(found.unit, evidence))
  claim ratio.are_equal(share, share_of(found, evidence))

  amount = ratio.of(found.amount.units, 1_000)
  ratio.equal_products(
    amount,
    ratio.inverse(expected),
    amount,
    ratio.inverse(mean_in(found.unit, evidence)),
  )
  ratio.equal_in_turn(share, over(found, expected), share_of(found, evidence))
}
