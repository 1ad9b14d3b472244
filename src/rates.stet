// Turns quoted prices into prices per kilogram.
import ../share/records { Cedis, Quote, Subject }
import ./arithmetic
import ./conversion
import ./fraction { Fraction }
import ./state { State }

pub data Rate { per_kg: Cedis, is_borrowed: Bool }

data Weight { kilograms: Fraction, is_borrowed: Bool }

// Many prices have the same subject, so a query keeps one of these to find each chain only once.
// It doesn't notice a change to the State, and so mustn't outlast the query.
pub type Scale { weights: Map<Subject, Weight?> = Map() }

pub fn Scale.new() -> Scale { Scale {} }

pub fn Scale.rate(edit self, db: State, quote: Quote) -> Rate? {
  if not @weights.has(quote.subject) { @weights[quote.subject] = weigh(db, quote.subject) }
  some(some(weight)) = @weights.get(quote.subject) else return none
  per_kg = try arithmetic.per_kilogram(quote.cost, weight.kilograms)
  Rate { per_kg, is_borrowed: weight.is_borrowed }
}

pub fn rate_of(db: State, quote: Quote) -> Rate? {
  var scale = Scale()
  scale.rate(db, quote)
}

fn weigh(db: State, subject: Subject) -> Weight? {
  chain = try conversion.chain_for(db, subject)
  Weight {
    kilograms: arithmetic.kilograms(chain),
    is_borrowed: chain.any(step => step.hop.is_borrowed()),
  }
}

pub fn average(rates: [Rate]) -> Rate {
  require not rates.is_empty()

  Rate {
    per_kg: rates.sum(rate => rate.per_kg).div(rates.size, :half_up),
    is_borrowed: rates.any(rate => rate.is_borrowed),
  }
}
