// Turns quoted prices into prices per kilogram.
import time
import ../share/marks { Mark }
import ../share/records { Cost, Quote, Subject }
import ./arithmetic { PerKilogram, is_price, weight_by }
import ./conversion
import ./fraction { Fraction }
import ./pools { Batch, Pool, Pools }
import ./state { State }

pub data Rate { per_kg: PerKilogram, is_borrowed: Bool }

pub data Weight { kilograms: Fraction, is_borrowed: Bool }

pub fn rate_of(db: State, quote: Quote) -> Rate? {
  // The figure comes from the chain for the price's own market, crop, measure and day, or there's
  // none.
  claim match conversion.chain_for(db, quote.subject, quote.day) {
    some(chain) => is_price(result?.per_kg, quote.cost, weight_by(chain))
    none => result is none
  }

  // It's marked as borrowed just when another market made one of the measurements behind it.
  claim if result is some(rate)
      and conversion.chain_for(db, quote.subject, quote.day) is some(chain) {
    rate.is_borrowed != conversion.is_all_measured_in(quote.subject.market_id, chain)
  }

  proof conversion.chain_is_permitted(db, quote.subject, quote.day)
  prove if conversion.chain_for(db, quote.subject, quote.day) is some(chain) {
    chain.any(step => step.hop.is_borrowed())
      != conversion.is_all_measured_in(quote.subject.market_id, chain)
  }

  counting = Pool(db, quote.subject.crop_id).counting_on(quote.day)
  rate_by(try weigh(db, counting, quote.subject), quote.cost)
}

// Many prices have the same subject, so a query keeps one of these to find each chain only once.
// A weight is only remembered if it's the same on every day.
pub type Scale { pools: Pools = Pools(), weights: Map<Subject, Weight?> = Map() }

pub fn Scale.new() -> Scale { Scale {} }

// Whether each remembered weight is the one that this State gives its subject.
pub spec fn Scale.is_true_to(self, db: State) -> Bool {
  @pools.is_true_to(db) and every subject, weight in @weights {
    every day: time.Date { is_weight_on(db, subject, day, weight) }
  }
}

// A price is only called missing if it has no weight, which `weigh` claims is when it has no chain.
pub spec fn mark_of(db: State, quote: Quote) -> Mark {
  if weight_on(db, quote.subject, quote.day) is none { return :missing }
  rate = rate_of(db, quote) else return :check_weight
  if rate.is_borrowed { :borrowed } else { :local }
}

pub fn Scale.rate_and_mark(edit self, db: State, quote: Quote) -> (Rate?, Mark) {
  proved require @is_true_to(db)  // So a Scale can't be used once its weights are out of date.
  claim result.0 == rate_of(db, quote) and result.1 == mark_of(db, quote)
  claim @is_true_to(db)

  weight = @weight_for(db, quote) else return (none, :missing)
  rate = rate_by(weight, quote.cost) else return (none, :check_weight)
  (rate, Mark.of_figure(rate.is_borrowed))
}

fn Scale.weight_for(edit self, db: State, quote: Quote) -> Weight? {
  proved require @is_true_to(db)
  claim is_weight_on(db, quote.subject, quote.day, result) and @is_true_to(db)

  if @weights.get(quote.subject) is some(known) { return known }
  pool = @pools.of_crop(db, quote.subject.crop_id)
  weight = weigh(db, pool.value.counting_on(quote.day), quote.subject)
  if pool.value.is_seasonal() { return weight }
  prove every day: time.Date {
    identical(pool.value.counting_on(day), pool.value.counting_on(quote.day))
  } by {
    pools.no_season_no_change(pool.value, day, quote.day)
  }

  @weights[quote.subject] = weight
  weight
}

pub fn Scale.is_missing(edit self, db: State, quote: Quote) -> Bool {
  proved require @is_true_to(db)
  claim result == (mark_of(db, quote) is :missing) and @is_true_to(db)

  @weight_for(db, quote) is none
}

spec fn weight_on(db: State, subject: Subject, day: time.Date) -> Weight? {
  weigh(db, Pool(db, subject.crop_id).counting_on(day), subject)
}

// The prover only knows what a call gives once it's told that the call returns.
spec fn is_weight_on(db: State, subject: Subject, day: time.Date, weight: Weight?) -> Bool {
  Pool(db, subject.crop_id) returns _
    and Pool(db, subject.crop_id).counting_on(day) returns _
    and weigh(db, Pool(db, subject.crop_id).counting_on(day), subject) returns _
    and identical(weight, weight_on(db, subject, day))
}

pub fn weigh(db: State, counting: [Frozen<Batch>], subject: Subject) -> Weight? {
  claim (result is none) == (conversion.chain_in(db, counting, subject) is none)

  chain = try conversion.chain_in(db, counting, subject)
  Weight {
    kilograms: arithmetic.kilograms(chain),
    is_borrowed: chain.any(step => step.hop.is_borrowed()),
  }
}

fn rate_by(weight: Weight, cost: Cost) -> Rate? {
  per_kg = try arithmetic.per_kilogram(cost, weight.kilograms)
  Rate { per_kg, is_borrowed: weight.is_borrowed }
}

pub fn average(rates: [Rate]) -> Rate {
  require not rates.is_empty()
  claim is_average(result, rates)

  Rate {
    per_kg: rates.sum(rate => rate.per_kg).div(rates.size, :half_up),
    is_borrowed: rates.any(rate => rate.is_borrowed),
  }
}

// Whether it's their mean to the nearest pesewa, with halves going up, and is borrowed if any is.
pub spec fn is_average(mean: Rate, rates: [Rate]) -> Bool {
  excess = mean.per_kg.units * rates.size - rates.sum(rate => rate.per_kg.units)
  is_nearest = -rates.size < 2 * excess <= rates.size
  is_nearest and mean.is_borrowed == any rate in rates { rate.is_borrowed }
}
