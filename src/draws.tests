// Draws books and records at random. Lists that Stet draws by itself are mostly too sparse to have
// long chains or ties.
import random
import time
import ../share/records { Amount, Cedis, GoodDays, Thousandths }
import ./model { Crop, Finding, Goods, Market, Measure, Model, Sale, Status, today }

pub fn drawn_book(seed: u64) -> Model {
  var dice = random.new(seed), model = Model {}
  for number in 0..dice.below(30) {
    model.findings.push(drawn_finding(edit dice, "measurement {number.zero_pad(2)}"))
  }

  for number in 0..dice.below(20) {
    model.sales.push(drawn_sale(edit dice, "price {number.zero_pad(2)}"))
  }

  for borrower in Market.all {
    for lender in Market.all {
      if borrower != lender and dice.below(2) == 0 { model.borrowing.push((borrower, lender)) }
    }
  }

  for _ in 0..dice.below(6) {
    (key, good_days) = drawn_season(edit dice)
    model.seasons[key] = good_days
  }

  model
}

// A book in which each measurement has been made again, since few others come near to agreeing.
pub fn drawn_routine(seed: u64) -> Model {
  var dice = random.new(seed), model = drawn_book(seed)
  for first in copy model.findings {
    var again = drawn_repeat(edit dice, first, "repeat of {first.id}")
    for _ in 0..dice.below(3) {
      said = if dice.below(3) == 0 { copy again } else { drawn_repeat(edit dice, first, "") }
      again.remarks.push(said.remark("Wrong"))
    }

    if dice.below(6) == 0 { again.status = :sent_back }
    model.findings.push(again)
  }

  model
}

// A waiting measurement of the same thing as `first`, which is often just inside or outside 15%.
pub fn drawn_repeat(edit dice: random.Rng, first: Finding, id: Str) -> Finding {
  percent = one_of(edit dice, [85, 90, 100, 110, 115])
  thousandths = first.amount.units * percent / 100 + one_of(edit dice, [-1, 0, 1])
  Finding {
    id,
    goods: first.goods,
    amount: Amount.of(Thousandths.units(thousandths)) else first.amount,
    unit: first.unit,
    day: if dice.below(2) == 0 { first.day } else { drawn_day(edit dice) },
    status: :waiting,
  }
}

// Most of these just reach from one drawn day to another, or just fail to.
pub fn drawn_season(edit dice: random.Rng) -> ((Crop, Measure), GoodDays) {
  goods = drawn_goods(edit dice)
  choices: [GoodDays] = [0, 0, 1, 1, 2, 28, 29, 60, 180]
  ((goods.crop, goods.measure), one_of(edit dice, choices))
}

pub fn drawn_sale(edit dice: random.Rng, id: Str) -> Sale {
  Sale {
    id,
    goods: drawn_goods(edit dice),
    cost: Cedis.units(drawn_size(edit dice, 100_000_000)),
    day: drawn_day(edit dice),
  }
}

pub fn drawn_finding(edit dice: random.Rng, id: Str) -> Finding {
  (goods, unit) = (drawn_goods(edit dice), one_of(edit dice, Measure.all))
  Finding {
    id,
    goods,
    amount: Thousandths.units(drawn_size(edit dice, 10_000_000)),
    unit: if unit == goods.measure { none } else { unit },
    day: drawn_day(edit dice),
    status: if dice.below(3) == 0 { one_of(edit dice, Status.all) } else { :approved },
  }
}

fn drawn_goods(edit dice: random.Rng) -> Goods {
  Goods {
    market: one_of(edit dice, Market.all),
    crop: if dice.below(5) == 0 { :gari } else { :maize },
    measure: one_of(edit dice, Measure.all),
  }
}

// Mostly one of three days, and otherwise just inside or outside a period.
fn drawn_day(edit dice: random.Rng) -> time.Date {
  age = if dice.below(4) == 0 {
    one_of(edit dice, [29, 30, 89, 90, 364, 365])
  } else {
    dice.below(3)
  }

  today.plus_days(-age) else never
}

// Either end of the range, a round number that leaves halves, an ordinary one, or any at all.
fn drawn_size(edit dice: random.Rng, most: Int) -> Int {
  match dice.below(8) {
    0 => 1
    1 => most
    2 | 3 => 2_000
    4 => 1 + dice.below(most)
    else => 1 + dice.below(9_000)
  }
}

pub fn one_of<T: Copy>(edit dice: random.Rng, choices: [T]) -> T {
  choices[dice.below(choices.size)]
}
