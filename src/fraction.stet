// Exact fractions, so that a chain of any length is only rounded once.
import big { Integer }
import ./ratio { Ratio }

pub type Fraction { numerator: Integer, denominator: Integer }
  claim @numerator.value() > 0 and @denominator.value() > 0

pub spec fn Fraction.value(self) -> Ratio { ratio.of(@numerator.value(), @denominator.value()) }
pub spec fn Fraction.equals(self, number: Ratio) -> Bool { ratio.are_equal(@value(), number) }

pub fn Fraction.new(numerator: Int, denominator: Int = 1) -> Fraction {
  require numerator > 0 and denominator > 0
  claim result.value() == ratio.of(numerator, denominator)

  Fraction { numerator: Integer.from_int(numerator), denominator: Integer.from_int(denominator) }
}

fn in_lowest_terms(numerator: Integer, denominator: Integer) -> Fraction {
  proved require numerator.value() > 0 and denominator.value() > 0
  claim result.equals(ratio.of(numerator.value(), denominator.value()))

  common = numerator.magnitude.gcd(denominator.magnitude).to_integer()
  Fraction {
    numerator: without_factor(numerator, common),
    denominator: without_factor(denominator, common),
  }
}

// Stet's gcd is only tested, so this checks that nothing is left over.
fn without_factor(number: Integer, factor: Integer) -> Integer {
  claim result.value() * factor.value() == number.value()

  division = number.div_rem_floor(factor) else panic("a common factor isn't zero")
  if not division.remainder.is_zero() { panic("a common factor leaves nothing over") }
  division.quotient
}

fn quotient(number: Integer, divisor: Integer) -> Integer {
  number.div_rounded(divisor, :half_up) else panic("both parts of a fraction are positive")
}

pub fn Fraction.inverse(self) -> Fraction {
  Fraction { numerator: @denominator, denominator: @numerator }
}

pub fn Fraction.times(self, other: Fraction) -> Fraction {
  claim result.equals(ratio.times(@value(), other.value()))

  in_lowest_terms(@numerator.mul(other.numerator), @denominator.mul(other.denominator))
}

fn Fraction.plus(self, other: Fraction) -> Fraction {
  claim result.equals(ratio.plus(@value(), other.value()))

  numerator = @numerator.mul(other.denominator).add(other.numerator.mul(@denominator))
  in_lowest_terms(numerator, @denominator.mul(other.denominator))
}

pub fn Fraction.is_at_least(self, other: Fraction) -> Bool {
  @numerator.mul(other.denominator).compare(other.numerator.mul(@denominator)) >= 0
}

pub fn average(fractions: [Fraction]) -> Fraction {
  require not fractions.is_empty()
  spec values = fractions.map(it => it.value())
  claim result.equals(ratio.mean(values))

  var total = fractions[0]
  for done in 1..fractions.size {
    invariant total.equals(ratio.total(values[..done]))

    spec sum = ratio.plus(total.value(), values[done])
    proof ratio.equal_sums(total.value(), values[done], ratio.total(values[..done]), values[done])
    total = total.plus(fractions[done])
    proof ratio.equal_in_turn(total.value(), sum, ratio.total(values[..done + 1]))
  }

  share = Fraction(1, fractions.size)
  mean = total.times(share)
  proof ratio.equal_products(total.value(), share.value(), ratio.total(values), share.value())
  proof ratio.equal_in_turn(
    mean.value(),
    ratio.times(total.value(), share.value()),
    ratio.mean(values),
  )
  mean
}

// The nearest whole number, with halves going up. It's none if that's too large for an Int.
pub fn Fraction.rounded(self) -> Int? {
  claim if result is some(whole) { ratio.rounds_to(@value(), whole) }
  claim if result is none { ratio.rounds_above(@value(), Int.max_value()) }

  quotient(@numerator, @denominator).to_int()
}

// The same, however large it is.
pub fn Fraction.rounded_in_full(self) -> Integer { quotient(@numerator, @denominator) }

// Writes it to three decimal places, or more if it takes that to show three digits.
pub fn Fraction.digits(self) -> Text {
  var places = 3
  while @scaled(places).size < 3 { places += 1 }
  padded = @scaled(places).pad_start(places + 1, fill: '0')
  point = padded.size - places
  "{padded[..point]}.{padded[point..]}"
}

fn Fraction.scaled(self, places: Size) -> Text {
  quotient(@numerator.mul(Integer.from_int(10).pow(places)), @denominator).decimal()
}

expect average([Fraction(1, 2), Fraction(1, 3), Fraction(2)]) == Fraction(17, 18)
expect Fraction(5, 2).rounded() == 3 and Fraction(7, 3).rounded() == 2
expect Fraction(Int.max_value()).times(Fraction(2)).rounded() is none
expect Fraction(200, 3).digits() == "66.667" and Fraction(1, 3000).digits() == "0.000333"
