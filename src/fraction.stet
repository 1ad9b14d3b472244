// Exact fractions, so that a chain of any length is only rounded once.
import big { Integer }

pub type Fraction { numerator: Integer, denominator: Integer }

pub fn Fraction.new(numerator: Int, denominator: Int = 1) -> Fraction {
  require numerator > 0 and denominator > 0

  Fraction { numerator: Integer.from_int(numerator), denominator: Integer.from_int(denominator) }
}

fn in_lowest_terms(numerator: Integer, denominator: Integer) -> Fraction {
  common = numerator.magnitude.gcd(denominator.magnitude).to_integer()
  Fraction { numerator: quotient(numerator, common), denominator: quotient(denominator, common) }
}

fn quotient(number: Integer, divisor: Integer) -> Integer {
  number.div_rounded(divisor, :half_up) else panic("both parts of a fraction are positive")
}

pub fn Fraction.inverse(self) -> Fraction {
  Fraction { numerator: @denominator, denominator: @numerator }
}

pub fn Fraction.times(self, other: Fraction) -> Fraction {
  in_lowest_terms(@numerator.mul(other.numerator), @denominator.mul(other.denominator))
}

fn Fraction.plus(self, other: Fraction) -> Fraction {
  numerator = @numerator.mul(other.denominator).add(other.numerator.mul(@denominator))
  in_lowest_terms(numerator, @denominator.mul(other.denominator))
}

pub fn Fraction.is_at_least(self, other: Fraction) -> Bool {
  @numerator.mul(other.denominator).compare(other.numerator.mul(@denominator)) >= 0
}

pub fn average(fractions: [Fraction]) -> Fraction {
  require not fractions.is_empty()

  var total = fractions[0]
  for next in fractions[1..] { total = total.plus(next) }
  total.times(Fraction(1, fractions.size))
}

// The nearest whole number, with halves going up. It's none if that's too large for an Int.
pub fn Fraction.rounded(self) -> Int? { quotient(@numerator, @denominator).to_int() }

// Writes it to three decimal places, or more if it takes that to show three digits.
pub fn Fraction.digits(self) -> Text {
  var places = 3
  while @scaled(places).size < 3 { places += 1 }
  padded = @scaled(places).pad_start(places + 1, fill: '0')
  point = padded.size - places
  "{padded[..point]}.{padded[point..]}"
}

fn Fraction.scaled(self, places: Size) -> Text {
  quotient(@numerator.mul(Integer.from_int(10).pow(places)), @denominator).decimal()
}

expect average([Fraction(1, 2), Fraction(1, 3), Fraction(2)]) == Fraction(17, 18)
expect Fraction(5, 2).rounded() == 3 and Fraction(7, 3).rounded() == 2
expect Fraction(Int.max_value()).times(Fraction(2)).rounded() is none
expect Fraction(200, 3).digits() == "66.667" and Fraction(1, 3000).digits() == "0.000333"
