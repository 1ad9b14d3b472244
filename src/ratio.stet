// Fractions as a claim sees them, with the sums that are taught in school. None of this runs.

pub spec data Ratio { top: Int, bottom: Int }

pub spec fn of(top: Int, bottom: Int) -> Ratio { Ratio { top, bottom } }

pub spec fn inverse(a: Ratio) -> Ratio { of(a.bottom, a.top) }
pub spec fn times(a: Ratio, b: Ratio) -> Ratio { of(a.top * b.top, a.bottom * b.bottom) }

pub spec fn plus(a: Ratio, b: Ratio) -> Ratio {
  of(a.top * b.bottom + b.top * a.bottom, a.bottom * b.bottom)
}

pub spec fn total(ratios: [Ratio]) -> Ratio {
  last = ratios.last() else return of(0, 1)
  plus(total(ratios[..ratios.size - 1]), last)
}

pub spec fn mean(ratios: [Ratio]) -> Ratio { times(total(ratios), of(1, ratios.size)) }

// Whether they're the same positive number, as 1/2 and 2/4 are.
pub spec fn are_equal(a: Ratio, b: Ratio) -> Bool {
  a.top > 0 and a.bottom > 0 and b.top > 0 and b.bottom > 0 and a.top * b.bottom == b.top * a.bottom
}

// Whether that's the nearest whole number, with halves going up.
pub spec fn rounds_to(a: Ratio, whole: Int) -> Bool {
  -a.bottom < 2 * (whole * a.bottom - a.top) <= a.bottom
}

pub spec fn rounds_above(a: Ratio, whole: Int) -> Bool { 2 * a.top >= (2 * whole + 1) * a.bottom }

// ## A sum doesn't depend on how its numbers are written

pub proof fn equal_in_turn(a: Ratio, b: Ratio, c: Ratio) {
  require are_equal(a, b) and are_equal(b, c)
  claim are_equal(a, c)
}

pub proof fn equal_products(a: Ratio, b: Ratio, like_a: Ratio, like_b: Ratio) {
  require are_equal(a, like_a) and are_equal(b, like_b)
  claim are_equal(times(a, b), times(like_a, like_b))
}

pub proof fn equal_sums(a: Ratio, b: Ratio, like_a: Ratio, like_b: Ratio) {
  require are_equal(a, like_a) and are_equal(b, like_b)
  claim are_equal(plus(a, b), plus(like_a, like_b))
}

pub proof fn equal_roundings(a: Ratio, like_a: Ratio) {
  require are_equal(a, like_a)
  claim round_alike(a, like_a)
}

pub spec fn round_alike(a: Ratio, b: Ratio) -> Bool {
  every whole: Int {
    rounds_to(a, whole) == rounds_to(b, whole) and rounds_above(a, whole) == rounds_above(b, whole)
  }
}
