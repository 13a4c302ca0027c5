// Exact fractions of any size, which are only used in claims.

pub spec data Fraction { numerator: Int, denominator: Int } where denominator > 0

pub spec fn exactly(number: Int) -> Fraction { Fraction { numerator: number, denominator: 1 } }

pub spec fn Fraction.plus(self, other: Fraction) -> Fraction {
  Fraction {
    numerator: @numerator * other.denominator + other.numerator * @denominator,
    denominator: @denominator * other.denominator,
  }
}

pub spec fn Fraction.times(self, factor: Int) -> Fraction {
  Fraction { numerator: @numerator * factor, denominator: @denominator }
}

pub spec fn Fraction.divided_by(self, divisor: Int) -> Fraction {
  require divisor > 0

  Fraction { numerator: @numerator, denominator: @denominator * divisor }
}

pub spec fn larger(a: Fraction, b: Fraction) -> Fraction {
  if a.numerator * b.denominator >= b.numerator * a.denominator { a } else { b }
}

pub spec fn Fraction.is_between(self, low: Int, high: Int) -> Bool {
  low * @denominator <= @numerator <= high * @denominator
}

pub spec fn Fraction.is_below(self, limit: Int) -> Bool { @numerator < limit * @denominator }

pub proof fn plus_is_between(
  a: Fraction,
  a_low: Int,
  a_high: Int,
  b: Fraction,
  b_low: Int,
  b_high: Int,
) {
  require a.is_between(a_low, a_high) and b.is_between(b_low, b_high)
  claim a.plus(b).is_between(a_low + b_low, a_high + b_high)
  claim if a.is_below(a_high) or b.is_below(b_high) { a.plus(b).is_below(a_high + b_high) }

  // Each side is put over the common denominator.
  times_is_between(a, a_low, a_high, b.denominator)
  times_is_between(b, b_low, b_high, a.denominator)  // And likewise the other side.
}

pub proof fn times_is_between(a: Fraction, low: Int, high: Int, factor: Int) {
  require a.is_between(low, high) and factor >= 0
  claim a.times(factor).is_between(factor * low, factor * high)
  claim if a.is_below(high) and factor > 0 { a.times(factor).is_below(factor * high) }
}

pub proof fn larger_is_between(
  a: Fraction,
  a_low: Int,
  a_high: Int,
  b: Fraction,
  b_low: Int,
  b_high: Int,
) {
  require a.is_between(a_low, a_high) and b.is_between(b_low, b_high)
  claim larger(a, b).is_between(max(a_low, b_low), max(a_high, b_high))

  // Each side is put over the common denominator.
  times_is_between(a, a_low, a_high, b.denominator)
  times_is_between(b, b_low, b_high, a.denominator)  // And likewise the other side.
}
