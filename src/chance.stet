// A chance of arriving, and how one is read from text or a float.

import decimal
import ./problem { Problem }

// Chances are decimals and not floats, so that 70% and 20% add up to a confidence of exactly 0.9.
pub type Chance = Decimal(18) where 0 <= it <= 1

// The standard library only makes a decimal that has no range.
type AnyDecimal = Decimal(18)

// Reads a decimal number from 0 to 1, such as "0.95", exactly. It's never rounded.
pub fn Chance.from_text(text: Str) -> Chance fails Problem {
  written = decimal.split(text) else fail :confidence_not_a_number

  // The number is `digits` times 10 to the `power`, and `digits` has no zero at either end.
  (digits, power) = written.significant()
  if digits.is_empty() { return 0 }
  is_below_one = digits.size + power <= 0
  is_one = digits == "1" and power == 0
  if written.is_negative or not (is_below_one or is_one) { fail :confidence_out_of_range }
  chance_of(AnyDecimal.read("{digits}e{power}") else fail :confidence_too_precise)
}

// Returns the decimal that `number` prints as, so 0.9 is exactly 0.9. It's rounded up to 18 places,
// so that the confidence is never less than was asked for.
pub fn Chance.from_float(number: F64) -> Chance fails Problem {
  if number.is_nan() { fail :confidence_not_a_number }

  // This rounds away from 0, which keeps a tiny negative number out of range.
  chance_of(AnyDecimal.from_float(number, :up) else fail :confidence_out_of_range)
}

fn chance_of(number: AnyDecimal) -> Chance fails Problem {
  if not 0 <= number <= 1 { fail :confidence_out_of_range }
  Chance.units(number.units)
}
