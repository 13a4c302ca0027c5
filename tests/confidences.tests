// Confidences that come from text, or from a floating-point number.

import decimal { Unbounded }
import odds { Chance, Policy }
import ./samples { chain }

type Places18 = Decimal(18)

fn budget_for(confidence: Chance) -> Int? {
  Policy(chain(1, [(5, 7), (8, 2), (20, 1)]), 1, 30).budget_for(0, confidence)
}

test "text is taken exactly" {
  expect Chance.from_text("0.9") == 0.9
  for (text, budget) in [("0.9", 8), ("0.900000000000000001", 20), ("1", 20), ("0", 0)] {
    expect budget_for(Chance.from_text(text)) == budget
  }
}

test "a float counts as the decimal that it prints as, rounded up" {
  expect Chance.from_float(0.9) == 0.9 and budget_for(Chance.from_float(0.9)) == 8
  expect Chance.from_float(0.30000000000000004) == 0.30000000000000004
  expect Chance.from_float(1e-20) == 0.000000000000000001
    and budget_for(Chance.from_float(1e-20)) == 5
}

test "text may have a sign, an exponent or any number of spare zeros" {
  expect Chance.from_text(each(".5", "+0.50", "5e-1", "5E-1", "00.5" + "0".repeat(100_000))) == 0.5
  expect Chance.from_text(each("1.", "100e-2")) == 1
  expect Chance.from_text(each("-0", "0e99999999999999999999")) == 0
}

test "the floats at the ends of the range are accepted" {
  expect Chance.from_float(-0.0) == 0 and Chance.from_float(1.0) == 1
  expect Chance.from_float(5e-324) == 0.000000000000000001
}

test "text that isn't a number is refused" {
  text = each("95%", "high", "", ".", "0,9", " 0.9", "NaN", "inf", "1e", "0.9_5")
  expect Chance.from_text(text) fails :confidence_not_a_number
}

test "text that isn't from 0 to 1 is refused" {
  text = each("1.5", "95", "-0.1", "1.0000000000000000001", "-1e-30", "1e99999999999999999999")
  expect Chance.from_text(text) fails :confidence_out_of_range
}

test "text with a nonzero digit past 18 places is refused" {
  text = each("0.9000000000000000001", "1e-19", "1e-99999999999999999999")
  expect Chance.from_text(text) fails :confidence_too_precise
}

test "a float that isn't a number from 0 to 1 is refused" {
  number = each(1.5, 1.0000000000000002, 1e300, -0.1, -1e-20, -5e-324, F64.infinity())
  expect Chance.from_float(number) fails :confidence_out_of_range
  expect Chance.from_float(0.0 / 0.0) fails :confidence_not_a_number
}

type Digit = Int where 0 <= it <= 9

test "a decimal is taken exactly if it's from 0 to 1 and fits 18 places, and otherwise refused" (
  is_negative: Bool,
  whole: Digit,
  first_places: [Digit; 18],
  later_places: List<Digit>,
) {
  var text = "{if is_negative { "-" } else { "" }}{whole}.", units = i128(whole)
  for digit in first_places {
    text.add_int(digit)
    units = units * 10 + digit
  }

  for digit in later_places { text.add_int(digit) }
  if is_negative { units = -units }
  if 0 <= units <= 1_000_000_000_000_000_000 and later_places.all(digit => digit == 0) {
    expect Chance.from_text(text).units == units
  } else {
    expect Chance.from_text(text) fails _
  }
}

test "any text is refused, or else is the number that it says" (text: Text) {
  confidence = Chance.from_text(text) catch _ { return }
  expect text.to_float() == "{confidence}".to_float()
}

test "any float from 0 to 1 is rounded up by less than a place, and any other is refused" (
  drawn: F64,
  bits: u64,
) {
  for number in [drawn, 1.0 / drawn, F64.from_bits(bits), F64(bits) / F64(u64.max_value())] {
    if not 0.0 <= number <= 1.0 {
      expect Chance.from_float(number) fails _
      continue
    }

    printed = Unbounded.read("{number}") else panic("a finite float prints as a number")
    units = Chance.from_float(number).units
    expect Unbounded.of(Places18.units(units)).compare(printed) >= 0
    expect Unbounded.of(Places18.units(units - 1)).compare(printed) < 0
  }
}
