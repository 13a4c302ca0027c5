// Confidences that come from text, or from a floating-point number.

import decimal { Unbounded }
import odds { Chance, Policy, Problem }
import ./samples { chain }

// The package offers no way to make one, so these are what a user has to write.
type Places18 = Decimal(18)

fn from_text(text: Str) -> Chance fails Problem {
  Chance.units(Places18.read(text)?.units else panic("not a number"))
}

fn from_float(number: F64) -> Chance fails Problem {
  Chance.units(Places18.from_float(number, :ceiling)?.units else panic("not a number"))
}

fn budget_for(confidence: Chance) -> Int? {
  Policy(chain(1, [(5, 7), (8, 2), (20, 1)]), 1, 30).budget_for(0, confidence)
}

test "text is taken exactly" {
  expect from_text("0.9") == 0.9
  for (text, budget) in [("0.9", 8), ("0.900000000000000001", 20), ("1", 20), ("0", 0)] {
    expect budget_for(from_text(text)) == budget
  }
}

test "a float counts as the decimal that it prints as, rounded up" {
  expect from_float(0.9) == 0.9 and budget_for(from_float(0.9)) == 8
  expect from_float(1e-20) == 0.000000000000000001 and budget_for(from_float(1e-20)) == 5
}

test "bad text is refused" {
  expect from_text(each("1.5", "95", "-0.1", "95%", "high", "", "0.9000000000000000001")) fails _
}

test "a bad float is refused" {
  expect from_float(each(1.5, -0.1, -1e-20, F64.infinity(), 0.0 / 0.0)) fails _
}

type Digit = Int where 0 <= it <= 9

test "a decimal is taken exactly if it's from 0 to 1 and fits 18 places, and otherwise refused" (
  is_negative: Bool,
  whole: Digit,
  first_places: [Digit; 18],
  later_places: List<Digit>,
) {
  var text = "{if is_negative { "-" } else { "" }}{whole}.", units = i128(whole)
  for digit in first_places {
    text.add_int(digit)
    units = units * 10 + digit
  }

  for digit in later_places { text.add_int(digit) }
  if is_negative { units = -units }
  if 0 <= units <= 1_000_000_000_000_000_000 and later_places.all(digit => digit == 0) {
    expect from_text(text).units == units
  } else {
    expect from_text(text) fails _
  }
}

test "any text is refused, or else is the number that it says" (text: Text) {
  confidence = from_text(text) catch _ { return }
  expect text.to_float() == "{confidence}".to_float()
}

test "any float from 0 to 1 is rounded up by less than a place, and any other is refused" (
  drawn: F64,
  bits: u64,
) {
  for number in [drawn, 1.0 / drawn, F64.from_bits(bits), F64(bits) / F64(u64.max_value())] {
    if not 0.0 <= number <= 1.0 {
      expect from_float(number) fails _
      continue
    }

    printed = Unbounded.read("{number}") else panic("a finite float prints as a number")
    units = from_float(number).units
    expect Unbounded.of(Places18.units(units)).compare(printed) >= 0
    expect Unbounded.of(Places18.units(units - 1)).compare(printed) < 0
  }
}
