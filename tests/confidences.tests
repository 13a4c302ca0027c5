// Confidences that come from text, or from a floating-point number.

import odds { Chance, Policy, Problem }
import ./samples { chain }

// The package offers no way to make one, so these are what a user has to write.
type Places18 = Decimal(18)

fn from_text(text: Str) -> Chance fails Problem {
  Chance.units(Places18.read(text)?.units else panic("not a number"))
}

fn from_float(number: F64) -> Chance fails Problem {
  Chance.units(Places18.from_float(number, :ceiling)?.units else panic("not a number"))
}

fn budget_for(confidence: Chance) -> Int? {
  Policy(chain(1, [(5, 7), (8, 2), (20, 1)]), 1, 30).budget_for(0, confidence)
}

test "text is taken exactly" {
  expect from_text("0.9") == 0.9
  for (text, budget) in [("0.9", 8), ("0.900000000000000001", 20), ("1", 20), ("0", 0)] {
    expect budget_for(from_text(text)) == budget
  }
}

test "a float counts as the decimal that it prints as, rounded up" {
  expect from_float(0.9) == 0.9 and budget_for(from_float(0.9)) == 8
  expect from_float(1e-20) == 0.000000000000000001 and budget_for(from_float(1e-20)) == 5
}

test "bad text is refused" {
  expect from_text(each("1.5", "95", "-0.1", "95%", "high", "", "0.9000000000000000001")) fails _
}

test "a bad float is refused" {
  expect from_float(each(1.5, -0.1, -1e-20, F64.infinity(), 0.0 / 0.0)) fails _
}
