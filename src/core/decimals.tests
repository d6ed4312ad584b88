import random
import /tests/models/plain_digits
import /tests/samples { Values, draw_values }
import ./input { Range }

test "a weight is rounded to the very value that its decimal is typed as" {
  expect round(0.20513177, 2) == 0.21 and round(-0.0013151725, 2) == -0.0013
  expect round(2.0, 2) == 2.0 and round(567_890.1, 2) == 570_000.0
  expect round(0.20513177, 1) == 0.2 and round(0.20513177, 6) == 0.205132
  expect round(99.6, 2) == 100.0 and round(9.96e14, 2) == 1.0e15
  expect round(1.234e-30, 3) == 1.23e-30 and round(-0.0, 1).bits() == 0
}

test "a decimal that would be printed with more digits is passed over" {
  expect "{F32(9.0e9)}" == "8999999000"
  expect round(8.9e9, 1) == 8.0e9 and round(9.1e9, 1) == 1.0e10
  expect round(-3.671e9, 3) == -3.68e9 and round(8.59e9, 2) == 8.4e9
}

test "the tests count significant digits, and not the zeros around them" {
  expect [F32(0.21), -0.0013, 2.0, 570_000.0, 0.0, 0.205, 1.0e15, 1.5e-30].map(plain_digits.count)
    == [2, 2, 1, 2, 0, 3, 1, 2]
}

fn expect_rounded(weight: F32, digits: Digits) {
  short = round(weight, digits)
  expect plain_digits.count(short) <= digits and round(short, digits) == short
  expect short.sign() == weight.sign() and short.abs() <= 1.0e15
  if plain_digits.count(weight) <= digits { expect short == weight }

  // It moves by at most half of its last digit, and then to the nearest F32. If that decimal would
  // be printed as a longer one, it goes up to two further.
  is_passed_over = plain_digits.count(plain_digits.nearest(weight, digits)) > digits
  share = (if is_passed_over { 2.0 } else { 0.5 }) * F64(10).powi(1 - digits) + F32.epsilon()
  expect (F64(short) - weight).abs() <= share * weight.abs() + 1.0e-45
  expect short == plain_digits.rounded(weight, digits)
}

test "any weight is rounded to a short one nearby" (seed: Int, kind: Values, digits: Digits) {
  var rng = random.new(seed)
  for weight in draw_values(edit rng, kind, 20) { expect_rounded(weight, digits) }
}

test "the smallest weights, and those around each power of ten, are rounded to short ones nearby" {
  digits = each(1..=6)
  for exponent in -45..=14 {
    power = F32(F64(10).powi(exponent))
    for weight in [power.nextafter(0.0), power, power.nextafter(1.0e15)] {
      expect_rounded(weight, digits)
    }
  }

  for bits in 1..1000 { expect_rounded(F32.from_bits(u32(bits)), digits) }
}

test "a long weight only passes the check if the caller wrote it" {
  limits = Limits { ranges: [Range { signal: 0, lowest: -0.123, highest: 0.456 }] }
  expect are_short([0.21, 0.0, -0.123, 0.456, 0.789], 2, [0.789], limits)
  long = each(F32(0.205), 0.123, F32(0.21).nextafter(1.0))
  expect not are_short([0.21, long], 2, [0.789], limits)
}
