import ./helpers { number }

test "decimals, percentages and fractions are read exactly" {
  expect number("0.1").plus(number("0.2")) == number("0.3")
  expect number("7.65%") == number("153/2000")
  expect number("-2/6").times(number("3")) == Fraction.whole(-1)
  expect number("-0") == Fraction.whole(0)
}

test "anything else isn't a number" {
  text = each("", "-", ".5", "5.", "1.2.3", "1/0", "1/", "1/-2", "--1", "1e3", "1,000", " 1", "%")
  expect Fraction.read(text) is none
}

test "numbers are written without rounding" {
  (text, for_programs, for_people) = each(
    ("0", "0", "0"),
    ("1000", "1000", "1,000"),
    ("1200.50", "1200.5", "1,200.50"),
    ("-1/1024", "-0.0009765625", "-0.0009765625"),
    ("100000/3", "100000/3", "33,333 1/3"),
    ("-7/6", "-7/6", "-1 1/6"),
    ("-2/6", "-1/3", "-1/3"),
    ("100000000000000000000.01", "100000000000000000000.01", "100,000,000,000,000,000,000.01"),
  )
  expect number(text).text() == for_programs
  expect number(text).for_people() == for_people
}

type Denominator = u16 where it > 0

test "what's written reads back" (top: Int, bottom: Denominator) {
  fraction = number("{top}/{bottom}")
  expect number(fraction.text()) == fraction
}

test "arithmetic follows the school rules" (a: i16, b: Denominator, c: i16, d: Denominator) {
  left = number("{a}/{b}")
  right = number("{c}/{d}")
  expect left.plus(right) == number("{Int(a) * d + Int(c) * b}/{Int(b) * d}")
  expect left.minus(right) == number("{Int(a) * d - Int(c) * b}/{Int(b) * d}")
  expect left.times(right) == number("{Int(a) * c}/{Int(b) * d}")
  expect left.reciprocal()?.times(left) == if a == 0 { none } else { some(Fraction.whole(1)) }
}
