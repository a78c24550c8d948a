import ./helpers { number }

fn in_cents() -> Precision { :cents(none) }

test "an amount goes to the nearest cent, and half a cent away from zero" {
  (exact, shown) = each(
    ("1.005", "1.01"),
    ("1.00499", "1"),
    ("-102.005", "-102.01"),
    ("-102.00499", "-102"),
    ("99.996", "100"),
    ("-0.004", "0"),
    ("-0.005", "-0.01"),
    ("0.104", "0.10"),
    ("3354.952", "3,354.95"),
    ("-2000/3", "-666.67"),
    ("99999999999999999999.995", "100,000,000,000,000,000,000"),
  )
  expect in_cents().amount(number(exact)).for_people() == shown
  expect Precision.exact.amount(number(exact)) == number(exact)
}

test "a range in cents keeps just its own whole cents, wherever the nearest is" {
  (low, high) = each(("0.104", "0.204"), ("0.106", "0.206"))
  expect "{in_cents().span(Span.through(number(low), number(high)))}" == "0.11 <= earnings <= 0.20"
  expect "{in_cents().span(Span.between(number(low), number(high)))}" == "0.10 < earnings < 0.21"
  expect "{in_cents().span(Span.through(number("-{high}"), number("-{low}")))}"
    == "-0.20 <= earnings <= -0.11"
}

test "a narrow range in cents is its one whole cent, or lies between two" {
  (low, high, shown) = each(
    ("5", "5", "earnings = 5"),
    ("-0.004", "0.009", "earnings = 0"),
    ("100/3", "100/3", "33.33 < earnings < 33.34"),
    ("-0.009", "-0.001", "-0.01 < earnings < 0"),
  )
  expect "{in_cents().span(Span.through(number(low), number(high)))}" == shown
}
