import ./helpers { number }

test "an amount goes to the nearest cent, and half a cent away from zero" {
  (exact, shown) = each(
    ("1.005", "1.01"),
    ("1.00499", "1"),
    ("-102.005", "-102.01"),
    ("-102.00499", "-102"),
    ("99.996", "100"),
    ("-0.004", "0"),
    ("-0.005", "-0.01"),
    ("0.104", "0.10"),
    ("3354.952", "3,354.95"),
    ("-2000/3", "-666.67"),
    ("99999999999999999999.995", "100,000,000,000,000,000,000"),
  )
  expect Precision.cents.amount(number(exact)).for_people() == shown
  expect Precision.exact.amount(number(exact)) == number(exact)
}
