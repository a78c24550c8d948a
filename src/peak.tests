import ./helpers { curve_for, number }

fn outline(rules: Str, first: Str, last: Str) -> Text {
  curve = curve_for(rules, "0", "1000")
  peak = find_peak(curve, curve.point_at(number(first)), number(last))
  "{peak.income} {peak.side.name} {peak.earnings}"
}

test "a peak is on the side of its threshold that the rule states" {
  expect outline("benefit a\nadd 50 if earnings <= 100", "0", "120") == "150 at 100"
  expect outline("benefit a\nadd 50 if earnings < 100", "0", "120") == "150 below 100"
  expect outline("benefit a\nadd 400 - 2 * earnings if earnings > 100", "0", "120")
    == "300 above 100"
}

test "nothing below the first earnings or above the last counts" {
  expect outline("benefit a\nadd 50 if earnings < 100", "100", "120") == "120 at 120"
  expect outline("benefit a\nadd 50 if earnings > 100", "0", "100") == "100 at 100"
  expect outline("benefit a\nadd 50 if earnings < 100", "100", "100") == "100 at 100"
  expect outline("benefit a\nadd 50 if earnings < 100", "0", "100") == "150 below 100"
}

test "a tie goes to the lowest earnings, even if its income is only approached" {
  expect outline("benefit a\nadd 50 if earnings < 100", "0", "150") == "150 below 100"
  expect outline("tax a\nadd 1 of earnings above 100", "0", "200") == "100 at 100"
  expect outline("tax a\nadd earnings\nadd -5 if earnings > 100", "0", "200") == "5 above 100"
}

test "at the same earnings, a tie goes to `at`, and then to `below`" {
  rules = "tax a\nadd 2 * (earnings - 100) if earnings >= 100\n"
  expect outline(rules, "0", "200") == "100 at 100"
  expect outline("{rules}add 1 if earnings = 100", "0", "200") == "100 below 100"
}
