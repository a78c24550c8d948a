import ./crossings { Crossings, WrongCrossing }
import ./helpers { curve_for, number }

// The ranges that are worse than now, and then the edge from which raises are safe.
fn outline(rules: Str, earnings: Str) -> List<Text> {
  curve = curve_for(rules, "0", "1000")
  current = judge_current(curve, number(earnings))
  safe = current.safe_from.map(edge => "{edge.side.name} {edge.at}") else "none"
  current.worse_off.map(span => "{span}") + [safe]
}

const cliff = "benefit a\nadd 50 if earnings < 100\n"

test "a loss is measured from the present income, and not from the top of the drop" {
  expect outline(cliff, "90") == ["100 <= earnings < 140", "below 140"]
  expect outline(cliff, "10") == ["below 10"]
}

test "equal income is no loss" {
  expect outline(cliff, "50") == ["below 50"]
  expect outline("tax a\nadd earnings", "50") == ["below 50"]
}

test "someone who earns exactly a threshold is on the side that the rule states" {
  expect outline(cliff, "100") == ["below 100"]
  expect outline("benefit a\nadd 50 if earnings <= 100", "100")
    == ["100 < earnings < 150", "below 150"]
}

test "ranges that touch are joined, but one safe point keeps two apart" {
  expect outline("{cliff}add 260 - 2 * earnings if earnings > 120 and earnings < 130", "90")
    == ["100 <= earnings < 140", "below 140"]
  expect outline("{cliff}add 260 - 2 * earnings if earnings >= 120 and earnings < 130", "90")
    == ["100 <= earnings < 120", "120 < earnings < 140", "below 140"]
}

test "no raise is safe if the end of the range loses" {
  rules = "benefit a\nadd 950 if earnings < 100"
  expect outline(rules, "50") == ["100 <= earnings < 1,000", "below 1000"]
  expect outline(rules, "50.01") == ["100 <= earnings <= 1,000", "none"]
  expect outline("tax a\nadd 2 * earnings", "1000") == ["below 1000"]
}

test "a wrong crossing from Python is refused" {
  Crossings.of_level.answer_next(number(each("139.99", "140.01", "50", "2000")))
  expect outline(cliff, "90") fails WrongCrossing {}
}
