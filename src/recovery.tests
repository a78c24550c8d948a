import ./crossings { Crossings, WrongCrossing }
import ./drops { find_drops }
import ./helpers { curve_for, number }

fn recoveries(rules: Str) -> List<Text> {
  curve = curve_for(rules, "0", "1000")
  var found = List<Text>()
  for drop in find_drops(curve) {
    edge = find_recovery(curve, drop)
    found.push(edge.map(it => "{it.side.name} {it.at}") else "none")
  }

  found
}

const cliff = "benefit a\nadd 50 if earnings < 100\n"

test "recovery takes account of tax on the extra earnings" {
  expect recoveries("{cliff}tax b\nadd 30% of earnings") == ["below 1200/7"]
}

test "a slope recovers to the income at its top" {
  expect recoveries("benefit a\nadd 90\nwithdraw 150% of earnings above 100") == ["below 190"]
}

test "recovery by another benefit keeps that benefit's edge" {
  expect recoveries("{cliff}benefit b\nadd 80 if earnings >= 120") == ["below 120"]
  expect recoveries("{cliff}benefit b\nadd 80 if earnings > 120") == ["above 120"]
  expect recoveries("{cliff}benefit b\nadd 50 if earnings > 100") == ["above 100"]
}

test "a second cliff delays recovery, unless the old income is reached first" {
  expect recoveries("{cliff}benefit b\nadd 5 if earnings < 150") == ["below 155", "below 155"]
  expect recoveries("{cliff}benefit b\nadd 5 if earnings <= 150") == ["below 150", "below 155"]
}

test "a jump to the old income isn't a recovery if income falls from there" {
  expect recoveries("{cliff}benefit b\nadd 270 - 2 * earnings if earnings > 120")
    == ["none", "none"]
}

test "recovery is only looked for within the range" {
  expect recoveries("benefit a\nadd 900 if earnings < 100") == ["below 1000"]
  expect recoveries("benefit a\nadd 900.01 if earnings < 100") == ["none"]
}

test "a wrong crossing from Python is refused" {
  Crossings.of_level.answer_next(number(each("149.99", "150.01", "50", "2000")))
  expect recoveries(cliff) fails WrongCrossing {}
}
