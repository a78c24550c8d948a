import ./helpers { curve_for }

fn outline(rules: Str) -> List<Text> {
  curve = curve_for(rules, "0", "1000")
  find_drops(curve).map(drop => {
    (start, income) = (drop.start(curve), drop.income(curve))
    "{drop.shape.name} {start.side.name} {start.at}: {income.before} to {income.after}"
  })
}

test "a cliff is on the side of its threshold that the rule states" {
  expect outline("benefit a\nadd 50 if earnings < 100") == ["cliff below 100: 150 to 100"]
  expect outline("benefit a\nadd 50 if earnings <= 100") == ["cliff above 100: 150 to 100"]
}

test "two gentle withdrawals together make a falling slope" {
  rule = "add 60\nwithdraw 60% of earnings above 100"
  expect outline("benefit a\n{rule}\nbenefit b\n{rule}") == ["slope above 100: 220 to 200"]
}

test "income that stays level or jumps up doesn't drop" {
  expect outline("benefit a\nadd 60\nwithdraw earnings\nadd 5 if earnings > 500") == []
}

test "a loss that another rule makes up at once isn't a drop" {
  expect outline("benefit a\nadd 50 if earnings < 100\nbenefit b\nadd 50 if earnings >= 100") == []
}

test "one point that neither of two benefits covers is a drop" {
  expect outline("benefit a\nadd 50 if earnings < 100\nbenefit b\nadd 50 if earnings > 100")
    == ["cliff below 100: 150 to 100"]
}

test "only the drops that a raise within the range can meet are listed" {
  expect outline("benefit a\nadd 50 if earnings <= 0") == ["cliff above 0: 50 to 0"]
  expect outline("benefit a\nadd 50 if earnings < 1000") == ["cliff below 1000: 1050 to 1000"]
  expect outline("benefit a\nadd 50 if earnings < 0 or earnings <= 1000") == []
}

test "a falling line that only applies at one point isn't a slope" {
  expect outline("benefit a\nadd 900 - 2 * earnings if earnings = 100")
    == ["cliff above 100: 800 to 100"]
}
