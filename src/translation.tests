import ./helpers { curve_for }

// The first rule's amount in each segment, for a household with no children and 600 of rent.
fn outline(rules: Str) -> List<Text> {
  curve_for(rules, "0", "1000").segments.map(segment => {
    "{segment.span}: {segment.amounts[0].slope()}, {segment.amounts[0].intercept()}"
  })
}

test "a withdrawal starts at its threshold and stops at zero" {
  expect outline("benefit a\nadd rent / 6\nwithdraw 30% of earnings above 200") == [
    "0 <= earnings <= 200: 0, 100",
    "200 < earnings < 533 1/3: -0.3, 160",
    "533 1/3 <= earnings <= 1,000: 0, 0",
  ]
}

test "a withdrawal never raises an amount" {
  expect outline("benefit a\nadd 5\nwithdraw earnings - 2000") == ["0 <= earnings <= 1,000: 0, 5"]
  expect outline("benefit a\nadd -5\nwithdraw earnings") == ["0 <= earnings <= 1,000: 0, -5"]
}

test "a cap limits the steps before it, and not those after" {
  expect outline("benefit a\nadd 50% of earnings\ncap 100\nadd 7")
    == ["0 <= earnings <= 200: 0.5, 7", "200 < earnings <= 1,000: 0, 107"]
}

test "a requirement covers the whole rule, wherever it's written" {
  expect outline(
    each("benefit a\nonly if earnings < 9\nadd 5", "benefit a\nadd 5\nonly if earnings < 9")
  ) == ["0 <= earnings < 9: 0, 5", "9 <= earnings <= 1,000: 0, 0"]
}

test "a threshold keeps its edge even where the amounts on both sides meet" {
  expect outline("benefit a\nadd earnings - 9 if earnings >= 9")[0] == "0 <= earnings < 9: 0, 0"
  expect outline("benefit a\nadd earnings - 9 if earnings > 9")[0] == "0 <= earnings <= 9: 0, 0"
}

test "a rule can depend on another" {
  rules = "benefit a\nadd 5\nonly if b > 0\nbenefit b\nadd 100\nwithdraw earnings / 3"
  expect outline(rules) == ["0 <= earnings < 300: 0, 5", "300 <= earnings <= 1,000: 0, 0"]
}

test "a measure that the facts settle can be a rate" {
  rules =
    "benefit a\nadd rate of earnings\nmeasure rate\nadd 7% if children = 0\nadd 34% if children > 0"
  expect outline(rules) == ["0 <= earnings <= 1,000: 0.07, 0"]
}

test "total income is earnings and benefits, less taxes, and leaves out measures" {
  curve =
    curve_for("benefit a\nadd 100\ntax b\nadd 20% of c\nmeasure c\nadd earnings + a", "0", "9")
  expect "{curve.segments[0].income.slope()}, {curve.segments[0].income.intercept()}" == "0.8, 80"
}

test "a condition can guard a division" {
  steps = each(
    "add rent / children if children > 0",
    "add 1 if children > 0 and rent / children > 5",
    "add 0 if children = 0 or rent / children > 5",
    "add rent / children\nonly if children > 0",
  )
  expect outline("benefit a\n{steps}") == ["0 <= earnings <= 1,000: 0, 0"]
}

test "a step that has no straight line, or no meaning, is refused" {
  (step, message) = each(
    ("add rent / children", "for Ada, this divides by zero"),
    (
      "add earnings of earnings",
      "for Ada, multiplying two amounts that depend on earnings isn't a straight line",
    ),
    (
      "add 1 / earnings",
      "for Ada, dividing by an amount that depends on earnings isn't a straight line",
    ),
    ("add rnet if children > 0", "rnet isn't a rule, or a column of the households"),
    ("measure rent\nadd 1", "rent is also a column of the households"),
  )
  expect outline("benefit a\nadd 1\n{step}") fails Mistake { line: 3, message }
}
