import ./helpers { analysis_for }

fn findings(rules: Str) -> List<Finding> { analysis_for(rules, "0", "1000").findings }

fn outline(effects: [Effect]) -> List<Text> { effects.map(effect => "{effect.rule} {effect.gain}") }

fn ranges(rules: Str) -> List<Text> {
  analysis_for(rules, "0", "1000").worse_off.map(span => "{span}")
}

test "a cliff is blamed on the rules that cost money there, with the costliest first" {
  rules = """
    benefit steady
      add 500 - 10% * earnings
    benefit lost
      add 30 if earnings < 100
    tax levy
      add 50 if earnings >= 100
    tax clawback
      add 10% of lost
    measure unpaid
      add 99 if earnings < 100
    """
  [cliff] = findings(rules) else panic("there's one drop")
  expect outline(cliff.responsible) == ["levy -50", "lost -30"]
  expect outline(cliff.offsetting) == ["clawback 3"]
}

test "a slope is blamed on each rule that takes part of the raise" {
  rules =
    "benefit a\nadd 80\nwithdraw 80% of earnings\ntax b\nadd 30% of earnings\nbenefit c\nadd 9"
  [slope] = findings(rules) else panic("there's one drop")
  expect "{slope.start.at} to {slope.end}" == "0 to 100"
  expect outline(slope.responsible) == ["a -80", "b -30"]
}

test "a lost benefit names the one behind it that ran out" {
  rules = """
    benefit meals
      add 40 + extra
      only if passport > 0
    measure passport
      add 1 if cash > 0
    benefit cash
      add 50
      withdraw 50% of earnings
    measure extra
      add 2
    """
  expect findings(rules)[0].responsible[0].sources == ["passport", "cash"]
}

test "a range in which the household is worse off takes in the drops inside it" {
  rules = "benefit a\nadd 50 if earnings <= 100\nadd 5 if earnings < 120\nadd 700 if earnings < 400"
  expect ranges(rules) == ["100 < earnings < 155", "400 <= earnings <= 1,000"]
}

test "one point may be all that's safe, or all that's worse" {
  expect ranges("benefit a\nadd 50 if earnings < 100\nadd 5 if earnings <= 150")
    == ["100 <= earnings < 150", "150 < earnings < 155"]
  expect ranges("tax a\nadd 5 if earnings = 100") == ["earnings = 100"]
}
