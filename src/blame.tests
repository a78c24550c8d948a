import ./helpers { curve_for, number }
import ./parser { parse_rules }

// The rules that cost money in the raise, and then those that make some up.
fn outline(rules: Str, from: Str, to: Str) -> List<Text> {
  curve = curve_for(rules, "0", "1000")
  raise = Passage.raise(curve.point_at(number(from)), curve.point_at(number(to)))
  (costs, gains) = effects_of(raise, curve, Rulebook(parse_rules(rules)))
  (costs + gains).map(effect => "{effect.rule} {effect.gain} [{effect.sources.join(" ")}]")
}

test "a raise is blamed on the rules that differ at its ends, whatever happens in between" {
  rules = """
    benefit back_again
      add 70 if earnings < 100 or earnings > 200
    benefit lost
      add 30 if earnings < 150
    tax levy
      add 50 if unpaid = 0
    tax clawback
      add 10% of (lost + back_again)
    measure unpaid
      add 99 if earnings < 100
    """
  expect outline(rules, "50", "250") == ["levy -50 [unpaid]", "lost -30 []", "clawback 3 [lost]"]
  expect outline(rules, "150", "150") == []
}

test "in a raise, a rule isn't said to depend on a change that doesn't reach it" {
  rules = "tax a\nadd 2 * earnings + b\nmeasure b\nadd 1 if c >= 0\nmeasure c\nadd earnings"
  expect outline(rules, "0", "10") == ["a -20 []"]
}
