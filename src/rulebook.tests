import ./parser { parse_rules }

fn rulebook(text: Str) -> Rulebook { Rulebook(parse_rules(text)) }

test "a rule may depend on one that's written later" {
  expect rulebook("benefit a\nadd b\nbenefit b\nadd c\nmeasure c\nadd 1").order == [2, 1, 0]
}

test "two rules can't share a name" {
  expect rulebook("benefit a\nadd 1\ntax a\nadd 1") fails Mistake {
    line: 3,
    message: "there's already a rule named a",
  }
}

test "a rule can't take the name of the earnings, even if it didn't come from the parser" {
  rule = Rule { ..parse_rules("tax a\nadd 1")[0], name: "earnings" }
  expect Rulebook([rule]) fails Mistake { line: 1, message: "a rule can't be named earnings" }
}

test "a circle is refused, and only the rules on it are named" {
  expect rulebook("benefit a\nadd b\nbenefit b\nadd c\ntax c\nadd b") fails Mistake {
    line: 3,
    message: "rules depend on each other in a circle: b -> c -> b",
  }
}

test "a circle is found wherever a step names the rule" {
  step = each(
    "add a",
    "withdraw 1 + 2 * a",
    "cap 1 / a",
    "add 10% of a above 1",
    "add 10% of 1 above a",
    "only if a > 1",
    "add 1 if 1 > 2 or 1 > 2 and 1 > a",
  )
  expect rulebook("benefit a\nadd 1\n{step}") fails Mistake {
    line: 1,
    message: "rules depend on each other in a circle: a -> a",
  }
}

test "three rules are refused exactly when they have a circle, and are otherwise put in order" {
  for links in 0..1 << 9 {
    needs = List.filled_by(3, a => List.filled_by(3, b => ((links >> (3 * a + b)) & 1) == 1))
    var text = "", has_circle = false
    for a in 0..3 {
      text.add("benefit r{a}\nadd 1\n")
      for b in 0..3 {
        if not needs[a][b] { continue }
        text.add("add r{b}\n")
        if needs[b][a] or [0, 1, 2].any(c => needs[b][c] and needs[c][a]) { has_circle = true }
      }
    }

    if has_circle {
      expect rulebook(text) fails Mistake { .. }
      continue
    }

    order = rulebook(text).order
    expect order.sorted() == [0, 1, 2]
    for at, rule in order { expect order[at..].all(later => not needs[rule][later]) }
  }
}
