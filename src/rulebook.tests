import ./parser { parse_rules }

fn rulebook(text: Str) -> Rulebook { Rulebook(parse_rules(text)) }

test "a rule may depend on one that's written later" {
  expect rulebook("benefit a\nadd b\nbenefit b\nadd c\nmeasure c\nadd 1").order == [2, 1, 0]
}

test "two rules can't share a name" {
  expect rulebook("benefit a\nadd 1\ntax a\nadd 1") fails Mistake {
    line: 3,
    message: "there's already a rule named a",
  }
}

test "a rule can't take the name of the earnings, even if it didn't come from the parser" {
  rule = Rule { ..parse_rules("tax a\nadd 1")[0], name: "earnings" }
  expect Rulebook([rule]) fails Mistake { line: 1, message: "a rule can't be named earnings" }
}

test "a circle is refused, and only the rules on it are named" {
  expect rulebook("benefit a\nadd b\nbenefit b\nadd c\ntax c\nadd b") fails Mistake {
    line: 3,
    message: "rules depend on each other in a circle: b -> c -> b",
  }
}

test "a circle is found wherever a step names the rule" {
  step = each(
    "add a",
    "withdraw 1 + 2 * a",
    "cap 1 / a",
    "add 10% of a above 1",
    "add 10% of 1 above a",
    "only if a > 1",
    "add 1 if 1 > 2 or 1 > 2 and 1 > a",
  )
  expect rulebook("benefit a\nadd 1\n{step}") fails Mistake {
    line: 1,
    message: "rules depend on each other in a circle: a -> a",
  }
}

test "three rules are refused exactly when they have a circle, and are otherwise put in order" {
  for links in 0..1 << 9 {
    needs = List.filled_by(3, a => List.filled_by(3, b => ((links >> (3 * a + b)) & 1) == 1))
    var text = "", has_circle = false
    for a in 0..3 {
      text.add("benefit r{a}\nadd 1\n")
      for b in 0..3 {
        if not needs[a][b] { continue }
        text.add("add r{b}\n")
        if needs[b][a] or [0, 1, 2].any(c => needs[b][c] and needs[c][a]) { has_circle = true }
      }
    }

    if has_circle {
      expect rulebook(text) fails Mistake { .. }
      continue
    }

    order = rulebook(text).order
    expect order.sorted() == [0, 1, 2]
    for at, rule in order { expect order[at..].all(later => not needs[rule][later]) }
  }
}

const headings: List<Text> = ["benefit", "tax", "measure"]

const other_lines: List<Text> = [
  "add 5", "add 5 if 1 > 2", "withdraw 1", "cap 1 if 1 > 2", "only if 1 > 2", "# Note",
]

// The numbers of the lines at which a file may be refused, going by each line's first word.
fn slips(lines: [Text]) -> List<Int> {
  words = lines.map(line => copy line.cut(' ').0)
  var found = List<Int>()
  if not words.has("benefit") and not words.has("tax") { found.push(1) }
  for start, word in words {
    if not headings.has(word) { continue }
    rest = words[start + 1..]
    body = rest[..rest.find_where(it => headings.has(it)) else rest.size]
    first_add = body.find("add") else {
      found.push(start + 1)
      continue
    }

    for at in 0..first_add {
      if body[at] == "withdraw" or body[at] == "cap" { found.push(start + at + 2) }
    }
  }

  found
}

test "any file of five lines is refused at one of its slips, and accepted if it has none" {
  var lines: List<Text> = ["{each(headings)} r0"]
  for at in 1..5 {
    lines.push(each(other_lines + headings.map(kind => "{kind} r{at}")))
  }

  _ = rulebook(lines.join("\n")) catch mistake {
    expect slips(lines).has(mistake.line)
    return
  }

  expect slips(lines) == []
}
