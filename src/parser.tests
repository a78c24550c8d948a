import unicode
import ./helpers { number }

fn formula(text: Str) -> Formula { parse_rules("benefit a\nadd {text}")[0].steps[0].formula }

test "a rule has a kind, a name and steps, among comments and blank lines" {
  rules = parse_rules("\u{feff}# Taxes\r\n\r\ntax levy  # flat\r\n\tcap 5\r\nmeasure other")
  expect rules == [
    Rule {
      line: 3,
      kind: :tax,
      name: "levy",
      steps: [Step { line: 4, action: :cap, formula: :number(number("5")), condition: none }],
    },
    Rule { line: 5, kind: :measure, name: "other" },
  ]
}

test "products come before sums" {
  expect formula("a + b*c/d") == formula("a + (b * c / d)")
  expect formula("a - b + c") == formula("a + -b + c")
  expect formula("a/b") == :product([:name("a"), :reciprocal(:name("b"))])
}

test "a share may be of what's above a threshold" {
  expect formula("24% of (a + b) above c")
    == :product([:number(number("0.24")), :excess(formula("a + b"), :name("c"))])
  expect formula("a of offset") == formula("a * offset")
}

test "`and` comes before `or`, and each comparison is told apart" {
  rules = parse_rules("benefit a\nonly if b < 1 and b <= 1 or b = 1 or b>=1 and b>1")
  condition = rules[0].requirements[0]
  expect condition.alternatives.map(all => all.map(threshold => threshold.comparison))
    == [[:below, :at_most], [:exactly], [:at_least, :above]]
}

test "a mistake is reported with its line" {
  (content, message) = each(
    ("pay 5", "expected benefit, tax, measure, add, withdraw, cap or only"),
    ("benefit", "expected a name of the rule's own, such as food_aid"),
    ("benefit earnings", "expected a name of the rule's own, such as food_aid"),
    ("benefit food aid", "expected the end of the line, but found `aid`"),
    ("add", "expected a number or a name"),
    ("add if b > 1", "expected a number or a name before `if`"),
    ("add 1,000", "expected the end of the line, but found `,000`"),
    ("add 1.2.3", "`1.2.3` isn't a number"),
    ("add (1 + 2", "expected `)`"),
    ("only b < 1", "expected `if`, but found `b < 1`"),
    ("only if b", "expected <, <=, =, >= or >"),
    ("only if 1 < b < 2", "expected the end of the line, but found `< 2`"),
  )
  expect parse_rules("benefit a\n{content}") fails Mistake { line: 2, message }
}

test "a line can't end in a CR alone, where a comment would hide the rules after it" {
  text = each("# Aid\rbenefit a\radd 5 if earnings < 9\r", "benefit a\radd 5")
  expect parse_rules(text) fails Mistake { line: 1, message: "a CR isn't followed by an LF" }
}

test "a comment can't hide a step behind a line separator" {
  text = "benefit aid\nadd 5000\n# Means test\u{2028}only if earnings < 20000"
  expect parse_rules(text) fails Mistake {
    line: 3,
    message: "a comment has U+2028, which some editors show as a new line",
  }
}

fn starts_new_line(char: Char) -> Bool {
  match unicode.category(char) {
    :line_separator | :paragraph_separator => true
    :control => char.is_space() and char != '\t'
    else => false
  }
}

test "a comment runs to the end of the line that Unicode gives, or else is refused" {
  for code in 0..=0xffff {
    char = Char.of(u32(code)) else continue
    is_break = starts_new_line(char)
    rules = parse_rules("benefit a\n# Note{char}add 5") catch _ {
      expect is_break
      continue
    }

    expect rules[0].steps.size == Int(is_break)
  }
}

test "a step can't come before the first rule" {
  expect parse_rules("add 5") fails Mistake { line: 1, .. }
}

test "a formula that could be read in two ways is refused" {
  text = each("100 + 10% of a", "10% of a + b above c", "10% of a above 5 * b", "1/3 of a")
  expect formula(text) fails Mistake {
    line: 2,
    message: "arithmetic beside `of` or `above` needs parentheses, as in 10% of (a + b) above (c * d)",
  }
}

test "endless parentheses are refused" {
  expect formula("(".repeat(100_000)) fails Mistake { line: 2, .. }
}
