// Reads a file of rules. README.md describes the format.
import scan { Scanner }
import ./calculation { Comparison }
import ./fraction { Fraction }
import ./mistake { Mistake }
import ./rulebook { Action, Condition, Formula, Kind, Rule, Step, Threshold, earnings_name }

const name_chars = ascii_set_where(c => c is 'a'..='z' | 'A'..='Z' | '0'..='9' | '_')
const number_chars = ascii_set("0123456789.%")
const keywords: List<Text> = ["if", "and", "or", "of", "above"]

pub fn parse_rules(text: Str) -> List<Rule> {
  var rules = List<Rule>()
  for index, content in text.trim_prefix("\u{feff}").lines() {
    line = index + 1
    code = without_comment(content, line)
    parse_line(code, line, edit rules) catch e {
      fail match e {
        scan.ParseError(error) => Mistake { line, message: error.message }
        TooDeep(_) => Mistake { line, message: "the parentheses are nested too deeply" }
      }
    }
  }

  rules
}

// Fails if an editor may show a new line that the comment would run on through, and so hide.
fn without_comment(content: Str, line: Int) -> Str {
  if content.has('\r') {
    fail Mistake { line, message: "a CR isn't followed by an LF" }
  }

  (code, some(comment)) = content.cut('#') else return content
  for char in comment.chars {
    if char is '\u{b}' | '\u{c}' | '\u{85}' | '\u{2028}' | '\u{2029}' {
      name = "U+{Int(char).hex(4).upper_ascii()}"
      fail Mistake { line, message: "a comment has {name}, which some editors show as a new line" }
    }
  }

  code
}

// Whether a rule or a fact may be called this.
pub fn is_free_name(name: Str) -> Bool {
  first = name.get(0) else return false
  not first.is_digit()
    and name.bytes.all(byte => name_chars.has(byte))
    and name != earnings_name
    and not keywords.has(name)
}

fn parse_line(content: Str, line: Int, edit rules: List<Rule>) {
  if content.is_blank() { return }
  var input = scan.new(content)
  word = input.eat_word(name_chars)
  if Kind.from_name(word) is some(kind) {
    name = input.eat_word(name_chars)
    if not is_free_name(name) {
      fail input.error("expected a name of the rule's own, such as food_aid")
    }

    rules.push(Rule { line, kind, name })
  } else {
    edit rule = rules.last() else fail input.error("expected benefit, tax or measure")
    parse_step(word, line, edit input, edit rule)
  }

  if input.skip_to_token() is not none { fail expected("the end of the line", edit input) }
}

fn expected(what: Str, edit input: Scanner) -> scan.ParseError {
  rest = input.eat_until('\n').trim()
  input.error(
    if rest.is_empty() { "expected {what}" } else { "expected {what}, but found `{rest}`" }
  )
}

fn parse_step(word: Str, line: Int, edit input: Scanner, edit rule: Rule) {
  if word == "only" {
    if not input.eat_keyword("if", name_chars) { fail expected("`if`", edit input) }
    rule.requirements.push(parse_condition(line, edit input))
    return
  }

  action = Action.from_name(word)
    else fail input.error("expected benefit, tax, measure, add, withdraw, cap or only")

  var step = Step { line, action, formula: parse_formula(edit input), condition: none }
  if input.eat_keyword("if", name_chars) { step.condition = parse_condition(line, edit input) }
  rule.steps.push(step)
}

fn parse_condition(line: Int, edit input: Scanner) -> Condition {
  var alternatives = List<List<Threshold>>()
  loop {
    var thresholds: List<Threshold> = [parse_threshold(edit input)]
    while input.eat_keyword("and", name_chars) { thresholds.push(parse_threshold(edit input)) }
    alternatives.push(thresholds)
    if not input.eat_keyword("or", name_chars) { return Condition { line, alternatives } }
  }
}

fn parse_threshold(edit input: Scanner) -> Threshold {
  left = parse_formula(edit input)

  // The table has <= before <, and >= before >, so the longer symbol is tried first.
  for comparison in Comparison.all {
    if input.eat_token(comparison.symbol) {
      return Threshold { left, comparison, right: parse_formula(edit input) }
    }
  }

  fail expected("<, <=, =, >= or >", edit input)
}

// `of` and `above` don't mix with arithmetic unless there are parentheses, since people would
// disagree about what "10% of earnings + rent above 500 * children" means.
fn parse_formula(edit input: Scanner) -> Formula {
  max_depth 1000

  first = parse_operand(edit input)
  if input.eat_keyword("of", name_chars) { return parse_share(first, edit input) }

  var terms: List<Formula> = [parse_product(first, edit input)]
  loop {
    is_added = input.eat_token("+")
    if not is_added and not input.eat_token("-") { break }
    operand = parse_operand(edit input)
    term = parse_product(operand, edit input)
    terms.push(if is_added { term } else { negated(term) })
  }

  if input.eat_keyword("of", name_chars) { fail needs_parentheses(input) }
  if terms.size == 1 { terms.remove(0) } else { :sum(terms) }
}

fn parse_share(take rate: Formula, edit input: Scanner) -> Formula {
  var base = parse_operand(edit input)
  if input.eat_keyword("above", name_chars) { base = :excess(base, parse_operand(edit input)) }
  if input.skip_to_token() is some('+' | '-' | '*' | '/') { fail needs_parentheses(input) }
  :product([rate, base])
}

fn needs_parentheses(input: Scanner) -> scan.ParseError {
  input.error(
    "arithmetic beside `of` or `above` needs parentheses, as in 10% of (a + b) above (c * d)"
  )
}

fn parse_product(take first: Formula, edit input: Scanner) -> Formula {
  var factors: List<Formula> = [first]
  loop {
    if input.eat_token("*") {
      factors.push(parse_operand(edit input))
    } else if input.eat_token("/") {
      factors.push(:reciprocal(parse_operand(edit input)))
    } else {
      return if factors.size == 1 { factors.remove(0) } else { :product(factors) }
    }
  }
}

fn parse_operand(edit input: Scanner) -> Formula {
  if input.eat_token("-") {
    negated(parse_unsigned(edit input))
  } else {
    parse_unsigned(edit input)
  }
}

fn parse_unsigned(edit input: Scanner) -> Formula {
  if input.eat_token("(") {
    inner = parse_formula(edit input)
    if not input.eat_token(")") { fail expected("`)`", edit input) }
    return inner
  }

  if input.skip_to_token() is some('0'..='9') {
    digits = input.eat_word(number_chars)
    return :number(Fraction.read(digits) else fail input.error("`{digits}` isn't a number"))
  }

  name = input.eat_word(name_chars)
  if name.is_empty() { fail expected("a number or a name", edit input) }
  if keywords.has(name) {
    fail input.error("expected a number or a name before `{name}`")
  }

  :name(name)
}

fn negated(take formula: Formula) -> Formula { :product([:number(Fraction.whole(-1)), formula]) }
