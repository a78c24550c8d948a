// Generated rules, and a plain way to apply them to one amount of earnings. It's written from
// README.md, and shares nothing with the program but the arithmetic of fractions.
import ./fraction { Fraction }
import ./helpers { number }

// There are few numbers to choose from, so that thresholds often fall together.
type Small = Int where 0 <= it <= 6
type Signed = Int where -3 <= it <= 6
type Children = Int where 0 <= it <= 2

// None of these is zero, so any can be a divisor.
table Rate | written: Str | exact: Str {
  third    | "(1/3)"      | "1/3"
  half     | "50%"        | "1/2"
  whole    | "1"          | "1"
  steep    | "2.5"        | "5/2"
  backward | "-2"         | "-2"
}

type Role = benefit | tax | measure

// What doesn't depend on earnings. `savings` is a number of halves, and may be negative.
type Constant = whole(Signed) | children | savings | savings_less(Small)

// What a step looks at. The number picks one of the rules that were generated before.
type Basis = earnings | earlier(Small) | earnings_and_earlier(Small) | earnings_less(Constant)

type Term =
  | constant(Constant)
  | basis(Basis)
  | opposite(Basis)
  | multiple(Constant, Basis)
  | part(Basis, Rate, Rate)  // Divided by the first rate, and then multiplied by the second.

type Amount =
  | term(Term)
  | share(Rate, Basis, Constant?)
  | sum(Term, Term)
  | difference(Term, Term, Term)  // The first, less both of the others.

pub table Relation | symbol: Str {
  less             | "<"
  no_more          | "<="
  same             | "="
  no_less          | ">="
  more             | ">"
}

// `over` is the sign of the left side less the right.
pub fn Relation.holds(self, over: Int) -> Bool {
  match self {
    :less => over < 0
    :no_more => over <= 0
    :same => over == 0
    :no_less => over >= 0
    :more => over > 0
  }
}

type Limit = threshold(Basis, Relation, Small) | general(Amount, Relation, Term)

type Test =
  | one(Limit)
  | both(Limit, Limit)
  | either(Limit, Limit)
  | first_or_both(Limit, Limit, Limit)

type Verb = add | withdraw | cap

type Move =
  | step(Verb, Amount, Test?)
  | per_child(Verb, Basis)  // A division that's guarded by a condition on the facts.
  | only_if(Test)

data SampleRule { role: Role, start: Signed, moves: [Move; 4] }

pub data Sample {
  rules: [SampleRule; 4],
  rotation: Small,
  children: Children,
  savings: Signed,
  first: Signed,  // In thirds.
  shortened_by: Small,
  is_one_point: Small,  // Only if it's 5, so that few samples are.
} where rules.any(rule => rule.role != :measure)  // A file of measures alone is refused.

pub fn Sample.first_text(self) -> Text { "{@first}/3" }

pub fn Sample.last_text(self) -> Text {
  if @is_one_point == 5 { @first_text() } else { "{8 - @shortened_by}" }
}

pub fn Sample.households_text(self) -> Text {
  "household,children,savings\nAda,{@children},{@savings}/2\n"
}

// Which rule is at that position of the file. Some come before those that they depend on.
pub fn Sample.rule_at(self, position: Int) -> Int { (@rotation + 3 - position) % 4 }

pub fn Sample.rules_text(self) -> Text {
  var text = ""
  for position in 0..@rules.size {
    at = @rule_at(position)
    text.add("{@rules[at].role.name} r{at}\n{@steps_text(at)}")
  }

  text
}

fn Sample.steps_text(self, rule: Int) -> Text {
  var text = "add {@rules[rule].start}\n"
  for move in @rules[rule].moves { text.add("{move.text(rule)}\n") }
  text
}

// Whether the rule is written in terms of `source`.
pub fn Sample.mentions(self, rule: Int, source: Int) -> Bool {
  @steps_text(rule).contains("r{source}")
}

fn Move.text(self, rule: Int) -> Text {
  match self {
    :step(verb, amount, none) => "{verb.name} {amount.text(rule)}"
    :step(verb, amount, some(check)) => "{verb.name} {amount.text(rule)} if {check.text(rule)}"
    :per_child(verb, basis) => "{verb.name} {basis.text(rule)} / children if children > 0"
    :only_if(check) => "only if {check.text(rule)}"
  }
}

fn Test.text(self, rule: Int) -> Text {
  match self {
    :one(a) => a.text(rule)
    :both(a, b) => "{a.text(rule)} and {b.text(rule)}"
    :either(a, b) => "{a.text(rule)} or {b.text(rule)}"
    :first_or_both(a, b, c) => "{a.text(rule)} or {b.text(rule)} and {c.text(rule)}"
  }
}

fn Limit.text(self, rule: Int) -> Text {
  match self {
    :threshold(basis, relation, at) => "{basis.text(rule)} {relation.symbol} {at}"
    :general(left, relation, right) => "{left.text(rule)} {relation.symbol} {right.text(rule)}"
  }
}

// Terms have no parentheses around them, so that the parser has to know what binds tighter.
fn Amount.text(self, rule: Int) -> Text {
  match self {
    :term(term) => term.text(rule)
    :share(rate, basis, none) => "{rate.written} of {basis.text(rule)}"
    :share(rate, basis, some(floor)) => "{rate.written} of {basis.text(rule)} above {floor.text()}"
    :sum(a, b) => "{a.text(rule)} + {b.text(rule)}"
    :difference(a, b, c) => "{a.text(rule)} - {b.text(rule)} - {c.text(rule)}"
  }
}

fn Term.text(self, rule: Int) -> Text {
  match self {
    :constant(constant) => constant.text()
    :basis(basis) => basis.text(rule)
    :opposite(basis) => "-{basis.text(rule)}"
    :multiple(constant, basis) => "{constant.text()} * {basis.text(rule)}"
    :part(basis, divisor, rate) => "{basis.text(rule)} / {divisor.written} * {rate.written}"
  }
}

fn Basis.text(self, rule: Int) -> Text {
  match self {
    :earlier(pick) if rule > 0 => "r{pick % rule}"
    :earnings_and_earlier(pick) if rule > 0 => "(earnings + r{pick % rule})"
    :earnings_less(constant) => "(earnings - {constant.text()})"
    else => "earnings"
  }
}

fn Constant.text(self) -> Text {
  match self {
    :whole(n) => "{n}"
    :children => "children"
    :savings => "savings"
    :savings_less(n) => "(savings - {n})"
  }
}

// `amounts` and `gains` are in the order in which the rules were generated.
pub data Outcome {
  children: Fraction,
  savings: Fraction,
  earnings: Fraction,
  amounts: List<Fraction> = [],
  gains: List<Fraction> = [],
  income: Fraction,
}

const zero = Fraction.whole(0)

fn quotient(a: Fraction, b: Fraction) -> Fraction {
  a.times(b.reciprocal() else panic("no sample divides by zero"))
}

fn least(a: Fraction, b: Fraction) -> Fraction {
  if a.compare(b) < 0 { a } else { b }
}

fn at_least_zero(a: Fraction) -> Fraction {
  if a.sign() < 0 { zero } else { a }
}

fn Outcome.constant(self, constant: Constant) -> Fraction {
  match constant {
    :whole(n) => Fraction.whole(n)
    :children => @children
    :savings => @savings
    :savings_less(n) => @savings.minus(Fraction.whole(n))
  }
}

fn Outcome.basis(self, basis: Basis) -> Fraction {
  match basis {
    :earlier(pick) if @amounts.size > 0 => @amounts[pick % @amounts.size]
    :earnings_and_earlier(pick) if @amounts.size > 0 =>
      @earnings.plus(@amounts[pick % @amounts.size])
    :earnings_less(constant) => @earnings.minus(@constant(constant))
    else => @earnings
  }
}

fn Outcome.term(self, term: Term) -> Fraction {
  match term {
    :constant(constant) => @constant(constant)
    :basis(basis) => @basis(basis)
    :opposite(basis) => @basis(basis).negated()
    :multiple(constant, basis) => @constant(constant).times(@basis(basis))
    :part(basis, divisor, rate) =>
      quotient(@basis(basis), number(divisor.exact)).times(number(rate.exact))
  }
}

fn Outcome.amount(self, amount: Amount) -> Fraction {
  match amount {
    :term(term) => @term(term)
    :share(rate, basis, none) => number(rate.exact).times(@basis(basis))
    :share(rate, basis, some(floor)) =>
      number(rate.exact).times(at_least_zero(@basis(basis).minus(@constant(floor))))
    :sum(a, b) => @term(a).plus(@term(b))
    :difference(a, b, c) => @term(a).minus(@term(b).plus(@term(c)))
  }
}

fn Outcome.meets(self, limit: Limit) -> Bool {
  match limit {
    :threshold(basis, relation, at) =>
      relation.holds(@basis(basis).minus(Fraction.whole(at)).sign())
    :general(left, relation, right) => relation.holds(@amount(left).minus(@term(right)).sign())
  }
}

fn Outcome.passes(self, check: Test?) -> Bool {
  match check else return true {
    :one(a) => @meets(a)
    :both(a, b) => @meets(a) and @meets(b)
    :either(a, b) => @meets(a) or @meets(b)
    :first_or_both(a, b, c) => @meets(a) or (@meets(b) and @meets(c))
  }
}

fn Verb.apply(self, amount: Fraction, value: Fraction) -> Fraction {
  match self {
    :add => amount.plus(value)
    :withdraw => amount.minus(at_least_zero(least(amount, value)))
    :cap => least(amount, value)
  }
}

fn Outcome.rule(self, rule: SampleRule) -> Fraction {
  var amount = Fraction.whole(rule.start)
  for move in rule.moves {
    match move {
      :step(verb, value, check) => if @passes(check) { amount = verb.apply(amount, @amount(value)) }
      :per_child(verb, basis) => if @children != zero {
        amount = verb.apply(amount, quotient(@basis(basis), @children))
      }
      :only_if(check) => if not @passes(check) { return zero }
    }
  }

  amount
}

pub fn Sample.apply(self, earnings: Fraction) -> Outcome {
  var outcome = Outcome {
    children: Fraction.whole(@children),
    savings: number("{@savings}/2"),
    earnings,
    income: earnings,
  }

  for rule in @rules {
    amount = outcome.rule(rule)
    gain = match rule.role {
      :benefit => amount
      :tax => amount.negated()
      :measure => zero
    }

    outcome.income = outcome.income.plus(gain)
    outcome.amounts.push(amount)
    outcome.gains.push(gain)
  }

  outcome
}
