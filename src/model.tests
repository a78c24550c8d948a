// Generated rules, and a plain way to apply them to one amount of earnings. It's written from
// README.md, and shares nothing with the program but the arithmetic of fractions.
import ./fraction { Fraction }
import ./helpers { number }

// There are few numbers to choose from, so that thresholds often fall together.
type Small = Int where 0 <= it <= 6

table Rate | text: Str {
  third    | "1/3"
  half     | "50%"
  whole    | "1"
  steep    | "2.5"
}

type Role = benefit | tax | measure

// What a step looks at. The number picks one of the rules that were generated before.
type Basis = earnings | earlier(Small) | earnings_and_earlier(Small)

table Relation | symbol: Str {
  less         | "<"
  no_more      | "<="
  same         | "="
  no_less      | ">="
  more         | ">"
}

data Limit { basis: Basis, relation: Relation, at: Small }
type Test = one(Limit) | both(Limit, Limit) | either(Limit, Limit)
data Share { rate: Rate, basis: Basis, above: Small }
type Move = add(Small) | add_share(Share) | withdraw(Share) | cap(Small) | cap_at(Basis)

pub data SampleRule { role: Role, start: Small, moves: [(Move, Test?); 2], only_if: Test? }

fn Basis.text(self, rule: Int) -> Text {
  match self {
    :earlier(pick) if rule > 0 => "r{pick % rule}"
    :earnings_and_earlier(pick) if rule > 0 => "(earnings + r{pick % rule})"
    else => "earnings"
  }
}

fn Limit.text(self, rule: Int) -> Text { "{@basis.text(rule)} {@relation.symbol} {@at}" }

fn Test.text(self, rule: Int) -> Text {
  match self {
    :one(a) => a.text(rule)
    :both(a, b) => "{a.text(rule)} and {b.text(rule)}"
    :either(a, b) => "{a.text(rule)} or {b.text(rule)}"
  }
}

fn Share.text(self, rule: Int) -> Text { "({@rate.text}) of {@basis.text(rule)} above {@above}" }

// The rules are written last first, so that each comes before those that it depends on.
pub fn rules_text(rules: [SampleRule]) -> Text {
  var text = ""
  for at, rule in reverse rules {
    text.add("{rule.role.name} r{at}\n")
    if rule.only_if is some(check) { text.add("only if {check.text(at)}\n") }
    text.add("add {rule.start}\n")
    for (move, condition) in rule.moves {
      text.add(match move {
        :add(n) => "add {n}"
        :add_share(share) => "add {share.text(at)}"
        :withdraw(share) => "withdraw {share.text(at)}"
        :cap(n) => "cap {n}"
        :cap_at(basis) => "cap {basis.text(at)}"
      })

      text.add(if condition is some(check) { " if {check.text(at)}\n" } else { "\n" })
    }
  }

  text
}

pub data Outcome {
  earnings: Fraction,
  amounts: List<Fraction>,
  gains: List<Fraction>,
  income: Fraction,
}

fn Outcome.basis(self, basis: Basis) -> Fraction {
  match basis {
    :earlier(pick) if @amounts.size > 0 => @amounts[pick % @amounts.size]
    :earnings_and_earlier(pick) if @amounts.size > 0 =>
      @earnings.plus(@amounts[pick % @amounts.size])
    else => @earnings
  }
}

fn Outcome.meets(self, limit: Limit) -> Bool {
  over = @basis(limit.basis).minus(Fraction.whole(limit.at)).sign()
  match limit.relation {
    :less => over < 0
    :no_more => over <= 0
    :same => over == 0
    :no_less => over >= 0
    :more => over > 0
  }
}

fn Outcome.passes(self, check: Test?) -> Bool {
  match check else return true {
    :one(a) => @meets(a)
    :both(a, b) => @meets(a) and @meets(b)
    :either(a, b) => @meets(a) or @meets(b)
  }
}

fn Outcome.share(self, share: Share) -> Fraction {
  over = @basis(share.basis).minus(Fraction.whole(share.above))
  if over.sign() > 0 { over.times(number(share.rate.text)) } else { Fraction.whole(0) }
}

fn least(a: Fraction, b: Fraction) -> Fraction {
  if a.compare(b) < 0 { a } else { b }
}

pub fn apply(rules: [SampleRule], earnings: Fraction) -> Outcome {
  var outcome = Outcome { earnings, amounts: [], gains: [], income: earnings }
  for rule in rules {
    var amount = Fraction.whole(rule.start)
    for (move, condition) in rule.moves {
      if not outcome.passes(condition) { continue }
      amount = match move {
        :add(n) => amount.plus(Fraction.whole(n))
        :add_share(share) => amount.plus(outcome.share(share))
        :withdraw(share) => amount.minus(least(amount, outcome.share(share)))
        :cap(n) => least(amount, Fraction.whole(n))
        :cap_at(basis) => least(amount, outcome.basis(basis))
      }
    }

    if not outcome.passes(rule.only_if) { amount = Fraction.whole(0) }
    gain = match rule.role {
      :benefit => amount
      :tax => amount.negated()
      :measure => Fraction.whole(0)
    }

    outcome.income = outcome.income.plus(gain)
    outcome.amounts.push(amount)
    outcome.gains.push(gain)
  }

  outcome
}
