// What the rules mean, as README.md gives it, for one household at one amount of earnings. None of
// this is built into the program, and it shares nothing with the translation that's proved to
// follow it.
import ./calculation { Calculation, is_met }
import ./fraction { Fraction }
import ./ratio { Ratio }
import ./rulebook { Condition, Formula, Rule, Step, Threshold }

// `amounts` has an amount for each rule, which may or may not be right.
pub spec data Situation {
  rules: List<Rule>,
  facts: Map<Text, Fraction>,
  earnings: Ratio,
  amounts: List<Ratio>,
} where amounts.size == rules.size

// Whether, at any earnings, the calculation's amounts obey the rules and add up to its income.
pub spec fn is_translation(
  calculation: Calculation,
  rules: [Rule],
  facts: Map<Text, Fraction>,
) -> Bool {
  calculation.amounts.size == rules.size and every situation: Situation {
    if situation.is_under(rules, facts) and situation.comes_from(calculation) {
      situation.obeys_rules()
        and calculation.direct(calculation.income, situation.earnings)
          .equals(situation.income(rules.size))
    }
  }
}

pub spec fn Situation.is_under(self, rules: [Rule], facts: Map<Text, Fraction>) -> Bool {
  @rules == rules and identical(@facts, facts)
}

pub spec fn Situation.comes_from(self, calculation: Calculation) -> Bool {
  @amounts.size == calculation.amounts.size and every at, node in calculation.amounts {
    calculation.direct(node, @earnings).equals(@amounts[at])
  }
}

// Whether each amount is what its rule gives, from the earnings, the facts and the other amounts.
pub spec fn Situation.obeys_rules(self) -> Bool {
  every at, rule in @rules { @amounts[at].equals(@rule(rule)) }
}

// Earnings plus benefits, less taxes, counting only the first `count` rules.
pub spec fn Situation.income(self, count: Int) -> Ratio {
  if not 0 < count <= @rules.size { return @earnings }

  match @rules[count - 1].kind {
    :benefit => @income(count - 1).plus(@amounts[count - 1])
    :tax => @income(count - 1).minus(@amounts[count - 1])
    :measure => @income(count - 1)
  }
}

pub spec fn Situation.rule(self, rule: Rule) -> Ratio {
  is_eligible = every requirement in rule.requirements { @condition(requirement) }
  if is_eligible { @steps(rule.steps, rule.steps.size) } else { Ratio.whole(0) }
}

// The amount after the first `count` steps.
pub spec fn Situation.steps(self, steps: [Step], count: Int) -> Ratio {
  if not 0 < count <= steps.size { return Ratio.whole(0) }

  (step, amount) = (steps[count - 1], @steps(steps, count - 1))
  if step.condition is some(condition) and not @condition(condition) { return amount }
  @after_step(amount, step)
}

pub spec fn Situation.after_step(self, amount: Ratio, step: Step) -> Ratio {
  value = @formula(step.formula)
  match step.action {
    :add => amount.plus(value)
    :withdraw => withdrawn(amount, value)
    :cap => smaller(amount, value)
  }
}

// A withdrawal takes from an amount, but not below 0, and never raises it.
pub spec fn withdrawn(amount: Ratio, value: Ratio) -> Ratio {
  if amount.top <= 0 or value.top <= 0 { return amount }
  excess(amount, value)
}

pub spec fn smaller(a: Ratio, b: Ratio) -> Ratio {
  if b.is_below(a) { b } else { a }
}

pub spec fn excess(amount: Ratio, floor: Ratio) -> Ratio {
  if floor.is_below(amount) { amount.minus(floor) } else { Ratio.whole(0) }
}

pub spec fn Situation.condition(self, condition: Condition) -> Bool {
  any thresholds in condition.alternatives { @meets_all(thresholds) }
}

pub spec fn Situation.meets_all(self, thresholds: [Threshold]) -> Bool {
  every threshold in thresholds { @meets(threshold) }
}

pub spec fn Situation.meets(self, threshold: Threshold) -> Bool {
  is_met(@formula(threshold.left), threshold.comparison, @formula(threshold.right))
}

// A division by zero is given the value 0 here, but the program refuses one that it comes to.
pub spec fn Situation.formula(self, formula: Formula) -> Ratio {
  match formula {
    :number(number) => number.value()
    :name(name) => @value_of(name)
    :sum(terms) => @sum(terms, terms.size)
    :product(factors) => @product(factors, factors.size)
    :reciprocal(divisor) => @formula(divisor).reciprocal()
    :excess(amount, floor) => excess(@formula(amount), @formula(floor))
  }
}

pub spec fn Situation.sum(self, terms: [Formula], count: Int) -> Ratio {
  if not 0 < count <= terms.size { return Ratio.whole(0) }
  @sum(terms, count - 1).plus(@formula(terms[count - 1]))
}

pub spec fn Situation.product(self, factors: [Formula], count: Int) -> Ratio {
  if not 0 < count <= factors.size { return Ratio.whole(1) }
  @product(factors, count - 1).times(@formula(factors[count - 1]))
}

// The program refuses a name that's none of these.
pub spec fn Situation.value_of(self, name: Text) -> Ratio {
  if name == "earnings" { return @earnings }
  if @facts.get(name) is some(fact) { return fact.value() }
  at = @rules.find_where(rule => rule.name == name) else return Ratio.whole(0)
  @amounts[at]
}

// Whether each rule's name stands for that rule's amount.
pub spec fn Situation.knows_rules(self) -> Bool {
  every at, rule in @rules { @value_of(rule.name) == @amounts[at] }
}
