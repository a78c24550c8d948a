// Turns the rules and one household's facts into a calculation.
import ./calculation { Calculation, Choice, Comparison, Node, holds, is_met }
import ./fraction { Fraction }
import ./households { Household }
import ./meaning { Situation }
import ./mistake { Mistake }
import ./ratio { Ratio, equality_chains }
import ./rulebook { Condition, Formula, Rule, Rulebook, Step, Threshold, earnings_name }

part lemmas/translation

// What doesn't depend on earnings is worked out at once, so that it can be used as a rate.
type Value = fixed(Fraction) | varying(Size)

fn whole(n: Int) -> Value {
  claim every world: World { world.gives(result, Ratio.whole(n)) }

  :fixed(Fraction.whole(n))
}

type Builder {
  household: Text,
  names: Map<Text, Value>,  // The earnings, the facts, and the rules that are done so far.
  nodes: List<Node> = [],
  positions: Map<Node, Size> = Map(),
}
  claim every node, at in @positions { at < @nodes.size and @nodes[at] == node }

pub fn translate(rulebook: Rulebook, household: Household) -> Calculation {
  claim if succeeds {
    meaning.is_translation(result, rulebook.rules, household.facts)
  }

  rulebook.check_names(household.facts)
  var builder = Builder(household)
  amounts = builder.define_all(rulebook, proof_only(household.facts))
  income = builder.income(rulebook.rules)
  spec finished = builder
  calculation = Calculation { nodes: builder.nodes, income, amounts }
  prove every situation: Situation {
    if situation.is_under(rulebook.rules, household.facts) and situation.comes_from(calculation) {
      situation.obeys_rules()
        and calculation.direct(income, situation.earnings)
          .equals(situation.income(situation.rules.size))
    }
  } by {
    prove finished.fits(World { calculation, situation })
  }

  calculation
}

fn Builder.new(household: Household) -> Builder {
  claim result.is_ready_for(household.facts)

  var builder = Builder { household: household.name, names: Map() }
  for name, fact in household.facts {
    invariant every known, value in builder.names {
      household.facts.get(known) is some(it) and value == :fixed(it)
    }

    builder.names[name] = :fixed(fact)
  }

  earnings = builder.node(:earnings)
  builder.names[earnings_name] = :varying(earnings)
  builder
}

// Returns the node for each rule's amount.
fn Builder.define_all(
  edit self,
  rulebook: Rulebook,
  facts: ProofOnly<Map<Text, Fraction>>,
) -> List<Size> {
  proved require @is_ready_for(facts) and rulebook.has_own_names(facts)
  claim if succeeds {
    result.size == rulebook.rules.size
      and @has_defined(rulebook.order, result, rulebook.rules, facts)
  }

  var amounts = List.filled(rulebook.rules.size, Size(0))
  for turn, at in rulebook.order {
    invariant amounts.size == rulebook.rules.size

    // The rules that are done are obeyed, and their names stand for their amounts.
    invariant @has_defined(rulebook.order[..turn], amounts, rulebook.rules, facts)

    spec (earlier, earlier_amounts) = (self, amounts)
    amounts[at] = @define(rulebook.rules[at])
    prove every world: World {
      if @leads_to(world)
          and world.situation.is_under(rulebook.rules, facts)
          and world.reads(rulebook.order[..turn + 1], amounts) {
        @fits(world) and world.obeys(rulebook.order[..turn + 1])
      }
    } by {
      prove world.reads(rulebook.order[..turn], earlier_amounts)
      equality_chains(
        world.situation.amounts[at],
        world.node(amounts[at]),
        world.situation.rule(rulebook.rules[at]),
      )
    }
  }

  amounts
}

// Gives the rule's name its meaning, and returns the node for its amount.
fn Builder.define(edit self, rule: Rule) -> Size {
  claim (old @nodes).is_prefix_of(@nodes)
  claim if succeeds {
    every world: World {
      if (old self).fits(world) and @leads_to(world) {
        world.node(result).equals(world.situation.rule(rule))
          and if world.node(result).equals(world.situation.value_of(rule.name)) { @fits(world) }
      }
    }
  }

  amount = @rule(rule)
  at = @position(amount)
  @names[rule.name] = amount
  at
}

// Returns the node for total income.
fn Builder.income(edit self, rules: [Rule]) -> Size {
  claim @extends(old self)
  claim every world: World {
    if @fits(world) and world.situation.rules == rules and world.situation.knows_rules() {
      world.node(result).equals(world.situation.income(rules.size))
    }
  }

  var income = @named(earnings_name)
  for at, rule in rules {
    invariant every world: World {
      if @fits(world) and world.situation.rules == rules and world.situation.knows_rules() {
        world.gives(income, world.situation.income(at))
      }
    }

    if rule.kind.weight == 0 { continue }
    gain = @scaled(@named(rule.name), Fraction.whole(rule.kind.weight))
    income = @sum(income, gain)
    prove every world: World {
      if @fits(world) and world.situation.rules == rules and world.situation.knows_rules() {
        world.gives(income, world.situation.income(at + 1))
      }
    } by {
      prove world.gives(gain, world.situation.amounts[at].times(Ratio.whole(rule.kind.weight)))
    }
  }

  @position(income)
}

fn Builder.named(self, name: Text) -> Value {
  claim every world: World {
    if @fits(world) { world.gives(result, world.situation.value_of(name)) }
  }

  @names.get(name) else panic("names are checked, and rules are done in order")
}

// What can't apply to the household is skipped, here and below, so that a condition can guard a
// division, as in `add rent / children if children > 0`.
fn Builder.rule(edit self, rule: Rule) -> Value {
  claim @extends(old self)
  claim if succeeds {
    every world: World {
      if @fits(world) { world.gives(result, world.situation.rule(rule)) }
    }
  }

  var eligible = whole(1)
  for at, requirement in rule.requirements {
    invariant every world: World {
      if @fits(world) {
        world.tells(eligible, every i in 0..at { world.situation.condition(rule.requirements[i]) })
      }
    }

    eligible = @either(@truth(requirement), eligible, whole(0))
    if eligible == whole(0) { return whole(0) }
  }

  var amount = whole(0)
  spec checked = self
  for at, step in rule.steps {
    invariant @extends(checked)
    invariant every world: World {
      if @fits(world) { world.gives(amount, world.situation.steps(rule.steps, at)) }
    }

    applies = if step.condition is some(condition) { @truth(condition) } else { whole(1) }
    if applies != whole(0) { amount = @either(applies, @after_step(amount, step), amount) }
  }

  @either(eligible, amount, whole(0))
}

fn Builder.after_step(edit self, amount: Value, step: Step) -> Value {
  claim @extends(old self)
  claim if succeeds {
    every world: World, before: Ratio {
      if @fits(world) and world.gives(amount, before) {
        world.gives(result, world.situation.after_step(before, step))
      }
    }
  }

  value = @formula(step.formula, step.line)
  match step.action {
    :add => @sum(amount, value)
    :cap => @smaller(amount, value)
    // A withdrawal stops at zero, and never raises the amount.
    :withdraw => @smaller(amount, @excess(amount, value))
  }
}

// Returns a value that's 1 where the condition holds, and 0 elsewhere.
fn Builder.truth(edit self, condition: Condition) -> Value {
  claim @extends(old self)
  claim if succeeds {
    every world: World {
      if @fits(world) { world.tells(result, world.situation.condition(condition)) }
    }
  }

  var any_met = whole(0)
  for at, thresholds in condition.alternatives {
    invariant every world: World {
      if @fits(world) {
        world.tells(any_met, any i in 0..at {
          world.situation.meets_all(condition.alternatives[i])
        })
      }
    }

    any_met = @either(@all_met(thresholds, condition.line), whole(1), any_met)
    if any_met == whole(1) { break }
  }

  any_met
}

fn Builder.all_met(edit self, thresholds: [Threshold], line: Int) -> Value {
  claim @extends(old self)
  claim if succeeds {
    every world: World {
      if @fits(world) { world.tells(result, world.situation.meets_all(thresholds)) }
    }
  }

  var all_met = whole(1)
  for at, threshold in thresholds {
    invariant every world: World {
      if @fits(world) {
        world.tells(all_met, every i in 0..at { world.situation.meets(thresholds[i]) })
      }
    }

    left = @formula(threshold.left, line)
    right = @formula(threshold.right, line)
    all_met = @choice(left, threshold.comparison, right, all_met, whole(0))
    if all_met == whole(0) { break }
  }

  all_met
}

fn Builder.formula(edit self, formula: Formula, line: Int) -> Value {
  claim @extends(old self)
  claim if succeeds {
    every world: World {
      if @fits(world) { world.gives(result, world.situation.formula(formula)) }
    }
  }

  match formula {
    :number(number) => :fixed(number)
    :name(name) => @named(name)
    :sum(terms) => {
      var total = whole(0)
      for at, term in terms {
        invariant every world: World {
          if @fits(world) { world.gives(total, world.situation.sum(terms, at)) }
        }

        total = @sum(total, @formula(term, line))
      }

      total
    }
    :product(factors) => {
      var total = whole(1)
      for at, factor in factors {
        invariant every world: World {
          if @fits(world) { world.gives(total, world.situation.product(factors, at)) }
        }

        total = @product(total, @formula(factor, line), line)
      }

      total
    }
    :reciprocal(divisor) => {
      :fixed(number) = @formula(divisor, line) else fail @mistake(
        line,
        "dividing by an amount that depends on earnings isn't a straight line",
      )

      :fixed(number.reciprocal() else fail @mistake(line, "this divides by zero"))
    }
    :excess(amount, floor) => @excess(@formula(amount, line), @formula(floor, line))
  }
}

fn Builder.mistake(self, line: Int, problem: Str) -> Mistake {
  Mistake { line, message: "for {@household}, {problem}" }
}

fn Builder.product(edit self, a: Value, b: Value, line: Int) -> Value {
  claim @extends(old self)
  claim if succeeds {
    every world: World {
      if @fits(world) { world.gives(result, world.value(a).times(world.value(b))) }
    }
  }

  if a is :fixed(rate) { return @scaled(b, rate) }
  if b is :fixed(rate) { return @scaled(a, rate) }
  fail @mistake(line, "multiplying two amounts that depend on earnings isn't a straight line")
}

fn Builder.scaled(edit self, value: Value, rate: Fraction) -> Value {
  claim @extends(old self)
  claim every world: World {
    if @fits(world) { world.gives(result, world.value(value).times(rate.value())) }
  }

  if rate == Fraction.whole(1) { return value }
  match value {
    :fixed(number) => :fixed(number.times(rate))
    :varying(at) => :varying(@node(:scaled(at, rate)))
  }
}

fn Builder.sum(edit self, a: Value, b: Value) -> Value {
  claim @extends(old self)
  claim every world: World {
    if @fits(world) { world.gives(result, world.value(a).plus(world.value(b))) }
  }

  if a == whole(0) { return b }
  if b == whole(0) { return a }
  if a is :fixed(first) and b is :fixed(second) { return :fixed(first.plus(second)) }
  :varying(@node(:sum(@position(a), @position(b))))
}

fn Builder.excess(edit self, amount: Value, floor: Value) -> Value {
  claim @extends(old self)
  claim every world: World {
    if @fits(world) {
      world.gives(result, meaning.excess(world.value(amount), world.value(floor)))
    }
  }

  negated = @scaled(floor, Fraction.whole(-1))
  difference = @sum(amount, negated)
  prove every world: World {
    if @fits(world) {
      world.gives(difference, world.value(amount).minus(world.value(floor)))
    }
  } by {
    world.adds(
      difference,
      amount,
      world.value(amount),
      negated,
      world.value(floor).times(Ratio.whole(-1)),
    )
  }

  @choice(amount, :above, floor, difference, whole(0))
}

fn Builder.smaller(edit self, a: Value, b: Value) -> Value {
  claim @extends(old self)
  claim every world: World, x: Ratio, y: Ratio {
    if @fits(world) and world.gives(a, x) and world.gives(b, y) {
      world.gives(result, meaning.smaller(x, y))
    }
  }

  @choice(a, :at_most, b, a, b)
}

fn Builder.either(edit self, truth: Value, if_true: Value, if_false: Value) -> Value {
  claim @extends(old self)
  claim every world: World, is_true: Bool, exact: Ratio {
    if @fits(world)
        and world.tells(truth, is_true)
        and world.gives(if is_true { if_true } else { if_false }, exact) {
      world.gives(result, exact)
    }
  }

  if if_true == whole(1) and if_false == whole(0) { return truth }
  @choice(truth, :above, whole(0), if_true, if_false)
}

fn Builder.choice(
  edit self,
  left: Value,
  comparison: Comparison,
  right: Value,
  if_true: Value,
  if_false: Value,
) -> Value {
  claim @extends(old self)
  claim every world: World {
    if @fits(world) {
      world.value(result)
        == world.value(if world.meets(left, comparison, right) { if_true } else { if_false })
    }
  }

  if if_true == if_false { return if_true }
  if left is :fixed(a) and right is :fixed(b) {
    return if holds(comparison, a.compare(b)) { if_true } else { if_false }
  }

  choice = Choice {
    left: @position(left),
    comparison,
    right: @position(right),
    if_true: @position(if_true),
    if_false: @position(if_false),
  }

  :varying(@node(:choice(choice)))
}

fn Builder.position(edit self, value: Value) -> Size {
  claim @extends(old self)
  claim every world: World {
    if @fits(world) { world.node(result) == world.value(value) }
  }

  match value {
    :fixed(number) => @node(:number(number))
    :varying(at) => at
  }
}

// Returns the node's position, and adds it if it's new.
fn Builder.node(edit self, node: Node) -> Size {
  claim @extends(old self)
  claim result < @nodes.size and @nodes[result] == node

  if @positions.get(node) is some(at) { return at }
  @positions[node] = @nodes.size
  @nodes.push(node)
  @nodes.size - 1
}
