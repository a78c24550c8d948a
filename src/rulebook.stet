// Benefit and tax rules, as their authors wrote them.
import graph
import ./calculation { Comparison }
import ./fraction { Fraction }
import ./mistake { Mistake }

part lemmas/rulebook

// The name by which a formula refers to the household's earnings.
pub const earnings_name = "earnings"

// `weight` is what each 1 of a rule's amount adds to total income. A measure is only there for
// other rules to use.
pub table Kind | weight: Int {
  benefit      | 1
  tax          | -1
  measure      | 0
}

// A rule's amount starts at zero, and its steps change it in turn. It stays at zero unless all the
// requirements hold.
pub data Rule {
  line: Int,
  kind: Kind,
  name: Text,
  requirements: List<Condition> = [],
  steps: List<Step> = [],
}

pub data Step { line: Int, action: Action, formula: Formula, condition: Condition? }

pub type Action = add | withdraw | cap

// It holds if all the thresholds of any one alternative are met.
pub data Condition { line: Int, alternatives: List<List<Threshold>> }

pub data Threshold { left: Formula, comparison: Comparison, right: Formula }

pub type Formula =
  | number(Fraction)
  | name(Text)  // The earnings, a rule or a fact about the household.
  | sum(List<Formula>)
  | product(List<Formula>)
  | reciprocal(Formula)
  | excess(Formula, Formula)  // How far the first is above the second, or zero if it isn't.

// Whether the name is written anywhere in the rule's requirements or steps.
pub spec fn Rule.names(self, name: Text) -> Bool {
  (any requirement in @requirements { requirement.names(name) })
    or any step in @steps { step.names(name) }
}

spec fn Step.names(self, name: Text) -> Bool {
  @formula.names(name) or (@condition is some(condition) and condition.names(name))
}

spec fn Condition.names(self, name: Text) -> Bool {
  any thresholds in @alternatives {
    any threshold in thresholds { threshold.left.names(name) or threshold.right.names(name) }
  }
}

spec fn Formula.names(self, name: Text) -> Bool {
  match self {
    :number(_) => false
    :name(own) => own == name
    :sum(parts) | :product(parts) => any part in parts { part.names(name) }
    :reciprocal(divisor) => divisor.names(name)
    :excess(amount, floor) => amount.names(name) or floor.names(name)
  }
}

// Rules that have distinct names, and don't depend on each other in a circle. At least one is a
// benefit or a tax, and each adds before it withdraws or caps. A rule is known by its position in
// `rules`, which are in the order of the file.
pub type Rulebook {
  pub readonly rules: List<Rule>,
  pub readonly order: List<Size>,  // Each rule comes after those that it depends on.
  positions: Map<Text, Size>,
  dependencies: graph.Graph,
}
  claim any rule in @rules { rule.kind is :benefit | :tax }
  claim @rules.all_distinct(rule => rule.name)
    and every rule in @rules { rule.name != earnings_name }
  claim is_order_of(@order, @rules)
  claim every rule in @rules { has_add(rule.steps) }
  claim every rule in @rules {
    every at in 0..rule.steps.size { not is_too_early(rule.steps, at) }
  }

spec fn has_add(steps: [Step]) -> Bool {
  any step in steps { step.action == :add }
}

// Whether that step withdraws or caps before anything has been added.
spec fn is_too_early(steps: [Step], at: Int) -> Bool {
  0 <= at < steps.size and steps[at].action is :withdraw | :cap and not has_add(steps[..at])
}

// Whether each rule is listed once, and after all those that it names.
pub spec fn is_order_of(order: [Size], rules: [Rule]) -> Bool {
  order.all_distinct(at => at)
    and (every at in order { at < rules.size })
    and (every at in 0..rules.size { order.has(at) })
    and every turn, at in order {
      every other, rule in rules {
        if rules[at].names(rule.name) { order[..turn].has(other) }
      }
    }
}

// No Rulebook has a circle: if each rule on a path names the next, it never comes back to its
// start.
pub proof fn Rulebook.has_no_circle(self, path: [Size]) {
  require path.size > 1, every at in path { at < @rules.size }
  require every i in 1..path.size { @rules[path[i - 1]].names(@rules[path[i]].name) }
  claim path[path.size - 1] != path[0]

  @path_leads_earlier(path, path.size - 1)
}

pub fn Rulebook.new(take rules: List<Rule>) -> Rulebook {
  claim if succeeds { result.rules == old rules }

  // The report would say that no household has a drop.
  if rules.is_empty() { fail Mistake { line: 1, message: "there are no rules" } }
  if rules.all(rule => rule.kind == :measure) {
    fail Mistake { line: 1, message: "there's no benefit or tax, only measures" }
  }

  var positions = Map<Text, Size>()
  for at, rule in rules {
    invariant every done in 0..at { positions.get(rules[done].name) == some(done) }

    if rule.name == earnings_name {
      fail Mistake { line: rule.line, message: "a rule can't be named earnings" }
    }

    if positions.has(rule.name) {
      fail Mistake { line: rule.line, message: "there's already a rule named {rule.name}" }
    }

    rule.check_steps()
    positions[rule.name] = at
  }

  dependencies = graph.Graph.from_edges(rules.size, links(rules, positions))
    else panic("the rules have fewer than 2^30 links")

  sorted = dependencies.reverse_toposort() catch circle { fail circle_mistake(rules, circle.nodes) }
  order = sorted.map(at => Size(at))
  proof lists_each_once(order)
  prove every turn, at in order {
    every other, rule in rules {
      if rules[at].names(rule.name) { order[..turn].has(other) }
    }
  } by {
    prove links(rules, positions).has((at, other))
    prove sorted[..turn].has(u32(other))
  }

  Rulebook { rules, order, positions, dependencies }
}

// This goes by how the steps are written, so an `add` counts even if no household meets its
// condition.
fn Rule.check_steps(self) {
  claim succeeds
    == (has_add(@steps) and every at in 0..@steps.size { not is_too_early(@steps, at) })
  claim if fails Mistake(mistake) {
    if has_add(@steps) {
      any at, step in @steps { is_too_early(@steps, at) and mistake.line == step.line }
    } else {
      mistake.line == @line
    }
  }

  if not @steps.any(step => step.action == :add) {
    fail Mistake { line: @line, message: "{@name} has no `add`" }
  }

  first = @steps[0]
  if first.action != :add {
    fail Mistake {
      line: first.line,
      message: "{@name} has a `{first.action.name}` before its first `add`",
    }
  }
}

// Returns the positions of each rule and a rule that it names.
fn links(rules: [Rule], positions: Map<Text, Size>) -> List<(Int, Int)> {
  claim every at, rule in rules {
    every name, source in positions {
      if rule.names(name) { result.has((at, source)) }
    }
  }

  var found = List<(Int, Int)>()
  for at, rule in rules {
    spec before = found
    mentions = rule.mentions()
    for name, _ in mentions {
      invariant every link in before { found.has(link) }
      invariant every other, source in positions {
        if rule.names(other) and not _rest.has(other) { found.has((at, source)) }
      }

      if positions.get(name) is some(source) { found.push((at, source)) }
    }
  }

  found
}

fn circle_mistake(rules: [Rule], circle: [u32]) -> Mistake {
  first = rules[circle[0]]
  path = circle.map(at => rules[at].name).join(" -> ")
  Mistake {
    line: first.line,
    message: "rules depend on each other in a circle: {path} -> {first.name}",
  }
}

// The rules that this one depends on, directly or through others, going only by those that pass.
pub fn Rulebook.sources(self, rule: Size, passes: fn(Size) -> Bool) -> List<Size> {
  var sources = List<Size>()

  // allow(slow-guard): the list that it checks has one item.
  for at, is_reached in @dependencies.reached_along([rule], (_, source) => passes(source)) {
    if is_reached and at != rule { sources.push(at) }
  }

  sources
}

// Fails unless each name in the rules has exactly one meaning, given a household's facts.
pub fn Rulebook.check_names(self, facts: Map<Text, Fraction>) {
  claim if succeeds { @has_own_names(facts) }

  for rule in @rules {
    if facts.has(rule.name) {
      fail Mistake { line: rule.line, message: "{rule.name} is also a column of the households" }
    }

    for name, line in rule.mentions() {
      if name == earnings_name or facts.has(name) or @positions.has(name) { continue }
      fail Mistake { line, message: "{name} isn't a rule, or a column of the households" }
    }
  }
}

pub spec fn Rulebook.has_own_names(self, facts: Map<Text, Fraction>) -> Bool {
  every rule in @rules { rule.name != earnings_name and not facts.has(rule.name) }
}

// The names that a rule uses, each with a line that uses it.
type Mentions = Map<Text, Int>

// This counts every step, even one whose condition no household meets.
fn Rule.mentions(self) -> Mentions {
  claim every name: Text { result.has(name) == @names(name) }

  var mentions = Mentions()
  for requirement in @requirements { requirement.add_mentions(edit mentions) }
  for step in @steps {
    step.formula.add_mentions(step.line, edit mentions)
    if step.condition is some(condition) { condition.add_mentions(edit mentions) }
  }

  mentions
}

fn Condition.add_mentions(self, edit mentions: Mentions) {
  claim every name: Text {
    mentions.has(name) == ((old mentions).has(name) or @names(name))
  }

  for thresholds in @alternatives {
    for threshold in thresholds {
      threshold.left.add_mentions(@line, edit mentions)
      threshold.right.add_mentions(@line, edit mentions)
    }
  }
}

fn Formula.add_mentions(self, line: Int, edit mentions: Mentions) {
  claim every name: Text {
    mentions.has(name) == ((old mentions).has(name) or @names(name))
  }

  match self {
    :number(_) => {}
    :name(name) => if not mentions.has(name) { mentions[name] = line }
    :sum(parts) | :product(parts) => for part in parts { part.add_mentions(line, edit mentions) }
    :reciprocal(divisor) => divisor.add_mentions(line, edit mentions)
    :excess(amount, floor) => {
      amount.add_mentions(line, edit mentions)
      floor.add_mentions(line, edit mentions)
    }
  }
}
