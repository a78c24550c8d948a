// Benefit and tax rules, as their authors wrote them.
import graph
import ./calculation { Comparison }
import ./fraction { Fraction }

// The name by which a formula refers to the household's earnings.
pub const earnings_name = "earnings"

// `weight` is what each 1 of a rule's amount adds to total income. A measure is only there for
// other rules to use.
pub table Kind | weight: Int {
  benefit      | 1
  tax          | -1
  measure      | 0
}

// A rule's amount starts at zero, and its steps change it in turn. It stays at zero unless all the
// requirements hold.
pub data Rule {
  line: Int,
  kind: Kind,
  name: Text,
  requirements: List<Condition> = [],
  steps: List<Step> = [],
}

pub data Step { line: Int, action: Action, formula: Formula, condition: Condition? }

pub type Action = add | withdraw | cap

// It holds if all the thresholds of any one alternative are met.
pub data Condition { line: Int, alternatives: List<List<Threshold>> }

pub data Threshold { left: Formula, comparison: Comparison, right: Formula }

pub type Formula =
  | number(Fraction)
  | name(Text)  // The earnings, a rule or a fact about the household.
  | sum(List<Formula>)
  | product(List<Formula>)
  | reciprocal(Formula)
  | excess(Formula, Formula)  // How far the first is above the second, or zero if it isn't.

// A mistake on a line of an input file.
pub data Mistake { line: Int, message: Text }

// Rules that have distinct names, and don't depend on each other in a circle. A rule is known by
// its position in `rules`, which are in the order of the file.
pub type Rulebook {
  pub readonly rules: List<Rule>,
  pub readonly order: List<Size>,  // Each rule comes after those that it depends on.
  positions: Map<Text, Size>,
  dependencies: graph.Graph,
}

pub fn Rulebook.new(take rules: List<Rule>) -> Rulebook {
  var positions = Map<Text, Size>()
  for at, rule in rules {
    if positions.has(rule.name) {
      fail Mistake { line: rule.line, message: "there's already a rule named {rule.name}" }
    }

    positions[rule.name] = at
  }

  dependencies = graph.Graph.of(rules, (edges, rule) => {
    for name, _ in rule.mentions() {
      if positions.get(name) is some(at) { edges.add(at) }
    }
  })

  order = dependencies.reverse_toposort() catch circle { fail circle_mistake(rules, circle.nodes) }
  Rulebook { rules, order: order.map(at => Size(at)), positions, dependencies }
}

fn circle_mistake(rules: [Rule], circle: [u32]) -> Mistake {
  first = rules[circle[0]]
  path = circle.map(at => rules[at].name).join(" -> ")
  Mistake {
    line: first.line,
    message: "rules depend on each other in a circle: {path} -> {first.name}",
  }
}

// The rules that this one depends on, directly or through others, going only by those that pass.
pub fn Rulebook.sources(self, rule: Size, passes: fn(Size) -> Bool) -> List<Size> {
  var sources = List<Size>()

  // allow(slow-guard): the list that it checks has one item.
  for at, is_reached in @dependencies.reached_along([rule], (_, source) => passes(source)) {
    if is_reached and at != rule { sources.push(at) }
  }

  sources
}

// Fails unless each name in the rules has exactly one meaning, given a household's facts.
pub fn Rulebook.check_names(self, facts: Map<Text, Fraction>) {
  for rule in @rules {
    if facts.has(rule.name) {
      fail Mistake { line: rule.line, message: "{rule.name} is also a column of the households" }
    }

    for name, line in rule.mentions() {
      if name == earnings_name or facts.has(name) or @positions.has(name) { continue }
      fail Mistake { line, message: "{name} isn't a rule, or a column of the households" }
    }
  }
}

// The names that a rule uses, each with a line that uses it.
type Mentions = Map<Text, Int>

// This counts every step, even one whose condition no household meets.
fn Rule.mentions(self) -> Mentions {
  var mentions = Mentions()
  for requirement in @requirements { requirement.add_mentions(edit mentions) }
  for step in @steps {
    step.formula.add_mentions(step.line, edit mentions)
    if step.condition is some(condition) { condition.add_mentions(edit mentions) }
  }

  mentions
}

fn Condition.add_mentions(self, edit mentions: Mentions) {
  for thresholds in @alternatives {
    for threshold in thresholds {
      threshold.left.add_mentions(@line, edit mentions)
      threshold.right.add_mentions(@line, edit mentions)
    }
  }
}

fn Formula.add_mentions(self, line: Int, edit mentions: Mentions) {
  match self {
    :number(_) => {}
    :name(name) => if not mentions.has(name) { mentions[name] = line }
    :sum(parts) | :product(parts) => for part in parts { part.add_mentions(line, edit mentions) }
    :reciprocal(divisor) => divisor.add_mentions(line, edit mentions)
    :excess(amount, floor) => {
      amount.add_mentions(line, edit mentions)
      floor.add_mentions(line, edit mentions)
    }
  }
}
