// Benefit and tax rules, as their authors wrote them.
import graph
import ./calculation { Comparison }
import ./fraction { Fraction }

// The name by which a formula refers to the household's earnings.
pub const earnings_name = "earnings"

// `weight` is what each 1 of a rule's amount adds to total income. A measure is only there for
// other rules to use.
pub table Kind | weight: Int {
  benefit      | 1
  tax          | -1
  measure      | 0
}

// A rule's amount starts at zero, and its steps change it in turn.
pub data Rule { line: Int, kind: Kind, name: Text, steps: List<Step> = [] }

pub data Step { line: Int, action: Action, condition: Condition? }

pub type Action =
  | add(Formula)
  | withdraw(Formula)
  | cap(Formula)
  | only  // The amount is lost unless the step's condition holds.

// It holds if all the thresholds of any one alternative are met.
pub data Condition { alternatives: List<List<Threshold>> }

pub data Threshold { left: Formula, comparison: Comparison, right: Formula }

pub type Formula =
  | number(Fraction)
  | name(Text)  // The earnings, a rule or a fact about the household.
  | sum(List<Formula>)
  | product(List<Formula>)
  | reciprocal(Formula)
  | excess(Formula, Formula)  // How far the first is above the second, or zero if it isn't.

// A mistake on a line of an input file.
pub data Mistake { line: Int, message: Text }

// Rules that have distinct names, and don't depend on each other in a circle. A rule is known by
// its position in `rules`, which are in the order of the file.
pub type Rulebook {
  pub readonly rules: List<Rule>,
  pub readonly order: List<Size>,  // Each rule comes after those that it depends on.
  positions: Map<Text, Size>,
  dependencies: graph.Graph,
}

pub fn Rulebook.new(take rules: List<Rule>) -> Rulebook {
  var positions = Map<Text, Size>()
  for at, rule in rules {
    if positions.has(rule.name) {
      fail Mistake { line: rule.line, message: "there's already a rule named {rule.name}" }
    }

    positions[rule.name] = at
  }

  dependencies = graph.Graph.of(rules, (edges, rule) => {
    for name in rule.names_used() {
      if positions.get(name) is some(at) { edges.add(at) }
    }
  })

  order = dependencies.reverse_toposort() catch circle { fail circle_mistake(rules, circle.nodes) }
  Rulebook { rules, order: order.map(at => Size(at)), positions, dependencies }
}

fn circle_mistake(rules: [Rule], circle: [u32]) -> Mistake {
  first = rules[circle[0]]
  path = circle.map(at => rules[at].name).join(" -> ")
  Mistake {
    line: first.line,
    message: "rules depend on each other in a circle: {path} -> {first.name}",
  }
}

pub fn Rulebook.find(self, name: Str) -> Size? { @positions.get(name) }

// This counts every step, even one whose condition no household meets.
fn Rule.names_used(self) -> Set<Text> {
  var names = Set<Text>()
  for step in @steps {
    match step.action {
      :add(formula) | :withdraw(formula) | :cap(formula) => formula.add_names(edit names)
      :only => {}
    }

    condition = step.condition else continue
    for thresholds in condition.alternatives {
      for threshold in thresholds {
        threshold.left.add_names(edit names)
        threshold.right.add_names(edit names)
      }
    }
  }

  names
}

fn Formula.add_names(self, edit names: Set<Text>) {
  match self {
    :number(_) => {}
    :name(name) => names.add(name)
    :sum(parts) | :product(parts) => for part in parts { part.add_names(edit names) }
    :reciprocal(divisor) => divisor.add_names(edit names)
    :excess(amount, floor) => {
      amount.add_names(edit names)
      floor.add_names(edit names)
    }
  }
}
