// Benefit and tax rules, as their authors wrote them.
import ./calculation { Comparison }
import ./fraction { Fraction }

// The name by which a formula refers to the household's earnings.
pub const earnings_name = "earnings"

// `weight` is what each 1 of a rule's amount adds to total income. A measure is only there for
// other rules to use.
pub table Kind | weight: Int {
  benefit      | 1
  tax          | -1
  measure      | 0
}

// A rule's amount starts at zero, and its steps change it in turn.
pub data Rule { line: Int, kind: Kind, name: Text, steps: List<Step> = [] }

pub data Step { line: Int, action: Action, condition: Condition? }

pub type Action =
  | add(Formula)
  | withdraw(Formula)
  | cap(Formula)
  | only  // The amount is lost unless the step's condition holds.

// It holds if all the thresholds of any one alternative are met.
pub data Condition { alternatives: List<List<Threshold>> }

pub data Threshold { left: Formula, comparison: Comparison, right: Formula }

pub type Formula =
  | number(Fraction)
  | name(Text)  // The earnings, a rule or a fact about the household.
  | sum(List<Formula>)
  | product(List<Formula>)
  | reciprocal(Formula)
  | excess(Formula, Formula)  // How far the first is above the second, or zero if it isn't.

// A mistake on a line of an input file.
pub data Mistake { line: Int, message: Text }
