import ./analysis { Analysis, analyze }
import ./curve { Curve }
import ./fraction { Fraction }
import ./households { Household, parse_households }
import ./line { Line }
import ./model { Sample }
import ./parser { parse_rules }
import ./pay { Pay }
import ./rulebook { Rulebook }
import ./translation { translate }

pub fn number(text: Str) -> Fraction { Fraction.read(text) else panic("{text} isn't a number") }

pub fn line(slope: Str, intercept: Str) -> Line {
  Line.earnings().times(number(slope)).plus(Line.level(number(intercept)))
}

// What one household is analyzed from. It's the first in `households`.
pub data Inputs { rules: Text, households: Text, first: Fraction, last: Fraction, pay: Pay? = none }

pub fn Inputs.rulebook(self) -> Rulebook { Rulebook(parse_rules(@rules)) }

pub fn Inputs.household(self) -> Household { parse_households(@households)[0] }

pub fn Inputs.analysis(self) -> Analysis {
  (rulebook, household) = (@rulebook(), @household())
  analyze(translate(rulebook, household), rulebook, household, @first, @last, @pay)
}

// For a household with no children and 600 of rent.
pub fn analysis_for(rules: Str, first: Str, last: Str) -> Analysis {
  households = "household,children,rent\nAda,0,600"
  Inputs { rules, households, first: number(first), last: number(last) }.analysis()
}

pub fn curve_for(rules: Str, first: Str, last: Str) -> Curve {
  analysis_for(rules, first, last).curve
}

pub fn inputs_of(sample: Sample, pay: Pay? = none) -> Inputs {
  Inputs {
    rules: sample.rules_text(),
    households: sample.households_text(),
    first: number(sample.first_text()),
    last: number(sample.last_text()),
    pay,
  }
}

pub fn analysis_of(sample: Sample, pay: Pay? = none) -> Analysis {
  inputs_of(sample, pay).analysis()
}
