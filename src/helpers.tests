import ./analysis { Analysis, analyze }
import ./calculation { Calculation }
import ./curve { Curve }
import ./fraction { Fraction }
import ./households { Household, parse_households }
import ./line { Line }
import ./model { Sample }
import ./parser { parse_rules }
import ./pay { Pay }
import ./rulebook { Rulebook }
import ./translation { translate }

pub fn number(text: Str) -> Fraction { Fraction.read(text) else panic("{text} isn't a number") }

pub fn line(slope: Str, intercept: Str) -> Line {
  Line.earnings().times(number(slope)).plus(Line.level(number(intercept)))
}

// What one household is analyzed from.
pub data Inputs {
  rulebook: Rulebook,
  household: Household,
  calculation: Calculation,
  first: Fraction,
  last: Fraction,
  pay: Pay?,
}

// Takes the first of the households.
pub fn Inputs.new(
  rules: Str,
  households: Str,
  first: Fraction,
  last: Fraction,
  pay: Pay? = none,
) -> Inputs {
  (rulebook, household) = (Rulebook(parse_rules(rules)), parse_households(households)[0])
  Inputs { calculation: translate(rulebook, household), rulebook, household, first, last, pay }
}

pub fn Inputs.analysis(self) -> Analysis {
  analyze(@calculation, @rulebook, @household, @first, @last, @pay)
}

// For a household with no children and 600 of rent.
pub fn analysis_for(rules: Str, first: Str, last: Str) -> Analysis {
  Inputs(rules, "household,children,rent\nAda,0,600", number(first), number(last)).analysis()
}

pub fn curve_for(rules: Str, first: Str, last: Str) -> Curve {
  analysis_for(rules, first, last).curve
}

pub fn inputs_of(sample: Sample, pay: Pay? = none) -> Inputs {
  (first, last) = (number(sample.first_text()), number(sample.last_text()))
  Inputs(sample.rules_text(), sample.households_text(), first, last, pay)
}

pub fn analysis_of(sample: Sample, pay: Pay? = none) -> Analysis {
  inputs_of(sample, pay).analysis()
}
