import ./analysis { Analysis, analyze }
import ./curve { Curve }
import ./fraction { Fraction }
import ./households { parse_households }
import ./line { Line }
import ./model { Sample }
import ./parser { parse_rules }
import ./pay { Pay }
import ./rulebook { Rulebook }

pub fn number(text: Str) -> Fraction { Fraction.read(text) else panic("{text} isn't a number") }

pub fn line(slope: Str, intercept: Str) -> Line {
  Line.earnings().times(number(slope)).plus(Line.level(number(intercept)))
}

// For a household with no children and 600 of rent.
pub fn analysis_for(rules: Str, first: Str, last: Str) -> Analysis {
  household = parse_households("household,children,rent\nAda,0,600")[0]
  analyze(Rulebook(parse_rules(rules)), household, number(first), number(last))
}

pub fn curve_for(rules: Str, first: Str, last: Str) -> Curve {
  analysis_for(rules, first, last).curve
}

pub fn rulebook_of(sample: Sample) -> Rulebook { Rulebook(parse_rules(sample.rules_text())) }

pub fn analysis_of(sample: Sample, pay: Pay? = none) -> Analysis {
  household = parse_households(sample.households_text())[0]
  analyze(
    rulebook_of(sample),
    household,
    number(sample.first_text()),
    number(sample.last_text()),
    pay,
  )
}
