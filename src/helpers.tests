import ./curve { Curve }
import ./fraction { Fraction }
import ./households { parse_households }
import ./line { Line }
import ./parser { parse_rules }
import ./rulebook { Rulebook }
import ./translation { translate }

pub fn number(text: Str) -> Fraction { Fraction.read(text) else panic("{text} isn't a number") }

pub fn line(slope: Str, intercept: Str) -> Line {
  Line.earnings().times(number(slope)).plus(Line.level(number(intercept)))
}

pub fn curve_for(rules: Str, first: Str, last: Str) -> Curve {
  household = parse_households("household,children,rent\nAda,0,600")[0]
  Curve.compose(translate(Rulebook(parse_rules(rules)), household), number(first), number(last))
}
