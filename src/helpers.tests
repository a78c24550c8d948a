import ./fraction { Fraction }
import ./line { Line }

pub fn number(text: Str) -> Fraction { Fraction.read(text) else panic("{text} isn't a number") }

pub fn line(slope: Str, intercept: Str) -> Line {
  Line.earnings().times(number(slope)).plus(Line.level(number(intercept)))
}
