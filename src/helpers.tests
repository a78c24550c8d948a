import ./fraction { Fraction }

pub fn number(text: Str) -> Fraction { Fraction.read(text) else panic("{text} isn't a number") }
