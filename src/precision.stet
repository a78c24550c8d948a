// Which figure the text report shows for an exact one.
import big { Integer }
import ./fraction { Fraction }

pub type Precision = exact | cents

// In cents it's the nearest, and half a cent goes away from zero.
pub fn Precision.amount(self, amount: Fraction) -> Fraction {
  if self == :exact { amount } else { from_cents(in_cents(amount, :half_up)) }
}

fn in_cents(amount: Fraction, rounding: Round) -> Integer {
  amount.numerator.mul_int(100).div_rounded(amount.denominator, rounding)
    else panic("a denominator isn't zero")
}

fn from_cents(count: Integer) -> Fraction { Fraction.reduced(count, Integer.from_int(100)) }
