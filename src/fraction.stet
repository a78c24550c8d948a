// Exact numbers of any size, for earnings, amounts and rates.
import big { Integer, Nat }
import system
import ./ratio { Ratio }

// Every function here returns one in lowest terms.
pub data Fraction { numerator: Integer, denominator: Integer }
  where not denominator.negative and not denominator.is_zero()

pub spec fn Fraction.value(self) -> Ratio {
  Ratio { top: @numerator.value(), bottom: @denominator.value() }
}

pub fn Fraction.whole(n: Int) -> Fraction {
  claim result.value() == Ratio.whole(n)

  Fraction { numerator: Integer.from_int(n), denominator: Integer.from_int(1) }
}

pub fn Fraction.reduced(numerator: Integer, denominator: Integer) -> Fraction {
  require not denominator.negative and not denominator.is_zero()
  claim result.value().equals(Ratio { top: numerator.value(), bottom: denominator.value() })

  factor = numerator.magnitude.gcd(denominator.magnitude).to_integer()
  Fraction {
    numerator: without_factor(numerator, factor),
    denominator: without_factor(denominator, factor),
  }
}

// The library's gcd isn't proved, so this checks that its answer is a factor.
pub fn without_factor(number: Integer, factor: Integer) -> Integer {
  claim result.value() * factor.value() == number.value() and factor.value() != 0

  division = number.div_rem_floor(factor) else panic("a factor isn't zero")
  if not division.remainder.is_zero() { panic("a factor leaves no remainder") }
  division.quotient
}

pub fn Fraction.sign(self) -> Int {
  claim result == @value().order(Ratio.whole(0))

  @numerator.sign()
}

// Returns -1, 0 or 1, as this is less than, equal to or greater than `other`.
pub fn Fraction.compare(self, other: Fraction) -> Int {
  claim result == @value().order(other.value())

  @numerator.mul(other.denominator).compare(other.numerator.mul(@denominator))
}

pub fn Fraction.negated(self) -> Fraction {
  Fraction { numerator: @numerator.neg(), denominator: @denominator }
}

pub fn Fraction.plus(self, other: Fraction) -> Fraction {
  claim result.value().equals(@value().plus(other.value()))

  Fraction.reduced(
    @numerator.mul(other.denominator).add(other.numerator.mul(@denominator)),
    @denominator.mul(other.denominator),
  )
}

pub fn Fraction.minus(self, other: Fraction) -> Fraction {
  claim result.value().equals(@value().minus(other.value()))

  @plus(other.negated())
}

pub fn Fraction.times(self, other: Fraction) -> Fraction {
  claim result.value().equals(@value().times(other.value()))

  Fraction.reduced(@numerator.mul(other.numerator), @denominator.mul(other.denominator))
}

// Returns one divided by this, or none for zero.
pub fn Fraction.reciprocal(self) -> Fraction? {
  claim (result is none) == (@value().top == 0)
  claim if result is some(inverse) { inverse.value().times(@value()).equals(Ratio.whole(1)) }
  claim if result is some(inverse) { inverse.value() == @value().reciprocal() }

  if @numerator.is_zero() { return none }
  Fraction { numerator: @denominator.mul_int(@sign()), denominator: @numerator.abs() }
}

fn read_digits(digits: Str) -> Integer? { Nat.parse_decimal(digits, system.no_limit)?.to_integer() }

fn power_of_ten(exponent: Size) -> Integer { Integer.from_int(10).pow(exponent) }

fn read_decimal(text: Str) -> Fraction? {
  (units, after_point) = text.cut('.')
  places = after_point else ""
  if units.is_empty() or after_point == some("") { return none }
  Fraction.reduced(try read_digits("{units}{places}"), power_of_ten(places.size))
}

fn read_unsigned(text: Str) -> Fraction? {
  if text.strip_suffix("%") is some(percent) {
    return read_decimal(percent)?.times(Fraction.reduced(Integer.from_int(1), power_of_ten(2)))
  }

  (top, some(bottom)) = text.cut('/') else return read_decimal(text)
  read_decimal(top)?.times(try (try read_decimal(bottom)).reciprocal())
}

// Returns none if the decimal would never end, as for a third.
fn Fraction.decimal(self) -> Text? {
  // If any power of ten is a multiple of the denominator, this one is.
  places = Size(@denominator.magnitude.bit_length())
  scaled = @times(Fraction { numerator: power_of_ten(places), denominator: Integer.from_int(1) })
  if scaled.denominator != Integer.from_int(1) { return none }

  digits = scaled.numerator.abs().decimal().pad_start(places + 1, '0')
  sign = if @numerator.negative { "-" } else { "" }
  var text = "{sign}{digits[..digits.size - places]}.{digits[digits.size - places..]}"
  while text.ends_with("0") { text.truncate(text.size - 1) }
  text.trim_suffix(".")
}

// The exact number for people, as a decimal such as 1,200.50, or else as 33,333 1/3.
pub fn Fraction.for_people(self) -> Text {
  if @decimal() is some(decimal) {
    has_one_place = decimal.cut('.').1?.size == some(1)
    return decimal.with_commas() + if has_one_place { "0" } else { "" }
  }

  parts = @numerator.div_rem_truncated(@denominator) else panic("a denominator isn't zero")
  if parts.quotient.is_zero() { return @text() }
  "{parts.quotient.decimal().with_commas()} {parts.remainder.abs()}/{@denominator}"
}

pub Fraction is Shown {
  // The exact number for programs, as a decimal such as 1200.5, or else as 100000/3.
  fn text(self) -> Text { @decimal() else "{@numerator}/{@denominator}" }
}

pub Fraction is FromText {
  // Reads a number such as 1200, -0.35, 7.65% or 1/3.
  fn read(text: Str) -> Fraction? {
    unsigned = text.strip_prefix("-") else return read_unsigned(text)
    read_unsigned(unsigned)?.negated()
  }
}
