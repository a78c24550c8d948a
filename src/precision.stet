// Which figure the text report shows for an exact one.
import big { Integer }
import ./curve { Curve }
import ./fraction { Fraction }
import ./peak { Peak }
import ./span { Edge, Span }

pub type Precision = exact | cents

// In cents it's the nearest, and half a cent goes away from zero.
pub fn Precision.amount(self, amount: Fraction) -> Fraction {
  if self == :exact { amount } else { from_cents(in_cents(amount, :half_up)) }
}

// In cents, it leaves every whole cent on the side where it was. The nearest cent might not, and
// would tell someone that they keep a benefit at earnings where they've lost it.
pub fn Precision.edge(self, edge: Edge) -> Edge {
  if self == :exact { return edge }
  rounding: Round = if edge.side == :below { :ceiling } else { :floor }
  Edge { side: edge.side, at: from_cents(in_cents(edge.at, rounding)) }
}

// In cents, it has just the same whole cents. If that's none, it lies between the two around it.
pub fn Precision.span(self, span: Span) -> Span {
  if self == :exact { return span }
  first = first_cent_past(span.start)
  if span.includes(from_cents(first)) {
    Span { start: @edge(span.start), end: @edge(span.end) }
  } else {
    Span.between(from_cents(first.sub_int(1)), from_cents(first))
  }
}

// The edge past which income is back to `level`. It stays exact if income is short again by the
// next whole cent, or the range has ended, since no cent nearby is then known to be enough.
pub fn Precision.recovery(self, edge: Edge, level: Fraction, curve: Curve) -> Edge {
  if self == :exact { return edge }
  first = from_cents(first_cent_past(edge))
  if not curve.span.includes(first) { return edge }
  if curve.point_at(first).income(curve).compare(level) < 0 { edge } else { @edge(edge) }
}

// Someone may aim for just these earnings, so they're never moved across a jump in income.
pub fn Precision.peak_earnings(self, peak: Peak, curve: Curve) -> Fraction {
  if self == :exact or peak.side != :at { return @amount(peak.earnings) }
  for rounding in [Round.half_up, Round.floor, Round.ceiling] {
    cent = from_cents(in_cents(peak.earnings, rounding))
    if not curve.jumps_between(cent, peak.earnings) { return cent }
  }

  peak.earnings
}

fn first_cent_past(edge: Edge) -> Integer {
  match edge.side {
    :below => in_cents(edge.at, :ceiling)
    :above => in_cents(edge.at, :floor).add_int(1)
  }
}

fn in_cents(amount: Fraction, rounding: Round) -> Integer {
  amount.numerator.mul_int(100).div_rounded(amount.denominator, rounding)
    else panic("a denominator isn't zero")
}

fn from_cents(count: Integer) -> Fraction { Fraction.reduced(count, Integer.from_int(100)) }
