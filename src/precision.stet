// Which figure the text report shows for an exact one.
import ./cents {
  Cents, between_cents, cents, edge_in_cents, first_cent_past, from_cents, has_whole_ends, is_close,
  is_first_past, is_nearest, is_whole_cents, one_cent, rounded, span_has_equals, span_in_cents,
  stands_for,
}
import ./curve { Curve, Segment }
import ./fraction { Fraction }
import ./peak { Peak }
import ./ratio { Ratio }
import ./span { Edge, Span, edges_are_passed_in_order }

part lemmas/precision

// `overhang` is one household's income around its pay, if that reaches outside the range, as
// overhang.stet explains. Any curve that a method takes is the one from that household's analysis.
pub type Precision = exact | cents(overhang: Curve?)

// The curve that has every jump between the pay and the whole cents around it.
fn Precision.around_pay(self, curve: Curve) -> read Curve {
  if self is :cents(some(overhang)) { overhang } else { curve }
}

// Earnings that someone may aim for. If the next whole cent wouldn't give what they promise,
// they're missed. They're then shown exactly, and their line says so.
pub data Aim<T> { shown: T, is_missed: Bool = false }

// Whether no jump in income parts the two amounts of earnings, and the curve would show one.
spec fn are_together(a: Ratio, b: Ratio, curve: Curve) -> Bool {
  curve.span.has(a) and curve.span.has(b) and every at, segment in curve.segments {
    edge = segment.span.start
    if curve.jump(at) != 0 { edge.is_passed_by(a) == edge.is_passed_by(b) }
  }
}

// The same, of the peak and the whole cent that's at, just below or just above `figure`.
spec fn leads_to(figure: Fraction, peak: Peak, curve: Curve) -> Bool {
  place = peak.earnings.value()
  cent = match peak.side {
    :at => return are_together(figure.value(), place, curve)
    :below => figure.value().minus(cents(1))
    :above => figure.value().plus(cents(1))
  }

  curve.span.has(cent) and every at, segment in curve.segments {
    edge = segment.span.start
    is_peak_past =
      edge.at.value().is_below(place) or (edge.at.value().equals(place) and peak.side == :above)
    if curve.jump(at) != 0 { edge.is_passed_by(cent) == is_peak_past }
  }
}

// In cents it's the nearest, and half a cent goes away from zero.
pub fn Precision.amount(self, amount: Fraction) -> Fraction {
  claim if self is :exact { result == amount } else { is_whole_cents(result) }
  claim is_nearest(result, amount) and is_close(result, amount)

  if self is :exact { amount } else { rounded(amount, :half_up) }
}

// In cents, it leaves every whole cent on the side where it was. The nearest cent might not, and
// would tell someone that they keep a benefit at earnings where they've lost it.
pub fn Precision.edge(self, edge: Edge) -> Edge {
  claim if self is :exact { result == edge } else { is_whole_cents(result.at) }
  claim result.side == edge.side and is_close(result.at, edge.at)
  claim every whole: Cents {
    result.is_passed_by(whole.value()) == edge.is_passed_by(whole.value())
  }

  if self is :exact { edge } else { edge_in_cents(edge) }
}

// In cents, it has just the same whole cents. If that's none, it lies between the two around it.
pub fn Precision.span(self, span: Span) -> Span {
  claim if self is :exact { result == span } else { has_whole_ends(result) }
  claim stands_for(result, span)

  if self is :exact { span } else { span_in_cents(span) else between_cents(span) }
}

// The report promises that some raise in this span is safe, so with no whole cent it stays exact.
pub fn Precision.safe_raises(self, span: Span) -> Span {
  claim if self is :exact { result == span }
  claim stands_for(result, span)
  claim result == span or any whole: Cents { result.has(whole.value()) }

  if self is :exact { span } else { span_in_cents(span) else span }
}

// The end of a range that ends in a loss. That loss may only begin after the last whole cent, and
// then the end stays exact.
pub fn Precision.losing_end(self, end: Edge, worse_off: [Span]) -> Fraction {
  claim if self is :exact { result == end.at }
  claim is_close(result, end.at)
  claim result == end.at or any span in worse_off { span.has(result.value()) }

  last = @edge(end).at
  if worse_off.any(span => span.includes(last)) { last } else { end.at }
}

// The edge past which income is back to `level`. It stays exact if income is short again by the
// next whole cent, or the range has ended, since no cent nearby is then known to be enough.
pub fn Precision.recovery(self, edge: Edge, level: Fraction, curve: Curve) -> Aim<Edge> {
  claim if self is :exact { not result.is_missed and result.shown == edge }
  claim result.shown.side == edge.side and is_close(result.shown.at, edge.at)
  claim every whole: Cents {
    result.shown.is_passed_by(whole.value()) == edge.is_passed_by(whole.value())
  }

  // The first whole cent that meets it, if that's in the range, is short just when it's missed.
  claim every whole: Cents {
    if self is :cents(_) and is_first_past(whole, edge) and curve.span.has(whole.value()) {
      any segment in curve.segments {
        segment.span.has(whole.value())
          and segment.income.value(whole.value()).is_below(level.value()) == result.is_missed
      }
    }
  }

  // It's only rounded if that cent is in the range, and is enough.
  claim if result.is_missed { result.shown == edge }
  claim every whole: Cents {
    if is_first_past(whole, edge) and not curve.span.has(whole.value()) {
      result.shown == edge and not result.is_missed
    }
  }

  if self is :exact { return Aim { shown: edge } }
  count = first_cent_past(edge)
  first = from_cents(count)
  proof span_has_equals(curve.span, first.value(), cents(count.value()))
  if not curve.span.includes(first) { return Aim { shown: edge } }
  point = curve.point_at(first)
  income = point.income(curve)
  proof equal_earnings_give(
    curve.segments[point.segment],
    first.value(),
    cents(count.value()),
    income.value(),
    level.value(),
  )
  if income.compare(level) < 0 { return Aim { shown: edge, is_missed: true } }
  Aim { shown: @edge(edge) }
}

// Someone may take these for their pay, so they're never moved across a jump in income.
pub fn Precision.earnings(self, earnings: Fraction, curve: Curve) -> Fraction {
  claim if self is :exact { result == earnings }
  claim is_close(result, earnings)
  claim result == earnings
    or (is_whole_cents(result)
      and are_together(result.value(), earnings.value(), @around_pay(curve)))

  if self is :exact { earnings } else { cent_beside(earnings, @around_pay(curve)) else earnings }
}

pub fn Precision.peak_earnings(self, peak: Peak, curve: Curve) -> Aim<Fraction> {
  claim if self is :exact { not result.is_missed and result.shown == peak.earnings }
  claim is_close(result.shown, peak.earnings)
  claim if result.is_missed { result.shown == peak.earnings }
  claim if self is :cents(_) and not result.is_missed {
    is_whole_cents(result.shown) and leads_to(result.shown, peak, @around_pay(curve))
  }

  if self is :exact { return Aim { shown: peak.earnings } }
  cent = cent_for_peak(peak, @around_pay(curve))
    else return Aim { shown: peak.earnings, is_missed: true }
  Aim { shown: cent }
}

// The nearer of the cents beside those earnings that income doesn't jump on the way to.
fn cent_beside(earnings: Fraction, curve: Curve) -> Fraction? {
  claim if result is some(cent) {
    is_whole_cents(cent)
      and is_close(cent, earnings)
      and are_together(cent.value(), earnings.value(), curve)
  }

  for rounding in [Round.half_up, Round.floor, Round.ceiling] {
    cent = rounded(earnings, rounding)
    way = if cent.compare(earnings) < 0 {
      Span.through(cent, earnings)
    } else {
      Span.through(earnings, cent)
    }

    if not curve.jumps_within(way) {
      proof unbroken_span_holds_together(curve, way, cent.value(), earnings.value())
      return cent
    }
  }

  none
}

// "Just below" rounds up and "just above" down, so each still points to the same whole cent. It's
// none if income jumps on the way to that one.
fn cent_for_peak(peak: Peak, curve: Curve) -> Fraction? {
  claim if result is some(cent) {
    is_whole_cents(cent) and is_close(cent, peak.earnings) and leads_to(cent, peak, curve)
  }

  (cent, way) = match peak.side {
    :at => return cent_beside(peak.earnings, curve)
    :below => {
      high = rounded(peak.earnings, :ceiling)
      (high, Span { start: Edge.below(high.minus(one_cent())), end: Edge.below(peak.earnings) })
    }
    :above => {
      low = rounded(peak.earnings, :floor)
      (low, Span { start: Edge.above(peak.earnings), end: Edge.above(low.plus(one_cent())) })
    }
  }

  if curve.jumps_within(way) { return none }
  proof unbroken_way_leads_to(peak, curve, cent, way)
  cent
}
