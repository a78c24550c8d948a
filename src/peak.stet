// The highest income that a household can have between two amounts of earnings.
import ./curve { Curve, Point, Segment }
import ./fraction { Fraction }
import ./line { Line }
import ./ratio { Ratio, equals_are_interchangeable, order_chains }
import ./span { Span, edges_are_passed_in_order }

part lemmas/peak

// Where a peak is, next to its amount of earnings. In a tie, the first of these is preferred.
pub type Approach = at | below | above

// Just below or just above its earnings, `income` is the amount that it comes ever closer to.
pub data Peak { earnings: Fraction, side: Approach, income: Fraction }

// Whether the span has the peak's earnings, or else all those close enough on the peak's side.
spec fn Peak.is_in(self, span: Span) -> Bool {
  (start, earnings, end) = (span.start.at.value(), @earnings.value(), span.end.at.value())
  match @side {
    :at => span.has(earnings)
    :below => start.is_below(earnings) and not end.is_below(earnings)
    :above => not earnings.is_below(start) and earnings.is_below(end)
  }
}

// Whether the peak is in the stretch, and its income is really reached or approached there.
pub spec fn Peak.is_real(self, curve: Curve, stretch: Span) -> Bool {
  opaque
  @is_in(stretch) and any segment in curve.segments {
    @is_in(segment.span) and @income.value().equals(segment.income.value(@earnings.value()))
  }
}

// Whether no earnings in the stretch give more than `limit`.
pub spec fn gives_at_most(segments: [Segment], stretch: Span, limit: Ratio) -> Bool {
  every segment in segments { stays_under(segment, stretch, limit) }
}

spec fn stays_under(segment: Segment, stretch: Span, limit: Ratio) -> Bool {
  opaque
  every x: Ratio {
    if segment.span.has(x) and stretch.has(x) { not limit.is_below(segment.income.value(x)) }
  }
}

// Looks from `first` to `last`, including both.
pub fn find_peak(curve: Curve, first: Point, last: Fraction) -> Peak {
  proved require first.is_on(curve) and not last.value().is_below(first.earnings.value())
  claim result.is_real(curve, Span.through(first.earnings, last))
  claim gives_at_most(curve.segments, Span.through(first.earnings, last), result.income.value())

  stretch = Span.through(first.earnings, last)
  var best = Peak { earnings: first.earnings, side: :at, income: first.income(curve) }
  for done, segment in curve.segments {
    // The best so far is a real one, and nothing so far beats it.
    invariant best.is_real(curve, stretch)
    invariant gives_at_most(curve.segments[..done], stretch, best.income.value())

    span = segment.span.overlap(stretch) else continue
    peak = peak_of(segment.income, span)
    proof peak.is_in_whole(span, segment.span)
    prove peak.is_real(curve, stretch) and stays_under(segment, stretch, peak.income.value())
    if peak.beats(best) {
      proof higher_limit_holds(
        curve.segments[..done],
        stretch,
        best.income.value(),
        peak.income.value(),
      )
      best = peak
    } else {
      proof limit_rises(segment, stretch, peak.income.value(), best.income.value())
    }
  }

  best
}

// A line is highest at one end of the span. If it's level, the start has the lower earnings.
fn peak_of(income: Line, span: Span) -> Peak {
  proved require span.start.precedes(span.end)
  claim result.is_in(span) and result.income.value().equals(income.value(result.earnings.value()))
  claim every x: Ratio {
    if span.has(x) { not result.income.value().is_below(income.value(x)) }
  } by {
    top = result.earnings.value()
    equals_are_interchangeable(
      result.income.value(),
      income.value(top),
      income.value(x),
      income.value(x),
    )
    if not top.is_below(x) { income.falls_everywhere_or_nowhere(x, top) }
    if not x.is_below(top) { income.falls_everywhere_or_nowhere(top, x) }
  }

  if income.is_falling() or income.is_level() {
    side: Approach = if span.includes_start() { :at } else { :above }
    Peak { earnings: span.start.at, side, income: income.at(span.start.at) }
  } else {
    side: Approach = if span.includes_end() { :at } else { :below }
    Peak { earnings: span.end.at, side, income: income.at(span.end.at) }
  }
}

fn Peak.beats(self, other: Peak) -> Bool {
  claim if result {
    not @income.value().is_below(other.income.value())
  } else {
    not other.income.value().is_below(@income.value())
  }

  by_income = @income.compare(other.income)
  if by_income != 0 { return by_income > 0 }
  by_earnings = @earnings.compare(other.earnings)
  if by_earnings != 0 { return by_earnings < 0 }
  Int(@side) < Int(other.side)
}
