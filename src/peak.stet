// The highest income that a household can have between two amounts of earnings.
import ./curve { Curve, Point }
import ./fraction { Fraction }
import ./line { Line }
import ./span { Span }

// Where a peak is, next to its amount of earnings. In a tie, the first of these is preferred.
pub type Approach = at | below | above

// Just below or just above its earnings, `income` is the amount that it comes ever closer to.
pub data Peak { earnings: Fraction, side: Approach, income: Fraction }

// Looks from `first` to `last`, including both.
pub fn find_peak(curve: Curve, first: Point, last: Fraction) -> Peak {
  stretch = Span.through(first.earnings, last)
  var best = Peak { earnings: first.earnings, side: :at, income: first.income(curve) }
  for segment in curve.segments {
    span = segment.span.overlap(stretch) else continue
    peak = peak_of(segment.income, span)
    if peak.beats(best) { best = peak }
  }

  best
}

// A line is highest at one end of the span. If it's level, the start has the lower earnings.
fn peak_of(income: Line, span: Span) -> Peak {
  if income.is_falling() or income.is_level() {
    side: Approach = if span.includes_start() { :at } else { :above }
    Peak { earnings: span.start.at, side, income: income.at(span.start.at) }
  } else {
    side: Approach = if span.includes_end() { :at } else { :below }
    Peak { earnings: span.end.at, side, income: income.at(span.end.at) }
  }
}

fn Peak.beats(self, other: Peak) -> Bool {
  by_income = @income.compare(other.income)
  if by_income != 0 { return by_income > 0 }
  by_earnings = @earnings.compare(other.earnings)
  if by_earnings != 0 { return by_earnings < 0 }
  Int(@side) < Int(other.side)
}
