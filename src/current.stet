// Which raises would leave a household with less than it has now.
import ./crossings { Crossings, WrongCrossing }
import ./curve { Curve }
import ./fraction { Fraction }
import ./line { Line }
import ./span { Edge, Span, add_joined }

pub data Current {
  earnings: Fraction,
  income: Fraction,
  worse_off: List<Span>,  // The higher earnings that give less income.
  safe_from: Edge?,       // No raise past this loses. It's none if the range ends in a loss.
}

pub fn judge_current(curve: Curve, earnings: Fraction) -> Current {
  income = curve.point_at(earnings).income(curve)
  higher = Span { start: Edge.above(earnings), end: curve.span.end }
  worse_off = ranges_below(curve, higher, income)
  safe_from = match worse_off.last() {
    some(last) => curve.way_out(last)
    none => Edge.below(earnings)
  }

  Current { earnings, income, worse_off, safe_from }
}

// The edge past which income is first back to the present one, after a raise to those earnings.
// It's none if that raise doesn't lose, or if income isn't back by the end of the range.
pub fn Current.recovery_from(self, earnings: Fraction, curve: Curve) -> Edge? {
  curve.way_out(try @worse_off.first_where(span => span.includes(earnings)))
}

// The earnings in `stretch` at which income is below `level`.
fn ranges_below(curve: Curve, stretch: Span, level: Fraction) -> List<Span> {
  var ranges = List<Span>()
  for segment in curve.segments {
    span = segment.span.overlap(stretch) else continue
    add_joined(edit ranges, part_below(segment.income, span, level) else continue)
  }

  ranges
}

fn part_below(income: Line, span: Span, level: Fraction) -> Span? {
  target = Line.level(level)
  if income.order_over(target, span) is some(order) {
    return if order < 0 { span } else { none }
  }

  point = Crossings.of_level(income.slope(), income.intercept(), level)
  if income.order_at(target, point) != 0 { fail WrongCrossing {} }
  if income.is_falling() {
    span.overlap(Span { start: Edge.above(point), end: span.end })
  } else {
    span.overlap(Span { start: span.start, end: Edge.below(point) })
  }
}
