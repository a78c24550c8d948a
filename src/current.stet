// Which raises would leave a household with less than it has now.
import ./crossings { meeting_point }
import ./curve { Curve }
import ./fraction { Fraction }
import ./line { Line }
import ./ratio { Ratio, equals_are_interchangeable }
import ./span {
  Edge, Span, are_in_start_order, are_merged, edge_order_chains, edges_are_passed_in_order, merged,
  starts_first,
}

part lemmas/current

pub data Current {
  earnings: Fraction,
  income: Fraction,
  worse_off: List<Span>,  // The higher earnings that give less income.
  safe_from: Edge?,       // No raise past this loses. It's none if the range ends in a loss.
}

// Whether a raise to those earnings is in the range, and leaves less than now.
pub spec fn Current.loses_at(self, earnings: Ratio, curve: Curve) -> Bool {
  @earnings.value().is_below(earnings) and curve.gives_less(earnings, @income.value())
}

pub spec fn Current.is_right_on(self, curve: Curve) -> Bool {
  opaque
  curve.gives(@earnings.value(), @income.value())
    and @lists_losses(curve)
    and @knows_safe_raises(curve)
}

// Whether the ranges have just the raises that lose, and are joined where they touch.
spec fn Current.lists_losses(self, curve: Curve) -> Bool {
  opaque
  are_merged(@worse_off, :joined)
    and (every span in @worse_off { not curve.span.end.precedes(span.end) })
    and every x: Ratio { @worse_off.any(span => span.has(x)) == @loses_at(x, curve) }
}

spec fn Current.knows_safe_raises(self, curve: Curve) -> Bool {
  edge = @safe_from else return @loses_at(curve.span.end.at.value(), curve)
  edge == (@worse_off.last()?.end else Edge { side: :below, at: @earnings })
    and edge.precedes(curve.span.end)
    and every x: Ratio {
      if edge.is_passed_by(x) { not @loses_at(x, curve) }
    }
}

// Whether a raise to those earnings loses all the way to the recovery, and no longer just past it.
pub spec fn Current.recovers_at(self, recovery: Edge?, earnings: Fraction, curve: Curve) -> Bool {
  opaque
  if not @loses_at(earnings.value(), curve) { return recovery is none }
  short = Span { start: Edge { side: :below, at: earnings }, end: recovery else curve.span.end }
  short.has(earnings.value())
    and (every x: Ratio {
      if short.has(x) { @loses_at(x, curve) }
    })
    and if recovery is some(edge) {
      any until: Edge { @is_safe_in(Span { start: edge, end: until }, curve) }
    }
}

// Whether the span has earnings, and ends within the range, and none of them lose.
spec fn Current.is_safe_in(self, span: Span, curve: Curve) -> Bool {
  opaque
  span.start.precedes(span.end) and not curve.span.end.precedes(span.end) and every x: Ratio {
    if span.has(x) { not @loses_at(x, curve) }
  }
}

pub fn judge_current(curve: Curve, earnings: Fraction) -> Current {
  proved require curve.span.has(earnings.value()) and curve.span.end.side == :above
  claim if succeeds { result.earnings == earnings and result.is_right_on(curve) }

  income = curve.point_at(earnings).income(curve)
  higher = Span { start: Edge.above(earnings), end: curve.span.end }
  worse_off = ranges_below(curve, higher, income)
  safe_from = match worse_off.last() {
    some(last) => curve.way_out(last)
    none => Edge.below(earnings)
  }

  current = Current { earnings, income, worse_off, safe_from }
  prove every x: Ratio {
    current.loses_at(x, curve) == (higher.has(x) and curve.gives_less(x, current.income.value()))
  } by {
    curve.covers_once(x)
  }

  prove current.lists_losses(curve)
  proof last_range_ends_losses(current, curve)
  current
}

// The edge past which income is first back to the present one, after a raise to those earnings.
// It's none if that raise doesn't lose, or if income isn't back by the end of the range.
pub fn Current.recovery_from(self, earnings: Fraction, curve: Curve) -> Edge? {
  proved require @is_right_on(curve)
  claim @recovers_at(result, earnings, curve)

  prove @lists_losses(curve)
  prove every at, span in @worse_off {
    if span.has(earnings.value()) {
      @recovers_at(if span.end.precedes(curve.span.end) { span.end } else { none }, earnings, curve)
    }
  } by {
    range_ends_in_recovery(self, curve, at, earnings)
  }

  curve.way_out(try @worse_off.first_where(span => span.includes(earnings)))
}

// The earnings in `stretch` at which income is below `level`.
fn ranges_below(curve: Curve, stretch: Span, level: Fraction) -> List<Span> {
  claim if succeeds {
    are_merged(result, :joined) and every span in result { not curve.span.end.precedes(span.end) }
  }

  claim if succeeds {
    every x: Ratio {
      result.any(span => span.has(x)) == (stretch.has(x) and curve.gives_less(x, level.value()))
    }
  }

  var parts = List<Span>()
  for at, segment in curve.segments {
    // Each part so far is within one of the earlier segments, so the next one starts after it.
    invariant are_in_start_order(parts) and every it in parts {
      any done in 0..at { it.is_part_of(curve.segments[done].span) }
    }

    // They have just the earnings so far that fall short.
    invariant every x: Ratio {
      parts.any(it => it.has(x))
        == (stretch.has(x) and any done in 0..at {
          curve.segments[done].span.has(x)
            and curve.segments[done].income.value(x).is_below(level.value())
        })
    }

    span = segment.span.overlap(stretch) else continue
    short = part_below(segment.income, span, level) else continue
    proof part_comes_next(curve, at, parts, span, short)
    parts.push(short)
  }

  proof parts_end_in_range(curve, parts)
  merged(parts, :joined)
}

fn part_below(income: Line, span: Span, level: Fraction) -> Span? {
  proved require span.start.precedes(span.end)
  claim if succeeds and result is some(part) { part.is_part_of(span) }
  claim if succeeds {
    every x: Ratio {
      (result is some(part) and part.has(x))
        == (span.has(x) and income.value(x).is_below(level.value()))
    }
  }

  target = Line.level(level)
  prove every x: Ratio {
    income.value(x).order(target.value(x)) == income.value(x).order(level.value())
  }

  if income.order_over(target, span) is some(order) {
    return if order < 0 { span } else { none }
  }

  point = meeting_point(income, level)
  if income.is_falling() {
    span.overlap(Span { start: Edge.above(point), end: span.end })
  } else {
    span.overlap(Span { start: span.start, end: Edge.below(point) })
  }
}
