// An amount that's a straight-line function of earnings.
import big { Integer }
import ./fraction { Fraction, without_factor }
import ./ratio { Ratio, equals_are_interchangeable }
import ./span { Span }

part lemmas/line

// The amount is (rise * earnings + base) / scale. The three are kept in lowest terms.
pub type Line { rise: Integer, base: Integer, scale: Integer }
  where not scale.negative and not scale.is_zero()

pub spec fn Line.value(self, earnings: Ratio) -> Ratio {
  Ratio {
    top: @rise.value() * earnings.top + @base.value() * earnings.bottom,
    bottom: @scale.value() * earnings.bottom,
  }
}

pub fn Line.level(amount: Fraction) -> Line {
  claim every earnings: Ratio { result.value(earnings).equals(amount.value()) }

  Line { rise: Integer.from_int(0), base: amount.numerator, scale: amount.denominator }
}

pub fn Line.earnings() -> Line {
  claim every earnings: Ratio { result.value(earnings).equals(earnings) }

  Line { rise: Integer.from_int(1), base: Integer.from_int(0), scale: Integer.from_int(1) }
}

fn Line.reduced(take self) -> Line {
  claim every earnings: Ratio { result.value(earnings).equals((old self).value(earnings)) }

  factor = @scale.magnitude.gcd(@rise.magnitude).gcd(@base.magnitude).to_integer()
  Line {
    rise: without_factor(@rise, factor),
    base: without_factor(@base, factor),
    scale: without_factor(@scale, factor),
  }
}

pub fn Line.plus(self, other: Line) -> Line {
  claim every earnings: Ratio {
    result.value(earnings).equals(@value(earnings).plus(other.value(earnings)))
  }

  Line {
    rise: @rise.mul(other.scale).add(other.rise.mul(@scale)),
    base: @base.mul(other.scale).add(other.base.mul(@scale)),
    scale: @scale.mul(other.scale),
  }.reduced()
}

pub fn Line.times(self, rate: Fraction) -> Line {
  claim every earnings: Ratio {
    result.value(earnings).equals(@value(earnings).times(rate.value()))
  }

  Line {
    rise: @rise.mul(rate.numerator),
    base: @base.mul(rate.numerator),
    scale: @scale.mul(rate.denominator),
  }.reduced()
}

// How much the amount changes for each extra 1 that's earned.
pub fn Line.slope(self) -> Fraction {
  claim result.value().equals(@value(Ratio.whole(1)).minus(@value(Ratio.whole(0))))

  Fraction.reduced(@rise, @scale)
}

pub fn Line.is_level(self) -> Bool {
  claim if result {
    every a: Ratio, b: Ratio { @value(a).equals(@value(b)) }
  }

  @rise.is_zero()
}

pub spec fn Line.falls(self) -> Bool { @rise.value() < 0 }

pub fn Line.is_falling(self) -> Bool {
  claim result == @falls()

  @rise.compare(Integer.from_int(0)) < 0
}

pub proof fn Line.falls_everywhere_or_nowhere(self, low: Ratio, high: Ratio) {
  require not high.is_below(low)
  claim @value(high).is_below(@value(low)) == (@falls() and low.is_below(high))

  distance = high.top * low.bottom - low.top * high.bottom
  prove @value(high).top * @value(low).bottom - @value(low).top * @value(high).bottom
    == @rise.value() * distance * @scale.value()
}

// A sloping line that meets a level is below it on just one side of that point.
pub proof fn Line.crosses_once(self, level: Ratio, point: Ratio) {
  require @value(point).equals(level), not @is_level()
  claim every x: Ratio {
    @value(x).is_below(level) == if @falls() { point.is_below(x) } else { x.is_below(point) }
  } by {
    order_follows_rise(self, x, point)
  }
}

// Some earnings between `from` and `toward`, so close to `from` that the line is still above the
// level there.
pub spec fn Line.still_above(self, level: Ratio, from: Ratio, toward: Ratio) -> Ratio {
  opaque

  claim if level.is_below(@value(from)) { level.is_below(@value(result)) }
  claim if from.is_below(toward) { from.is_below(result) and result.is_below(toward) }
  claim if toward.is_below(from) { toward.is_below(result) and result.is_below(from) }

  weight = 1 + max(0, level.minus(@value(toward)).top)
  close = Ratio {
    top: weight * from.top + toward.top,
    bottom: weight * from.bottom + toward.bottom,
  }

  prove @value(close).minus(level).top
    == weight * @value(from).minus(level).top + @value(toward).minus(level).top
  close
}

// The amount at no earnings.
pub fn Line.intercept(self) -> Fraction {
  claim result.value().equals(@value(Ratio.whole(0)))

  Fraction.reduced(@base, @scale)
}

pub proof fn Line.has_equation(self, slope: Ratio, intercept: Ratio, earnings: Ratio) {
  require slope.equals(@value(Ratio.whole(1)).minus(@value(Ratio.whole(0))))
  require intercept.equals(@value(Ratio.whole(0)))
  claim intercept.plus(slope.times(earnings)).equals(@value(earnings))

  rise = Ratio { top: @rise.value(), bottom: @scale.value() }
  base = Ratio { top: @base.value(), bottom: @scale.value() }
  equals_are_interchangeable(intercept, base, slope.times(earnings), rise.times(earnings))
}

pub fn Line.at(self, earnings: Fraction) -> Fraction {
  claim result.value().equals(@value(earnings.value()))

  Fraction.reduced(@top_at(earnings), @scale.mul(earnings.denominator))
}

fn Line.top_at(self, earnings: Fraction) -> Integer {
  @rise.mul(earnings.numerator).add(@base.mul(earnings.denominator))
}

// Returns -1, 0 or 1, as this line is below, on or above `other` at those earnings.
pub fn Line.order_at(self, other: Line, earnings: Fraction) -> Int {
  claim result == @value(earnings.value()).order(other.value(earnings.value()))

  proof order_is_sign_of_difference(self, other, earnings.value())
  @top_at(earnings).mul(other.scale).compare(other.top_at(earnings).mul(@scale))
}

// Returns -1, 0 or 1 if this line is below, on or above `other` all through the span, and none if
// that changes. The two may meet at an end that the span leaves out.
pub fn Line.order_over(self, other: Line, span: Span) -> Int? {
  claim if result is some(order) {
    every earnings: Ratio {
      if span.has(earnings) { @value(earnings).order(other.value(earnings)) == order }
    }
  }

  // It's the order at an end, if the other end has the same, or is a meeting that's left out.
  claim {
    (start, end) = (span.start.at.value(), span.end.at.value())
    (first, last) = (@value(start).order(other.value(start)), @value(end).order(other.value(end)))
    (if first == last or (last == 0 and span.end.side == :below) { result == first })
      and if first == 0 and last != 0 and span.start.side == :above { result == last }
  }

  at_start = @order_at(other, span.start.at)
  at_end = @order_at(other, span.end.at)
  prove every x: Ratio {
    if span.has(x) {
      is_settled(at_start, @value(x).order(other.value(x)), at_end, span)
    }
  } by {
    ends_settle_order(self, other, span, x)
  }

  if at_start == at_end { return at_start }
  if at_start == 0 and not span.includes_start() { return at_end }
  if at_end == 0 and not span.includes_end() { return at_start }
  none
}
