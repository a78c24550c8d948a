part of drops

// Whether x is in the segment, or at one of its ends.
pub spec fn touches(segment: Segment, x: Ratio) -> Bool {
  not x.is_below(segment.span.start.at.value()) and not segment.span.end.at.value().is_below(x)
}

proof fn never_falls_within(curve: Curve, at: Size, low: Ratio, high: Ratio) {
  require at < curve.segments.size, not Drop { shape: :slope, segment: at }.is_in(curve)
  require touches(curve.segments[at], low),
    touches(curve.segments[at], high),
    not high.is_below(low)
  claim not curve.segments[at].income.value(high).is_below(curve.segments[at].income.value(low))

  curve.segments[at].income.falls_everywhere_or_nowhere(low, high)
}

proof fn never_falls(curve: Curve, first: Size, low: Ratio, last: Size, high: Ratio) {
  require first <= last < curve.segments.size, first < last or not high.is_below(low)
  require touches(curve.segments[first], low), touches(curve.segments[last], high)
  require has_no_drop(curve, first, last)
  claim not curve.segments[last].income.value(high)
    .is_below(curve.segments[first].income.value(low))
  decreases last

  if first == last {
    never_falls_within(curve, last, low, high)
  } else {
    (previous, segment) = (curve.segments[last - 1], curve.segments[last])
    edge = segment.span.start.at.value()
    income = curve.segments[first].income.value(low)
    prove previous.span.end == segment.span.start
    prove touches(previous, edge) and touches(segment, edge)
    never_falls(curve, first, low, last - 1, edge)
    never_falls_within(curve, last, edge, high)
    order_chains(income, previous.income.value(edge), segment.income.value(edge))
  }
}

// The income before a drop may only be a limit, but real earnings come as close to it as we like.
pub proof fn Drop.had_more(self, curve: Curve, x: Ratio, income: Ratio) {
  require @is_in(curve), @edge(curve).is_passed_by(x), income.is_below(@income_before(curve))
  claim curve.gives_more_below(x, income)

  own = curve.segments[@segment]
  start = own.span.start.at.value()
  if @shape == :slope {
    end = own.span.end.at.value()
    lower = own.income.still_above(income, start, if x.is_below(end) { x } else { end })
    prove own.span.has(lower) and lower.is_below(x)
  } else {
    previous = curve.segments[@segment - 1]
    prove previous.span.end == own.span.start and previous.span.start.precedes(previous.span.end)
    first = previous.span.start.at.value()
    lower = if first.is_below(start) {
      previous.income.still_above(income, start, first)
    } else {
      start
    }

    prove previous.span.has(lower)
  }
}
