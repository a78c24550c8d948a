part of drops

// Whether x is in the segment, or at one of its ends.
spec fn touches(segment: Segment, x: Ratio) -> Bool {
  not x.is_below(segment.span.start.at.value()) and not segment.span.end.at.value().is_below(x)
}

proof fn never_falls_within(curve: Curve, at: Size, low: Ratio, high: Ratio) {
  require at < curve.segments.size, not Drop { shape: :slope, segment: at }.is_in(curve)
  require touches(curve.segments[at], low),
    touches(curve.segments[at], high),
    not high.is_below(low)
  claim not curve.segments[at].income.value(high).is_below(curve.segments[at].income.value(low))

  curve.segments[at].income.falls_everywhere_or_nowhere(low, high)
}

proof fn never_falls(curve: Curve, first: Size, low: Ratio, last: Size, high: Ratio) {
  require first <= last < curve.segments.size, first < last or not high.is_below(low)
  require touches(curve.segments[first], low), touches(curve.segments[last], high)
  require has_no_drop(curve, first, last)
  claim not curve.segments[last].income.value(high)
    .is_below(curve.segments[first].income.value(low))
  decreases last

  if first == last {
    never_falls_within(curve, last, low, high)
  } else {
    (previous, segment) = (curve.segments[last - 1], curve.segments[last])
    edge = segment.span.start.at.value()
    income = curve.segments[first].income.value(low)
    prove previous.span.end == segment.span.start
    prove touches(previous, edge) and touches(segment, edge)
    never_falls(curve, first, low, last - 1, edge)
    never_falls_within(curve, last, edge, high)
    order_chains(income, previous.income.value(edge), segment.income.value(edge))
  }
}
