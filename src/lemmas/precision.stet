// Why a figure in cents gives the same income, and is on the same side of every jump.
part of precision

proof fn equal_earnings_give(segment: Segment, a: Ratio, b: Ratio, income: Ratio, level: Ratio) {
  require a.equals(b), segment.span.has(a)
  require income.equals(segment.income.value(a))
  claim segment.span.has(b) and segment.income.value(b).is_below(level) == income.is_below(level)

  prove segment.income.value(a).equals(segment.income.value(b))
}

proof fn unbroken_span_holds_together(curve: Curve, span: Span, a: Ratio, b: Ratio) {
  require curve.is_unbroken(span), span.has(a), span.has(b)
  claim are_together(a, b, curve)

  unbroken_span_has(curve, span, a)
  unbroken_span_has(curve, span, b)
}

// Earnings in an unbroken span are past just the jumps that don't come after its start.
proof fn unbroken_span_has(curve: Curve, span: Span, x: Ratio) {
  require curve.is_unbroken(span), span.has(x)
  claim curve.span.has(x)
  claim every at, segment in curve.segments {
    if curve.jump(at) != 0 {
      segment.span.start.is_passed_by(x) == not span.start.precedes(segment.span.start)
    }
  } by {
    edges_are_passed_in_order(span.start, segment.span.start, x)
    edges_are_passed_in_order(segment.span.start, span.end, x)
  }
}

proof fn unbroken_way_leads_to(peak: Peak, curve: Curve, figure: Fraction, way: Span) {
  require curve.is_unbroken(way), is_close(figure, peak.earnings)
  require match peak.side {
    :at => false
    :below => way.start.side == :below
      and way.start.at.value().equals(figure.value().minus(cents(1)))
      and way.end == Edge { side: :below, at: peak.earnings }
    :above => way.end.side == :above
      and way.end.at.value().equals(figure.value().plus(cents(1)))
      and way.start == Edge { side: :above, at: peak.earnings }
  }

  claim leads_to(figure, peak, curve)

  cent = if peak.side == :below {
    figure.value().minus(cents(1))
  } else {
    figure.value().plus(cents(1))
  }

  unbroken_span_has(curve, way, cent)
}
