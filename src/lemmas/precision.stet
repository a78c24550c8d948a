// Why rounding to whole cents keeps figures close, and ranges the same.
part of precision

// Putting a number of cents in lowest terms doesn't change how far it is from the exact figure.
proof fn error_is_kept(figure: Fraction, count: Int, exact: Fraction) {
  require figure.value().equals(cents(count))
  claim if cents(count - 1).is_below(exact.value()) and exact.value().is_below(cents(count + 1)) {
    is_close(figure, exact)
  }

  claim if is_within_half(cents(count).minus(exact.value()), exact.value().top < 0) {
    is_nearest(figure, exact)
  }

  equals_are_interchangeable(figure.value(), cents(count), exact.value(), exact.value())
  equals_are_interchangeable(figure.value(), cents(count), cents(1), cents(1))
  equals_are_interchangeable(
    figure.value(),
    cents(count),
    exact.value().plus(cents(1)),
    exact.value().plus(cents(1)),
  )
  equals_are_interchangeable(
    exact.value(),
    exact.value(),
    figure.value().plus(cents(1)),
    cents(count).plus(cents(1)),
  )
}

proof fn edge_is_passed_by_equals(edge: Edge, a: Ratio, b: Ratio) {
  require a.equals(b)
  claim edge.is_passed_by(a) == edge.is_passed_by(b)
}

// A span that ends before its first whole cent has none, and is within the cent before that.
proof fn lies_between_cents(span: Span, first: Cents, low: Fraction, high: Fraction) {
  require low.value().equals(cents(first.count - 1)), high.value().equals(first.value())
  require every whole: Cents {
    span.start.is_passed_by(whole.value()) == (whole.count >= first.count)
  }

  require not span.has(high.value())
  claim every whole: Cents { not span.has(whole.value()) }
  claim if span.start.precedes(span.end) {
    is_close(low, span.start.at) and is_close(high, span.end.at)
  }

  edge_is_passed_by_equals(span.end, high.value(), first.value())
  prove not span.start.is_passed_by(cents(first.count - 1))
  error_is_kept(low, first.count - 1, span.start.at)
  error_is_kept(high, first.count, span.end.at)
}

proof fn span_has_equals(span: Span, a: Ratio, b: Ratio) {
  require a.equals(b)
  claim span.has(a) == span.has(b)
}

proof fn equal_earnings_give(segment: Segment, a: Ratio, b: Ratio, income: Ratio, level: Ratio) {
  require a.equals(b), segment.span.has(a)
  require income.equals(segment.income.value(a))
  claim segment.span.has(b) and segment.income.value(b).is_below(level) == income.is_below(level)

  prove segment.income.value(a).equals(segment.income.value(b))
}

proof fn unbroken_span_holds_together(curve: Curve, span: Span, a: Ratio, b: Ratio) {
  require curve.is_unbroken(span), span.has(a), span.has(b)
  claim are_together(a, b, curve)

  unbroken_span_has(curve, span, a)
  unbroken_span_has(curve, span, b)
}

// Earnings in an unbroken span are past just the jumps that don't come after its start.
proof fn unbroken_span_has(curve: Curve, span: Span, x: Ratio) {
  require curve.is_unbroken(span), span.has(x)
  claim curve.span.has(x)
  claim every at, segment in curve.segments {
    if curve.jump(at) != 0 {
      segment.span.start.is_passed_by(x) == not span.start.precedes(segment.span.start)
    }
  } by {
    edges_are_passed_in_order(span.start, segment.span.start, x)
    edges_are_passed_in_order(segment.span.start, span.end, x)
  }
}

proof fn unbroken_way_leads_to(peak: Peak, curve: Curve, figure: Fraction, way: Span) {
  require curve.is_unbroken(way), is_close(figure, peak.earnings)
  require match peak.side {
    :at => false
    :below => way.start.side == :below
      and way.start.at.value().equals(figure.value().minus(cents(1)))
      and way.end == Edge { side: :below, at: peak.earnings }
    :above => way.end.side == :above
      and way.end.at.value().equals(figure.value().plus(cents(1)))
      and way.start == Edge { side: :above, at: peak.earnings }
  }

  claim leads_to(figure, peak, curve)

  cent = if peak.side == :below {
    figure.value().minus(cents(1))
  } else {
    figure.value().plus(cents(1))
  }

  unbroken_span_has(curve, way, cent)
}
