// Why rounding to whole cents keeps figures close, and ranges the same.
part of cents

// Putting a number of cents in lowest terms doesn't change how far it is from the exact figure.
proof fn error_is_kept(figure: Fraction, count: Int, exact: Fraction) {
  require figure.value().equals(cents(count))
  claim if cents(count - 1).is_below(exact.value()) and exact.value().is_below(cents(count + 1)) {
    is_close(figure, exact)
  }

  claim if is_within_half(cents(count).minus(exact.value()), exact.value().top < 0) {
    is_nearest(figure, exact)
  }

  equals_are_interchangeable(figure.value(), cents(count), exact.value(), exact.value())
  equals_are_interchangeable(figure.value(), cents(count), cents(1), cents(1))
  equals_are_interchangeable(
    figure.value(),
    cents(count),
    exact.value().plus(cents(1)),
    exact.value().plus(cents(1)),
  )
  equals_are_interchangeable(
    exact.value(),
    exact.value(),
    figure.value().plus(cents(1)),
    cents(count).plus(cents(1)),
  )
}

proof fn edge_is_passed_by_equals(edge: Edge, a: Ratio, b: Ratio) {
  require a.equals(b)
  claim edge.is_passed_by(a) == edge.is_passed_by(b)
}

pub proof fn span_has_equals(span: Span, a: Ratio, b: Ratio) {
  require a.equals(b)
  claim span.has(a) == span.has(b)
}

// A span that ends before its first whole cent has none, and is within the cent before that.
proof fn lies_between_cents(span: Span, first: Cents, low: Fraction, high: Fraction) {
  require low.value().equals(cents(first.count - 1)), high.value().equals(first.value())
  require every whole: Cents {
    span.start.is_passed_by(whole.value()) == (whole.count >= first.count)
  }

  require not span.has(high.value())
  claim has_no_cent(span)
  claim if span.start.precedes(span.end) {
    is_close(low, span.start.at) and is_close(high, span.end.at)
  }

  edge_is_passed_by_equals(span.end, high.value(), first.value())
  prove not span.start.is_passed_by(cents(first.count - 1))
  error_is_kept(low, first.count - 1, span.start.at)
  error_is_kept(high, first.count, span.end.at)
}
