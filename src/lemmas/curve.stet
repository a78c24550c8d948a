part of curve

proof fn tiles_cover_once(segments: [Segment], start: Edge, end: Edge, x: Ratio) {
  require tiles(segments, start, end)
  claim if end.is_passed_by(x) { start.is_passed_by(x) }
  claim segments.count(segment => segment.span.has(x))
    == Int(start.is_passed_by(x) and not end.is_passed_by(x))

  if segments.last() is some(last) {
    tiles_cover_once(segments[..segments.size - 1], start, last.span.start, x)
    edges_are_passed_in_order(last.span.start, end, x)
  }
}

spec fn coincide(a: Line, b: Line, span: Span) -> Bool {
  every x: Ratio {
    if span.has(x) { a.value(x).order(b.value(x)) == 0 }
  }
}

spec fn Segment.coincides_over(self, other: Segment) -> Bool {
  coincide(@income, other.income, other.span)
    and @amounts.size == other.amounts.size
    and every rule in 0..@amounts.size { coincide(@amounts[rule], other.amounts[rule], other.span) }
}

spec fn is_union(whole: Span, a: Span, b: Span) -> Bool {
  (a.end == b.start and whole.start == a.start and whole.end == b.end)
    or (b.end == a.start and whole.start == b.start and whole.end == a.end)
}

proof fn line_extends(
  calculation: Calculation,
  node: Size,
  line: Line,
  own: Span,
  other: Line,
  rest: Span,
  whole: Span,
) {
  require calculation.follows(node, line, own), calculation.follows(node, other, rest)
  require coincide(line, other, rest), is_union(whole, own, rest)
  claim calculation.follows(node, line, whole)

  prove every x: Ratio {
    if whole.has(x) { line.value(x).equals(calculation.direct(node, x)) }
  } by {
    if not own.has(x) {
      // Outside its own span, the line equals the other one, which is right there.
      equality_chains(line.value(x), other.value(x), calculation.direct(node, x))
    }
  }
}

proof fn agreement_extends(kept: Segment, other: Segment, span: Span, calculation: Calculation) {
  require kept.agrees_with(calculation), other.agrees_with(calculation)
  require kept.coincides_over(other), is_union(span, kept.span, other.span)
  claim Segment { ..kept, span }.agrees_with(calculation)

  line_extends(
    calculation, calculation.income, kept.income, kept.span, other.income, other.span, span,
  )
  prove every rule, line in kept.amounts {
    calculation.follows(calculation.amounts[rule], line, span)
  } by {
    line_extends(
      calculation,
      calculation.amounts[rule],
      line,
      kept.span,
      other.amounts[rule],
      other.span,
      span,
    )
  }
}
