// Why a span only has to be merged with the last of those before it.
part of span

proof fn last_span_decides(spans: [Span], span: Span, touching: Touching) {
  require are_merged(spans, touching)
  claim every it in spans {
    if stays_before(spans[spans.size - 1], span, touching) { stays_before(it, span, touching) }
  } by {
    last = spans[spans.size - 1]
    edge_order_chains(it.end, last.start, last.end)
    edge_order_chains(it.end, last.end, span.start)
  }
}

// Two spans that overlap or touch have the earnings from the first start to the later end.
proof fn spans_join(a: Span, b: Span) {
  require a.start.precedes(a.end), starts_first(a, b), not a.end.precedes(b.start)
  claim if a.end.precedes(b.end) { a.start.precedes(b.end) }
  claim every x: Ratio {
    end = if a.end.precedes(b.end) { b.end } else { a.end }
    Span { start: a.start, end }.has(x) == (a.has(x) or b.has(x))
  } by {
    edges_are_passed_in_order(a.end, b.start, x)
    edges_are_passed_in_order(a.end, b.end, x)
  }
}
