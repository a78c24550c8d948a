part of peak

pub proof fn higher_limit_holds(segments: [Segment], stretch: Span, limit: Ratio, higher: Ratio) {
  require gives_at_most(segments, stretch, limit), not higher.is_below(limit)
  claim gives_at_most(segments, stretch, higher)

  prove every segment in segments { stays_under(segment, stretch, higher) } by {
    limit_rises(segment, stretch, limit, higher)
  }
}

proof fn limit_rises(segment: Segment, stretch: Span, limit: Ratio, higher: Ratio) {
  require stays_under(segment, stretch, limit), not higher.is_below(limit)
  claim stays_under(segment, stretch, higher)

  prove every x: Ratio {
    if segment.span.has(x) and stretch.has(x) { not higher.is_below(segment.income.value(x)) }
  } by {
    order_chains(segment.income.value(x), limit, higher)
  }
}

proof fn Peak.is_in_whole(self, inner: Span, whole: Span) {
  require @is_in(inner), inner.is_part_of(whole)
  claim @is_in(whole)

  edges_are_passed_in_order(inner.start, whole.start, @earnings.value())
  edges_are_passed_in_order(whole.end, inner.end, @earnings.value())
}
