part of peak

pub proof fn higher_limit_holds(segments: [Segment], stretch: Span, limit: Ratio, higher: Ratio) {
  require gives_at_most(segments, stretch, limit), not higher.is_below(limit)
  claim gives_at_most(segments, stretch, higher)

  prove every segment in segments { stays_under(segment, stretch, higher) }
}

proof fn limit_rises(segment: Segment, stretch: Span, limit: Ratio, higher: Ratio) {
  require stays_under(segment, stretch, limit), not higher.is_below(limit)
  claim stays_under(segment, stretch, higher)
}

proof fn Peak.is_in_whole(self, inner: Span, whole: Span) {
  require @is_in(inner), inner.is_part_of(whole)
  claim @is_in(whole)

  edges_are_passed_in_order(inner.start, whole.start, @earnings.value())
}
