part of curve

proof fn tiles_cover_once(segments: [Segment], start: Edge, end: Edge, x: Ratio) {
  require tiles(segments, start, end)
  claim if end.is_passed_by(x) { start.is_passed_by(x) }
  claim segments.count(segment => segment.span.has(x))
    == Int(start.is_passed_by(x) and not end.is_passed_by(x))

  if segments.last() is some(last) {
    tiles_cover_once(segments[..segments.size - 1], start, last.span.start, x)
    edges_are_passed_in_order(last.span.start, end, x)
  }
}
