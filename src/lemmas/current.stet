part of current

// A part of one segment starts after the parts of those before it.
proof fn part_comes_next(curve: Curve, at: Size, parts: [Span], span: Span, short: Span) {
  require at < curve.segments.size, span.is_part_of(curve.segments[at].span), short.is_part_of(span)
  require every it in parts {
    any done in 0..at { it.is_part_of(curve.segments[done].span) }
  }

  claim short.is_part_of(curve.segments[at].span)
  claim every it in parts { starts_first(it, short) }

  segment = curve.segments[at]
  edge_order_chains(segment.span.start, span.start, short.start)
  edge_order_chains(short.end, span.end, segment.span.end)
  prove every it in parts {
    every done in 0..at {
      every x: Ratio {
        if it.is_part_of(curve.segments[done].span) and short.start.is_passed_by(x) {
          it.start.is_passed_by(x)
        }
      }
    }
  } by {
    edges_are_passed_in_order(short.start, segment.span.start, x)
    curve.is_in_order(done, at, x)
    edges_are_passed_in_order(curve.segments[done].span.end, it.end, x)
    edges_are_passed_in_order(it.start, it.end, x)
  }
}

proof fn parts_end_in_range(curve: Curve, parts: [Span]) {
  require every it in parts {
    any at in 0..curve.segments.size { it.is_part_of(curve.segments[at].span) }
  }

  claim every it in parts { not curve.span.end.precedes(it.end) }

  prove every it in parts {
    every at, segment in curve.segments {
      if it.is_part_of(segment.span) { not curve.span.end.precedes(it.end) }
    }
  } by {
    last = curve.segments.size - 1
    if at + 1 < last { curve.starts_in_order(at + 1, last) }
    edge_order_chains(segment.span.end, curve.segments[last].span.start, curve.span.end)
    edge_order_chains(it.end, segment.span.end, curve.span.end)
  }
}

proof fn last_range_ends_losses(current: Current, curve: Curve) {
  require current.lists_losses(curve), curve.span.end.side == :above
  claim if current.worse_off.last() is some(last) and not last.end.precedes(curve.span.end) {
    current.loses_at(curve.span.end.at.value(), curve)
  }

  claim every x: Ratio {
    if current.loses_at(x, curve) {
      current.worse_off.last() is some(last) and not last.end.is_passed_by(x)
    }
  } by {
    last = current.worse_off[current.worse_off.size - 1]
    prove every at, span in current.worse_off {
      if last.end.is_passed_by(x) { span.end.is_passed_by(x) }
    } by {
      edges_are_passed_in_order(last.start, last.end, x)
      edges_are_passed_in_order(span.end, last.start, x)
    }
  }

  if current.worse_off.last() is some(last) and not last.end.precedes(curve.span.end) {
    edge_order_chains(last.start, last.end, curve.span.end)
  }
}

proof fn range_ends_in_recovery(current: Current, curve: Curve, at: Size, earnings: Fraction) {
  require current.lists_losses(curve), at < current.worse_off.size
  require current.worse_off[at].has(earnings.value())
  claim {
    end = current.worse_off[at].end
    current.recovers_at(if end.precedes(curve.span.end) { end } else { none }, earnings, curve)
  }

  span = current.worse_off[at]
  first = Edge { side: :below, at: earnings }
  end = if span.end.precedes(curve.span.end) { span.end } else { curve.span.end }
  prove current.loses_at(earnings.value(), curve)
  prove every x: Ratio { end.is_passed_by(x) == span.end.is_passed_by(x) } by {
    edges_are_passed_in_order(span.end, curve.span.end, x)
    edges_are_passed_in_order(curve.span.end, span.end, x)
  }

  prove every x: Ratio {
    if Span { start: first, end }.has(x) { current.loses_at(x, curve) }
  } by {
    edges_are_passed_in_order(first, span.start, x)
  }

  if span.end.precedes(curve.span.end) { stretch_after_is_safe(current, curve, at) }
}

// The earnings from the end of one range to the start of the next, or to the end of the curve.
spec fn stretch_after(ranges: [Span], at: Size, curve: Curve) -> Span {
  Span {
    start: ranges.get(at)?.end else curve.span.end,
    end: ranges.get(at + 1)?.start else curve.span.end,
  }
}

proof fn stretch_after_is_safe(current: Current, curve: Curve, at: Size) {
  require current.lists_losses(curve), at < current.worse_off.size
  require current.worse_off[at].end.precedes(curve.span.end)
  claim current.is_safe_in(stretch_after(current.worse_off, at, curve), curve)

  (ranges, stretch) = (current.worse_off, stretch_after(current.worse_off, at, curve))
  if ranges.get(at + 1) is some(next) { edge_order_chains(next.start, next.end, curve.span.end) }
  prove every other, span in ranges {
    every x: Ratio {
      if stretch.has(x) { not span.has(x) }
    }
  } by {
    if other < at {
      edges_are_passed_in_order(ranges[at].start, ranges[at].end, x)
      edges_are_passed_in_order(span.end, ranges[at].start, x)
    } else if other > at + 1 {
      edges_are_passed_in_order(ranges[at + 1].end, span.start, x)
      edges_are_passed_in_order(ranges[at + 1].start, ranges[at + 1].end, x)
    }
  }
}
