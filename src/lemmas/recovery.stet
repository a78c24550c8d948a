part of recovery

spec fn is_short_until(segment: Segment, level: Ratio, end: Edge?) -> Bool {
  every x: Ratio {
    if segment.span.has(x) and is_short_of_edge(x, end) { segment.income.value(x).is_below(level) }
  }
}

// Income that starts out short, and isn't short all through the segment, rises to the level in it.
proof fn level_is_met_inside(segment: Segment, level: Ratio, point: Fraction) {
  require segment.span.start.precedes(segment.span.end)
  require not segment.income.is_level(), segment.income.value(point.value()).equals(level)
  require segment.income.value(segment.span.start.at.value()).is_below(level)
  require segment.income.value(segment.span.end.at.value()).order(level)
    >= Int(segment.span.end.side == :below)
  claim is_short_until(segment, level, Edge { side: :below, at: point })
  claim has_reached(segment, level, Edge { side: :below, at: point })

  (income, span) = (segment.income, segment.span)
  (start, end, meeting) = (span.start.at.value(), span.end.at.value(), point.value())

  // It's higher at the end than at the start, so it rises all along.
  income.falls_everywhere_or_nowhere(start, end)
  income.crosses_once(level, meeting)
  prove start.is_below(meeting) and not end.is_below(meeting)
  equality_chains(income.value(end), income.value(meeting), level)
}

// Whether the search stopped rightly at segment `last`, which is past the end if it found nothing.
spec fn is_searched(curve: Curve, drop: Drop, last: Size, end: Edge?) -> Bool {
  level = drop.income_before(curve)
  drop.is_in(curve)
    and first_after(drop) <= last <= curve.segments.size
    and (every at in first_after(drop)..last { is_short_until(curve.segments[at], level, none) })
    and if end is some(edge) {
      last < curve.segments.size
        and is_short_until(curve.segments[last], level, end)
        and has_reached(curve.segments[last], level, edge)
    } else {
      last == curve.segments.size
    }
}

proof fn is_short_at(curve: Curve, drop: Drop, last: Size, end: Edge?, at: Size, x: Ratio) {
  require is_searched(curve, drop, last, end), at < curve.segments.size
  require curve.segments[at].span.has(x), drop.edge(curve).is_passed_by(x), is_short_of_edge(x, end)
  claim curve.segments[at].income.value(x).is_below(drop.income_before(curve))

  own = curve.segments[drop.segment]
  if at < drop.segment {
    curve.is_in_order(at, drop.segment, x)
  } else if at < first_after(drop) {
    own.income.falls_everywhere_or_nowhere(own.span.start.at.value(), x)
  } else if at < last {
    prove is_short_until(curve.segments[at], drop.income_before(curve), none)
  } else if at > last and end is some(edge) {
    curve.is_in_order(last, at, x)
    prove edge.precedes(curve.segments[last].span.end)
    edges_are_passed_in_order(edge, curve.segments[last].span.end, x)
  }
}

proof fn shortfalls_join(curve: Curve, drop: Drop, last: Size, end: Edge?) {
  require is_searched(curve, drop, last, end)
  claim is_worse_off_until(curve, drop, end)

  prove every at, segment in curve.segments {
    every x: Ratio {
      if segment.span.has(x) and drop.edge(curve).is_passed_by(x) and is_short_of_edge(x, end) {
        segment.income.value(x).is_below(drop.income_before(curve))
      }
    }
  } by {
    is_short_at(curve, drop, last, end, at, x)
  }
}

proof fn recovery_is_past_drop(curve: Curve, drop: Drop, at: Size, edge: Edge) {
  require drop.is_in(curve), first_after(drop) <= at < curve.segments.size
  require has_reached(curve.segments[at], drop.income_before(curve), edge)
  claim is_past_drop(curve, drop, edge)

  prove every x: Ratio {
    if edge.is_passed_by(x) { drop.edge(curve).is_passed_by(x) }
  } by {
    prove curve.segments[at].span.start.is_passed_by(x)
    if drop.segment < at { curve.is_in_order(drop.segment, at, x) }
  }
}

pub proof fn reached_edge_is_inside(segment: Segment, level: Ratio, edge: Edge, x: Ratio) {
  require has_reached(segment, level, edge), segment.span.start.precedes(segment.span.end)
  claim touches(segment, edge.at.value())
    and not segment.income.value(edge.at.value()).is_below(level)
  claim if edge.is_passed_by(x) { segment.span.start.is_passed_by(x) }
  claim if segment.span.end.is_passed_by(x) { edge.is_passed_by(x) }
}
