// The earnings that a household needs to get back the income it had before a drop.
import ./crossings { meeting_point }
import ./curve { Curve, Segment }
import ./drops { Drop, touches }
import ./fraction { Fraction }
import ./line { Line }
import ./ratio { Ratio, equality_chains }
import ./span { Edge, Span, edges_are_passed_in_order }

part lemmas/recovery

// Returns the edge past which income is first back to what it was before the drop, or none if it
// never is within the curve's range.
pub fn find_recovery(curve: Curve, drop: Drop) -> Edge? {
  proved require drop.is_in(curve)
  claim if succeeds { is_recovery(curve, drop, result) }

  level = drop.income(curve).before
  spec before = drop.income_before(curve)
  for at in first_after(drop)..curve.segments.size {
    // Income is short all through the segments that have been searched.
    invariant every done in first_after(drop)..at {
      is_short_until(curve.segments[done], before, none)
    }

    edge = first_reaching(curve.segments[at], level, proof_only(before)) else continue
    proof shortfalls_join(curve, drop, at, edge)
    proof recovery_is_past_drop(curve, drop, at, edge)
    return edge
  }

  proof shortfalls_join(curve, drop, curve.segments.size, none)
  none
}

pub spec fn is_recovery(curve: Curve, drop: Drop, recovery: Edge?) -> Bool {
  // The household is worse off all the way from the drop to its recovery.
  if not is_worse_off_until(curve, drop, recovery) { return false }
  edge = recovery else return true

  // Nobody is told that they've recovered at earnings that are short of the drop.
  if not is_past_drop(curve, drop, edge) { return false }

  // And there it has recovered.
  any at, segment in curve.segments {
    (at > drop.segment or (at == drop.segment and drop.shape == :cliff))
      and has_reached(segment, drop.income_before(curve), edge)
  }
}

// The earnings from a drop until its recovery.
pub spec fn shortfall(curve: Curve, drop: Drop, recovery: Edge?) -> Span {
  Span { start: drop.edge(curve), end: recovery else curve.span.end }
}

// Nobody is warned of a loss that isn't real.
pub proof fn shortfall_is_real(curve: Curve, drop: Drop, recovery: Edge?, x: Ratio) {
  require drop.is_in(curve),
    is_recovery(curve, drop, recovery),
    shortfall(curve, drop, recovery).has(x)
  claim curve.is_worse_off_at(x)

  curve.holds_segment(drop.segment, x)
  if recovery is some(edge) {
    prove every at, segment in curve.segments {
      if has_reached(segment, drop.income_before(curve), edge) {
        not curve.span.end.is_passed_by(x)
      }
    } by {
      curve.holds_segment(at, x)
      reached_edge_is_inside(segment, drop.income_before(curve), edge, x)
    }
  }

  prove curve.span.has(x)
  curve.covers_once(x)
  prove every segment in curve.segments {
    if segment.span.has(x) { curve.gives_more_below(x, segment.income.value(x)) }
  } by {
    drop.had_more(curve, x, segment.income.value(x))
  }
}

// A slope's own segment only gets worse, so the search starts after it.
fn first_after(drop: Drop) -> Int {
  if drop.shape == :cliff { drop.segment } else { drop.segment + 1 }
}

spec fn is_short_of_edge(earnings: Ratio, edge: Edge?) -> Bool {
  not (edge is some(end) and end.is_passed_by(earnings))
}

spec fn is_worse_off_until(curve: Curve, drop: Drop, end: Edge?) -> Bool {
  every segment in curve.segments {
    every earnings: Ratio {
      if segment.span.has(earnings)
          and drop.edge(curve).is_passed_by(earnings)
          and is_short_of_edge(earnings, end) {
        segment.income.value(earnings).is_below(drop.income_before(curve))
      }
    }
  }
}

spec fn is_past_drop(curve: Curve, drop: Drop, edge: Edge) -> Bool {
  every earnings: Ratio {
    if edge.is_passed_by(earnings) { drop.edge(curve).is_passed_by(earnings) }
  }
}

// Whether income is at least `level` for the first earnings past the edge. Past an exclusive edge
// there are no first earnings, so income has to start out higher, or level and not falling.
pub spec fn has_reached(segment: Segment, level: Ratio, edge: Edge) -> Bool {
  order = segment.income.value(edge.at.value()).order(level)
  match edge.side {
    :below => segment.span.has(edge.at.value()) and order >= 0
    :above => edge == segment.span.start
      and (order > 0
        or (order == 0 and segment.income.value(segment.span.end.at.value()).order(level) >= 0))
  }
}

fn first_reaching(segment: Segment, level: Fraction, exact: ProofOnly<Ratio>) -> Edge? {
  proved require level.value().equals(exact) and segment.span.start.precedes(segment.span.end)
  claim if succeeds { is_short_until(segment, exact, result) }
  claim if succeeds and result is some(edge) { has_reached(segment, exact, edge) }

  (income, span, target) = (segment.income, segment.span, Line.level(level))
  prove every x: Ratio {
    income.value(x).order(target.value(x)) == income.value(x).order(exact)
  }

  if income.order_over(target, span) == -1 { return none }
  if income.order_at(target, span.start.at) >= 0 { return span.start }

  point = meeting_point(income, level)
  proof level_is_met_inside(segment, exact, point)
  Edge.below(point)
}
