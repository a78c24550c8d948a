part of analysis

spec fn is_warned(findings: [Finding], curve: Curve, x: Ratio) -> Bool {
  any finding in findings { finding.shortfall(curve).has(x) }
}

proof fn shortfalls_are_in_order(
  findings: [Finding],
  drops: [Drop],
  curve: Curve,
  earlier: Size,
  later: Size,
) {
  require lists_drops(findings, drops, curve), earlier < later < findings.size
  claim starts_first(findings[earlier].shortfall(curve), findings[later].shortfall(curve))

  prove every x: Ratio {
    if findings[later].start.is_passed_by(x) { findings[earlier].start.is_passed_by(x) }
  } by {
    drops_start_in_order(curve, drops[earlier], drops[later], x)
  }
}

proof fn shortfalls_are_exact(findings: [Finding], drops: [Drop], curve: Curve, x: Ratio) {
  require lists_drops(findings, drops, curve)
  claim is_warned(findings, curve, x) == curve.is_worse_off_at(x)

  prove every at, finding in findings {
    if finding.shortfall(curve).has(x) { curve.is_worse_off_at(x) }
  } by {
    shortfall_is_real(curve, drops[at], finding.recovery, x)
  }

  prove every last, segment in curve.segments {
    every first, other in curve.segments {
      every low: Ratio {
        if segment.span.has(x)
            and other.span.has(low)
            and low.is_below(x)
            and segment.income.value(x).is_below(other.income.value(low)) {
          is_warned(findings, curve, x)
        }
      }
    }
  } by {
    if last < first {
      curve.is_in_order(last, first, low)
      prove segment.span.end.is_passed_by(x)
    } else {
      loss_is_warned(findings, drops, curve, first, low, last, x)
    }
  }
}

// Income is higher at `low` than at `high`. This walks from one to the other, through places that
// still have more than `high` does, until it meets a drop that hasn't recovered by then.
proof fn loss_is_warned(
  findings: [Finding],
  drops: [Drop],
  curve: Curve,
  first: Size,
  low: Ratio,
  last: Size,
  high: Ratio,
) {
  require lists_drops(findings, drops, curve), first <= last < curve.segments.size
  require touches(curve.segments[first], low), curve.segments[last].span.has(high)
  require first < last or not high.is_below(low)
  require curve.segments[last].income.value(high).is_below(curve.segments[first].income.value(low))
  claim is_warned(findings, curve, high)
  decreases (last - first, 1)

  (segment, income) = (curve.segments[first], curve.segments[last].income.value(high))
  (start, end) = (segment.span.start.at.value(), segment.span.end.at.value())
  until = if first == last { high } else { end }
  if first < last { curve.is_in_order(first, last, high) }
  segment.income.falls_everywhere_or_nowhere(low, until)
  if segment.income.value(until).is_below(segment.income.value(low)) {
    slope = Drop { shape: :slope, segment: first }
    segment.income.falls_everywhere_or_nowhere(start, low)
    prove start.is_below(until)
    prove slope.is_in(curve) and slope.edge(curve).is_passed_by(high)
    drop_is_warned(findings, drops, curve, slope, last, high)
  } else {
    prove income.is_below(segment.income.value(end))

    cliff = Drop { shape: :cliff, segment: first + 1 }
    if cliff.is_in(curve) {
      drop_is_warned(findings, drops, curve, cliff, last, high)
    } else {
      loss_is_warned(findings, drops, curve, first + 1, end, last, high)
    }
  }
}

proof fn drop_is_warned(
  findings: [Finding],
  drops: [Drop],
  curve: Curve,
  drop: Drop,
  last: Size,
  high: Ratio,
) {
  require lists_drops(findings, drops, curve),
    drop.is_in(curve),
    drop.edge(curve).is_passed_by(high)
  require drop.segment <= last < curve.segments.size, curve.segments[last].span.has(high)
  require curve.segments[last].income.value(high).is_below(drop.income_before(curve))
  claim is_warned(findings, curve, high)
  decreases (last - drop.segment + Int(drop.shape == :cliff), 0)

  curve.holds_segment(last, high)
  if drops.find(drop) is some(index) {
    prove findings[index].describes(drop, curve)
    if findings[index].recovery is some(edge) and edge.is_passed_by(high) {
      prove every at, segment in curve.segments {
        if (at > drop.segment or (at == drop.segment and drop.shape == :cliff))
            and has_reached(segment, drop.income_before(curve), edge) {
          is_warned(findings, curve, high)
        }
      } by {
        reached_edge_is_inside(segment, drop.income_before(curve), edge, high)
        if last < at {
          curve.is_in_order(last, at, high)
        } else {
          loss_is_warned(findings, drops, curve, at, edge.at.value(), last, high)
        }
      }
    }
  }
}
