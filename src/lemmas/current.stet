part of current

proof fn last_range_ends_losses(current: Current, curve: Curve) {
  require current.lists_losses(curve), curve.span.end.side == :above
  claim if current.worse_off.last() is some(last) and not last.end.precedes(curve.span.end) {
    current.loses_at(curve.span.end.at.value(), curve)
  }

  claim every x: Ratio {
    if current.loses_at(x, curve) {
      current.worse_off.last() is some(last) and not last.end.is_passed_by(x)
    }
  } by {
    prove current.worse_off.any(span => span.has(x))
    last = current.worse_off[current.worse_off.size - 1]
    prove every at, span in current.worse_off {
      if last.end.is_passed_by(x) { span.end.is_passed_by(x) }
    } by {
      edges_are_passed_in_order(last.start, last.end, x)
      edges_are_passed_in_order(span.end, last.start, x)
    }
  }

  if current.worse_off.last() is some(last) and not last.end.precedes(curve.span.end) {
    prove not curve.span.end.precedes(last.end)
    edge_order_chains(last.start, last.end, curve.span.end)
    prove last.has(curve.span.end.at.value())
  }
}
