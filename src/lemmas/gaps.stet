// Why a gap can only close at the next whole cent.
part of gaps

spec fn is_cent_above(high: Ratio, low: Ratio) -> Bool {
  every x: Ratio { x.equals(low.plus(cents(1))) == x.equals(high) }
}

proof fn is_one_cent_on(low: Ratio, cent: Ratio, high: Ratio) {
  require cent.equals(cents(1)), high.equals(low.plus(cent))
  claim is_cent_above(high, low)

  equals_are_interchangeable(low, low, cent, cents(1))
}

// Once a segment starts past that cent, so do all the later ones.
proof fn no_gap_closes_later(curve: Curve, first: Size, at: Size, end: Edge) {
  require first < at < curve.segments.size, end.precedes(curve.segments[at].span.start)
  require end.side == :below,
    is_cent_above(end.at.value(), curve.segments[first].span.start.at.value())
  claim every later in at..curve.segments.size { not is_gap(curve, first, later) } by {
    if at < later { curve.starts_in_order(at, later) }
    edge_order_chains(end, curve.segments[at].span.start, curve.segments[later].span.start)
  }
}
