// Tables are often published with a cent between their bands. Taken as written, that gives a cliff
// that nobody who is paid in whole cents can meet, and which band should cover it is a guess.
import ./cents { cents, is_in_cents, is_whole_cents, one_cent }
import ./curve { Curve }
import ./fraction { Fraction }
import ./households { Household }
import ./mistake { Mistake }
import ./ratio { Ratio, equals_are_interchangeable }
import ./span { Edge, edge_order_chains }

part lemmas/gaps

// Income jumps just above the whole cent `low`, and the opposite way on reaching the next, `high`.
data Gap { low: Fraction, high: Fraction }

// Whether those two segments start with the two jumps of a gap.
spec fn is_gap(curve: Curve, first: Int, second: Int) -> Bool {
  if not 0 < first < second < curve.segments.size { return false }
  (start, end) = (curve.segments[first].span.start, curve.segments[second].span.start)
  start.side == :above
    and is_whole_cents(start.at)
    and end.side == :below
    and end.at.value().equals(start.at.value().plus(cents(1)))
    and curve.jump(first) != 0
    and curve.jump(second) == -curve.jump(first)
}

spec fn opens_gap(curve: Curve, first: Int) -> Bool {
  any second in 0..curve.segments.size { is_gap(curve, first, second) }
}

pub fn refuse_gaps(household: Household, curve: Curve) {
  claim fails == any first in 0..curve.segments.size { opens_gap(curve, first) }

  for at in 1..curve.segments.size {
    gap = gap_from(curve, at) else continue
    (low, high) = (gap.low.for_people(), gap.high.for_people())
    fault = "total income jumps just above {low}, and the opposite way at {high}"
    advice = "Make the bands meet, as with `earnings < {gap.high}` and `earnings >= {gap.high}`"
    fail Mistake { line: household.line, message: "for {household.name}, {fault}. {advice}" }
  }
}

// The gap that opens where that segment starts. Other rules may change within it.
fn gap_from(curve: Curve, first: Size) -> Gap? {
  require 0 < first < curve.segments.size
  claim (result is not none) == opens_gap(curve, first)

  (start, jump) = (curve.segments[first].span.start, curve.jump_into(first))
  if jump == 0 or start.side != :above or not is_in_cents(start.at) { return none }

  cent = one_cent()
  end = Edge.below(start.at.plus(cent))
  proof is_one_cent_on(start.at.value(), cent.value(), end.at.value())
  for at in first + 1..curve.segments.size {
    invariant every done in 0..at { not is_gap(curve, first, done) }

    edge = curve.segments[at].span.start
    if end.is_before(edge) {
      proof no_gap_closes_later(curve, first, at, end)
      return none
    }

    if not edge.is_before(end) and curve.jump_into(at) == -jump {
      return Gap { low: start.at, high: end.at }
    }
  }

  none
}
