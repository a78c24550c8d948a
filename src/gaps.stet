// Tables are often published with a cent between their bands. Taken as written, that gives a cliff
// that nobody who is paid in whole cents can meet, and which band should cover it is a guess.
import ./curve { Curve }
import ./fraction { Fraction }
import ./households { Household }
import ./precision { Precision, one_cent }
import ./rulebook { Mistake }
import ./span { Edge }

// Income jumps just above the whole cent `low`, and the opposite way on reaching the next, `high`.
data Gap { low: Fraction, high: Fraction }

pub fn refuse_gaps(household: Household, curve: Curve) {
  for at in 1..curve.segments.size {
    gap = gap_from(curve, at) else continue
    (low, high) = (gap.low.for_people(), gap.high.for_people())
    fault = "total income jumps just above {low}, and the opposite way at {high}"
    advice = "Make the bands meet, as with `earnings < {gap.high}` and `earnings >= {gap.high}`"
    fail Mistake { line: household.line, message: "for {household.name}, {fault}. {advice}" }
  }
}

// The gap that opens where that segment starts. Other rules may change within it.
fn gap_from(curve: Curve, first: Size) -> Gap? {
  (start, jump) = (curve.segments[first].span.start, curve.jump_into(first))
  if jump == 0 or start.side != :above { return none }
  if Precision.cents.amount(start.at).compare(start.at) != 0 { return none }

  end = Edge.below(start.at.plus(one_cent()))
  for at in first + 1..curve.segments.size {
    edge = curve.segments[at].span.start
    if end.is_before(edge) { break }
    if not edge.is_before(end) and curve.jump_into(at) == -jump {
      return Gap { low: start.at, high: end.at }
    }
  }

  none
}
