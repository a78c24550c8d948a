// `--cents` may show pay as a whole cent that's just outside the range, where the analysis doesn't
// look. With a cliff at 1,000 and `--to 999.996`, the nearest cent to an offer of 999.996 is over
// that cliff, and someone who asked for it would lose the benefit. So such jumps have to be known.
import ./analysis { Analysis, applies_rules, income_curve }
import ./calculation { Calculation }
import ./cents { cents_around }
import ./curve { Curve }
import ./households { Household }
import ./meaning { is_translation }
import ./rulebook { Rulebook }

// Income from the whole cent below the present earnings to the one above the offer. It's none
// unless one of those is outside the range, since the analysis's own curve then has every jump.
pub fn find_overhang(
  analysis: Analysis,
  calculation: Calculation,
  rulebook: Rulebook,
  household: Household,
) -> Curve? {
  proved require is_translation(calculation, rulebook.rules, household.facts)
  claim if succeeds and result is some(curve) {
    every segment in curve.segments { applies_rules(segment, rulebook.rules, household) }
  }

  now = try analysis.current?.earnings
  (low, high) = cents_around(now, analysis.offer?.earnings else now)
  range = analysis.curve.span
  if range.includes(low) and range.includes(high) { return none }
  income_curve(calculation, low, high, proof_only(rulebook), proof_only(household))
}
