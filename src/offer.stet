// What taking an offer would gain or lose a household.
import ./blame { Effect, effects_of }
import ./current { Current }
import ./curve { Curve }
import ./drops { Change }
import ./fraction { Fraction }
import ./peak { Peak, find_peak }
import ./rulebook { Rulebook }
import ./span { Edge }

pub data Offer {
  earnings: Fraction,
  income: Change,             // From the present earnings to the offer.
  responsible: List<Effect>,  // The rules that lower income, with the costliest first.
  offsetting: List<Effect>,   // The rules that raise it.
  recovery: Edge?,            // It's none unless the offer loses, and income recovers in the range.
  best: Peak?,                // It's none unless it beats the offer.
}

pub fn judge_offer(
  curve: Curve,
  rulebook: Rulebook,
  current: Current,
  earnings: Fraction,
) -> Offer {
  (now, offered) = (curve.point_at(current.earnings), curve.point_at(earnings))
  income = Change { before: current.income, after: offered.income(curve) }
  (responsible, offsetting) = effects_of(:raise(now, offered), curve, rulebook)
  peak = find_peak(curve, now, earnings)
  Offer {
    earnings,
    income,
    responsible,
    offsetting,
    recovery: current.recovery_from(earnings, curve),
    best: if peak.income.compare(income.after) > 0 { peak } else { none },
  }
}
