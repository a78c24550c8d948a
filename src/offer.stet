// What taking an offer would gain or lose a household.
import ./blame { Effect, Passage, effects_of, gain_from_all, have_total, lists_effects, total_gain }
import ./current { Current }
import ./curve { Curve }
import ./drops { Change }
import ./fraction { Fraction }
import ./peak { Peak, find_peak, gives_at_most, higher_limit_holds }
import ./rulebook { Rule, Rulebook }
import ./span { Edge, Span }

pub data Offer {
  earnings: Fraction,
  income: Change,             // From the present earnings to the offer.
  responsible: List<Effect>,  // The rules that lower income, with the costliest first.
  offsetting: List<Effect>,   // The rules that raise it.
  recovery: Edge?,            // It's none unless the offer loses, and income recovers in the range.
  best: Peak?,                // It's none unless it beats the offer.
}

// All that's proved of an offer.
pub spec fn Offer.is_right_for(self, current: Current, curve: Curve, rules: [Rule]) -> Bool {
  opaque
  curve.gives(current.earnings.value(), @income.before.value())
    and curve.gives(@earnings.value(), @income.after.value())
    and (any raise: Passage { @blames_rightly(current, raise, curve, rules) })
    and current.recovers_at(@recovery, @earnings, curve)
    and @shows_best(Span.through(current.earnings, @earnings), curve)
}

pub spec fn Offer.blames_rightly(
  self,
  current: Current,
  raise: Passage,
  curve: Curve,
  rules: [Rule],
) -> Bool {
  opaque
  :raise(now, offered) = raise else return false
  now.is_on(curve)
    and now.earnings == current.earnings
    and offered.is_on(curve)
    and offered.earnings == @earnings
    and @income.before.value()
      .equals(curve.segments[now.segment].income.value(now.earnings.value()))
    and @income.after.value()
      .equals(curve.segments[offered.segment].income.value(@earnings.value()))
    and have_total(@responsible, @offsetting, gain_from_all(rules, rules.size, raise, curve))
    and lists_effects(@responsible, -1, raise, curve, rules)
    and lists_effects(@offsetting, 1, raise, curve, rules)
}

// Whether its gain is the raise, plus what the listed rules make up, less what they cost.
pub spec fn Offer.adds_up(self, current: Current) -> Bool {
  opaque
  raise = @earnings.value().minus(current.earnings.value())
  @income.after.value()
    .minus(@income.before.value())
    .equals(raise.plus(total_gain(@responsible).plus(total_gain(@offsetting))))
}

// Whether nothing in the stretch gives more than the best, or than the offer if there's no best.
spec fn Offer.shows_best(self, stretch: Span, curve: Curve) -> Bool {
  best = @best else return gives_at_most(curve.segments, stretch, @income.after.value())
  gives_at_most(curve.segments, stretch, best.income.value())
    and best.is_real(curve, stretch)
    and @income.after.value().is_below(best.income.value())
}

pub fn judge_offer(
  curve: Curve,
  rulebook: Rulebook,
  current: Current,
  earnings: Fraction,
) -> Offer {
  proved require current.is_right_on(curve)
    and not earnings.value().is_below(current.earnings.value())
  claim result.earnings == earnings and result.is_right_for(current, curve, rulebook.rules)

  (now, offered) = (curve.point_at(current.earnings), curve.point_at(earnings))
  income = Change { before: now.income(curve), after: offered.income(curve) }
  raise = Passage.raise(now, offered)
  (responsible, offsetting) = effects_of(raise, curve, rulebook)
  peak = find_peak(curve, now, earnings)
  is_better = peak.income.compare(income.after) > 0
  if not is_better {
    proof higher_limit_holds(
      curve.segments,
      Span.through(current.earnings, earnings),
      peak.income.value(),
      income.after.value(),
    )
  }

  offer = Offer {
    earnings,
    income,
    responsible,
    offsetting,
    recovery: current.recovery_from(earnings, curve),
    best: if is_better { peak } else { none },
  }

  prove offer.blames_rightly(current, raise, curve, rulebook.rules)
  offer
}
