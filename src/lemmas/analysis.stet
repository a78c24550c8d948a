part of analysis

proof fn translation_carries_over(
  segment: Segment,
  calculation: Calculation,
  rules: [Rule],
  household: Household,
) {
  require is_translation(calculation, rules, household.facts), segment.agrees_with(calculation)
  claim applies_rules(segment, rules, household)

  prove every earnings: Ratio {
    amounts = segment.amounts.map(line => line.value(earnings))
    situation = Situation { rules, facts: household.facts, earnings, amounts }
    if segment.span.has(earnings) {
      situation.obeys_rules()
        and segment.income.value(earnings).equals(situation.income(rules.size))
    }
  } by {
    amounts = segment.amounts.map(line => line.value(earnings))
    situation = Situation { rules, facts: household.facts, earnings, amounts }
    if segment.span.has(earnings) { prove situation.comes_from(calculation) }
  }
}

proof fn effects_add_up(
  offer: Offer,
  current: Current,
  raise: Passage,
  curve: Curve,
  rules: [Rule],
  household: Household,
) {
  require rules.size <= Size.max_items(), offer.blames_rightly(current, raise, curve, rules)
  require every segment in curve.segments { applies_rules(segment, rules, household) }
  claim offer.adds_up(current)

  if raise is :raise(now, offered) {
    (first, last) = (curve.segments[now.segment], curve.segments[offered.segment])
    (low, high) = (now.earnings.value(), offered.earnings.value())
    before = Situation {
      rules,
      facts: household.facts,
      earnings: low,
      amounts: first.amounts.map(line => line.value(low)),
    }

    after = Situation {
      rules,
      facts: household.facts,
      earnings: high,
      amounts: last.amounts.map(line => line.value(high)),
    }

    (had, has) = (offer.income.before.value(), offer.income.after.value())
    equals_are_interchangeable(has, after.income(rules.size), had, before.income(rules.size))

    gains_explain_change(before, after, rules, rules.size, raise, curve)
    (extra, gain) = (high.minus(low), gain_from_all(rules, rules.size, raise, curve))
    listed = total_gain(offer.responsible).plus(total_gain(offer.offsetting))
    equals_are_interchangeable(extra, extra, gain, listed)
    equality_chains(
      has.minus(had),
      after.income(rules.size).minus(before.income(rules.size)),
      extra.plus(gain),
    )
  }
}
