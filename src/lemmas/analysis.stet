part of analysis

proof fn translation_carries_over(
  segment: Segment,
  calculation: Calculation,
  rules: [Rule],
  household: Household,
) {
  require is_translation(calculation, rules, household.facts), segment.agrees_with(calculation)
  claim applies_rules(segment, rules, household)

  prove every earnings: Ratio {
    amounts = segment.amounts.map(line => line.value(earnings))
    situation = Situation { rules, facts: household.facts, earnings, amounts }
    if segment.span.has(earnings) {
      situation.obeys_rules()
        and segment.income.value(earnings).equals(situation.income(rules.size))
    }
  } by {
    amounts = segment.amounts.map(line => line.value(earnings))
    situation = Situation { rules, facts: household.facts, earnings, amounts }
    if segment.span.has(earnings) { prove situation.comes_from(calculation) }
  }
}
