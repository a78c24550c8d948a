// All that's reported about one household.
import ./blame {
  Effect, Passage, effects_of, gain_from_all, gains_explain_change, lists_effects, total_gain,
}
import ./calculation { Calculation }
import ./current { Current, judge_current }
import ./curve { Curve, Segment }
import ./drops { Change, Drop, Shape, are_all_drops, drops_start_in_order, find_drops, touches }
import ./fraction { Fraction }
import ./households { Household }
import ./meaning { Situation, is_translation }
import ./offer { Offer, judge_offer }
import ./pay { Pay }
import ./ratio { Ratio, equality_chains, equals_are_interchangeable }
import ./recovery {
  find_recovery, has_reached, is_recovery, reached_edge_is_inside, shortfall_is_real,
}
import ./rulebook { Rule, Rulebook }
import ./span { Edge, Span, are_merged, merged, starts_first }

part lemmas/analysis, lemmas/worse_off

pub data Analysis {
  household: Text,
  curve: Curve,
  findings: List<Finding>,
  worse_off: List<Span>,  // The earnings that leave it with less than some lower earnings would.
  current: Current?,
  offer: Offer?,
}

pub data Finding {
  shape: Shape,
  start: Edge,
  end: Fraction,  // Where income stops falling, which for a cliff is where it starts.
  income: Change,
  responsible: List<Effect>,  // The rules that lower income, with the costliest first.
  offsetting: List<Effect>,   // The rules that raise it meanwhile.
  recovery: Edge?,
}

pub fn Finding.loss(self) -> Fraction {
  claim result.value().equals(@income.before.value().minus(@income.after.value()))

  @income.gain().negated()
}

// The income that's lost for each extra 1 earned, or none for a cliff.
pub fn Finding.loss_rate(self) -> Fraction? { @end.minus(@start.at).reciprocal()?.times(@loss()) }

// `calculation` is the rules, translated for that household.
pub fn analyze(
  calculation: Calculation,
  rulebook: Rulebook,
  household: Household,
  first: Fraction,
  last: Fraction,
  pay: Pay? = none,
) -> Analysis {
  require first.compare(last) <= 0
  proved require is_translation(calculation, rulebook.rules, household.facts)
  proved require if pay is some(it) { it.fits(Span.through(first, last)) }
  claim if succeeds {
    result.is_right_for(rulebook.rules, household, first, last, pay)
  }

  curve = income_curve(calculation, first, last, proof_only(rulebook), proof_only(household))
  drops = find_drops(curve)
  var findings = List<Finding>()
  for done, drop in drops {
    invariant findings.size == done
      and every at, finding in findings { finding.describes(drops[at], curve) }
    invariant every at, finding in findings {
      finding.blames_rightly(drops[at], curve, rulebook.rules)
    }

    findings.push(explain(drop, curve, rulebook))
  }

  (current, offer) = judge_pay(pay, curve, rulebook, proof_only(household))
  Analysis {
    household: household.name,
    worse_off: worse_off(findings, proof_only(drops), curve),
    curve,
    findings,
    current,
    offer,
  }
}

// The household's total income, and each rule's amount, from `first` to `last`.
pub fn income_curve(
  calculation: Calculation,
  first: Fraction,
  last: Fraction,
  rulebook: ProofOnly<Rulebook>,
  household: ProofOnly<Household>,
) -> Curve {
  require first.compare(last) <= 0
  proved require is_translation(calculation, rulebook.rules, household.facts)
  claim if succeeds {
    result.span.start == Edge { side: :below, at: first }
      and result.span.end == Edge { side: :above, at: last }
      and every segment in result.segments { applies_rules(segment, rulebook.rules, household) }
  }

  curve = Curve.compose(calculation, first, last)
  prove every segment in curve.segments { applies_rules(segment, rulebook.rules, household) } by {
    translation_carries_over(segment, calculation, rulebook.rules, household)
  }

  curve
}

fn judge_pay(
  pay: Pay?,
  curve: Curve,
  rulebook: Rulebook,
  household: ProofOnly<Household>,
) -> (Current?, Offer?) {
  proved require every segment in curve.segments {
    applies_rules(segment, rulebook.rules, household)
  }

  proved require curve.span.end.side == :above and if pay is some(it) { it.fits(curve.span) }
  claim if succeeds { judges_pay(result.0, result.1, pay, curve, rulebook.rules) }

  given = pay else return (none, none)
  current = judge_current(curve, given.current)
  earnings = given.offer else return (current, none)
  offer = judge_offer(curve, rulebook, current, earnings)
  prove every raise: Passage {
    if offer.blames_rightly(current, raise, curve, rulebook.rules) { offer.adds_up(current) }
  } by {
    effects_add_up(offer, current, raise, curve, rulebook.rules, household)
  }

  (current, offer)
}

// All that's proved of an analysis.
pub spec fn Analysis.is_right_for(
  self,
  rules: [Rule],
  household: Household,
  first: Fraction,
  last: Fraction,
  pay: Pay?,
) -> Bool {
  opaque
  @household == household.name
    and @curve.span.start == Edge { side: :below, at: first }
    and @curve.span.end == Edge { side: :above, at: last }
    and (every segment in @curve.segments { applies_rules(segment, rules, household) })
    and (any drops: List<Drop> {
      lists_drops(@findings, drops, @curve)
        and every at, finding in @findings { finding.blames_rightly(drops[at], @curve, rules) }
    })
    and warns_exactly(@worse_off, @curve)
    and judges_pay(@current, @offer, pay, @curve, rules)
}

spec fn judges_pay(
  current: Current?,
  offer: Offer?,
  pay: Pay?,
  curve: Curve,
  rules: [Rule],
) -> Bool {
  opaque
  given = pay else return current is none and offer is none
  now = current else return false
  now.earnings == given.current
    and now.is_right_on(curve)
    and offer?.earnings == given.offer
    and if offer is some(it) { it.is_right_for(now, curve, rules) and it.adds_up(now) }
}

spec fn lists_drops(findings: [Finding], drops: [Drop], curve: Curve) -> Bool {
  are_all_drops(drops, curve)
    and findings.size == drops.size
    and every at, finding in findings { finding.describes(drops[at], curve) }
}

// Whether the spans have just those earnings at which lower earnings would give more income.
spec fn warns_exactly(spans: [Span], curve: Curve) -> Bool {
  are_merged(spans, :kept_apart) and every earnings: Ratio {
    spans.any(span => span.has(earnings)) == curve.is_worse_off_at(earnings)
  }
}

// Whether, at all the segment's earnings, its amounts are what the rules as written give, and its
// income is the earnings plus the benefits, less the taxes.
pub spec fn applies_rules(segment: Segment, rules: [Rule], household: Household) -> Bool {
  opaque
  segment.amounts.size == rules.size and every earnings: Ratio {
    amounts = segment.amounts.map(line => line.value(earnings))
    situation = Situation { rules, facts: household.facts, earnings, amounts }
    if segment.span.has(earnings) {
      situation.obeys_rules()
        and segment.income.value(earnings).equals(situation.income(rules.size))
    }
  }
}

// Whether the finding has that drop's own place, incomes and recovery, and shows a real loss.
spec fn Finding.describes(self, drop: Drop, curve: Curve) -> Bool {
  opaque
  drop.is_in(curve)
    and @shape == drop.shape
    and @start == drop.edge(curve)
    and @end.value() == drop.bottom(curve)
    and @income.before.value().equals(drop.income_before(curve))
    and @income.after.value().equals(drop.income_after(curve))
    and @income.after.value().is_below(@income.before.value())
    and is_recovery(curve, drop, @recovery)
}

spec fn Finding.blames_rightly(self, drop: Drop, curve: Curve, rules: [Rule]) -> Bool {
  opaque
  lists_effects(@responsible, -1, :drop(drop), curve, rules)
    and lists_effects(@offsetting, 1, :drop(drop), curve, rules)
}

fn explain(drop: Drop, curve: Curve, rulebook: Rulebook) -> Finding {
  proved require drop.is_in(curve)
  claim if succeeds {
    result.describes(drop, curve) and result.blames_rightly(drop, curve, rulebook.rules)
  }

  proof drop.loses(curve)
  income = drop.income(curve)
  proof equals_are_interchangeable(
    income.after.value(),
    drop.income_after(curve),
    income.before.value(),
    drop.income_before(curve),
  )
  (responsible, offsetting) = effects_of(:drop(drop), curve, rulebook)
  span = curve.segments[drop.segment].span
  Finding {
    shape: drop.shape,
    start: drop.start(curve),
    end: if drop.shape == :cliff { span.start.at } else { span.end.at },
    income,
    responsible,
    offsetting,
    recovery: find_recovery(curve, drop),
  }
}

// The earnings from the drop until its recovery.
fn Finding.shortfall(self, curve: Curve) -> Span {
  Span { start: @start, end: @recovery else curve.span.end }
}

fn worse_off(findings: [Finding], drops: ProofOnly<List<Drop>>, curve: Curve) -> List<Span> {
  proved require lists_drops(findings, drops, curve)
  claim warns_exactly(result, curve)

  shortfalls = findings.map(finding => finding.shortfall(curve))
  prove every later, span in shortfalls {
    every earlier in 0..later { starts_first(shortfalls[earlier], span) }
  } by {
    shortfalls_are_in_order(findings, drops, curve, earlier, later)
  }

  spans = merged(shortfalls, :kept_apart)
  prove every x: Ratio { spans.any(span => span.has(x)) == curve.is_worse_off_at(x) } by {
    shortfalls_are_exact(findings, drops, curve, x)
  }

  spans
}
