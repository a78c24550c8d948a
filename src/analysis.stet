// All that's reported about one household.
import ./calculation { Calculation }
import ./curve { Curve, Segment }
import ./drops { Change, Drop, Shape, find_drops }
import ./fraction { Fraction }
import ./households { Household }
import ./meaning { Situation, is_translation }
import ./ratio { Ratio, equality_chains, equals_are_interchangeable }
import ./recovery { find_recovery, is_recovery }
import ./rulebook { Rule, Rulebook }
import ./span { Edge, Span }
import ./translation { translate }

part lemmas/analysis

pub data Analysis {
  household: Text,
  curve: Curve,
  findings: List<Finding>,
  worse_off: List<Span>,  // The earnings that leave it with less than some lower earnings would.
}

pub data Finding {
  shape: Shape,
  start: Edge,
  end: Fraction,  // Where income stops falling, which for a cliff is where it starts.
  income: Change,
  responsible: List<Effect>,  // The rules that lower income, with the costliest first.
  offsetting: List<Effect>,   // The rules that raise it meanwhile.
  recovery: Edge?,
}

pub fn Finding.loss(self) -> Fraction {
  claim result.value().equals(@income.before.value().minus(@income.after.value()))

  @income.gain().negated()
}

// The income that's lost for each extra 1 earned, or none for a cliff.
pub fn Finding.loss_rate(self) -> Fraction? { @end.minus(@start.at).reciprocal()?.times(@loss()) }

pub data Effect {
  rule: Text,
  amount: Change,
  gain: Fraction,       // What that adds to income.
  sources: List<Text>,  // The rules that it depends on, and that change there too.
}

pub fn analyze(
  rulebook: Rulebook,
  household: Household,
  first: Fraction,
  last: Fraction,
) -> Analysis {
  require first.compare(last) <= 0
  claim if succeeds { result.is_right_for(rulebook.rules, household, first, last) }

  calculation = translate(rulebook, household)
  curve = Curve.compose(calculation, first, last)
  prove every segment in curve.segments { applies_rules(segment, rulebook.rules, household) } by {
    translation_carries_over(segment, calculation, rulebook.rules, household)
  }

  drops = find_drops(curve)
  var findings = List<Finding>()
  for done, drop in drops {
    invariant findings.size == done
      and every at, finding in findings { finding.describes(drops[at], curve) }

    findings.push(explain(drop, curve, rulebook))
  }

  Analysis {
    household: household.name,
    worse_off: worse_off(findings, curve.span.end),
    curve,
    findings,
  }
}

// All that's proved of an analysis.
pub spec fn Analysis.is_right_for(
  self,
  rules: [Rule],
  household: Household,
  first: Fraction,
  last: Fraction,
) -> Bool {
  drops = find_drops(@curve)
  @household == household.name
    and @curve.span.start == Edge { side: :below, at: first }
    and @curve.span.end == Edge { side: :above, at: last }
    and (every segment in @curve.segments { applies_rules(segment, rules, household) })
    and @findings.size == drops.size
    and every at, finding in @findings { finding.describes(drops[at], @curve) }
}

// Whether, at all the segment's earnings, its amounts are what the rules as written give, and its
// income is the earnings plus the benefits, less the taxes.
spec fn applies_rules(segment: Segment, rules: [Rule], household: Household) -> Bool {
  opaque
  segment.amounts.size == rules.size and every earnings: Ratio {
    amounts = segment.amounts.map(line => line.value(earnings))
    situation = Situation { rules, facts: household.facts, earnings, amounts }
    if segment.span.has(earnings) {
      situation.obeys_rules()
        and segment.income.value(earnings).equals(situation.income(rules.size))
    }
  }
}

// Whether the finding has that drop's own place, incomes and recovery, and shows a real loss.
spec fn Finding.describes(self, drop: Drop, curve: Curve) -> Bool {
  opaque
  drop.is_in(curve)
    and @shape == drop.shape
    and @start == drop.start(curve)
    and @end.value() == drop.bottom(curve)
    and @income.before.value().equals(drop.income_before(curve))
    and @income.after.value().equals(drop.income_after(curve))
    and @income.after.value().is_below(@income.before.value())
    and is_recovery(curve, drop, @recovery)
}

fn explain(drop: Drop, curve: Curve, rulebook: Rulebook) -> Finding {
  proved require drop.is_in(curve)
  claim if succeeds { result.describes(drop, curve) }

  proof drop.loses(curve)
  income = drop.income(curve)
  proof equals_are_interchangeable(
    income.after.value(),
    drop.income_after(curve),
    income.before.value(),
    drop.income_before(curve),
  )
  effects = effects_of(drop, curve, rulebook)
  span = curve.segments[drop.segment].span
  Finding {
    shape: drop.shape,
    start: drop.start(curve),
    end: if drop.shape == :cliff { span.start.at } else { span.end.at },
    income,
    responsible: effects.filter(effect => effect.gain.sign() < 0),
    offsetting: effects.filter(effect => effect.gain.sign() > 0),
    recovery: find_recovery(curve, drop),
  }
}

fn effects_of(drop: Drop, curve: Curve, rulebook: Rulebook) -> List<Effect> {
  var effects = List<Effect>()
  for at, rule in rulebook.rules {
    if not drop.disturbs(curve, at) { continue }
    amount = drop.amount(curve, at)
    sources = rulebook.sources(at, source => drop.disturbs(curve, source))
    effects.push(Effect {
      rule: rule.name,
      amount,
      gain: amount.gain().times(Fraction.whole(rule.kind.weight)),
      sources: sources.map(source => rulebook.rules[source].name),
    })
  }

  effects.sort_with((a, b) => a.gain.compare(b.gain) < 0)
  effects
}

// A drop that starts before an earlier one has recovered starts from less income, so it recovers no
// later. That leaves only the outermost drops to list.
fn worse_off(findings: [Finding], end_of_range: Edge) -> List<Span> {
  var spans = List<Span>()
  for finding in findings {
    if spans.last() is some(outer) and finding.start.is_before(outer.end) { continue }
    spans.push(Span { start: finding.start, end: finding.recovery else end_of_range })
  }

  spans
}
