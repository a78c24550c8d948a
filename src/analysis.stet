// All that's reported about one household.
import ./curve { Curve }
import ./drops { Change, Drop, Shape, find_drops }
import ./fraction { Fraction }
import ./households { Household }
import ./recovery { find_recovery }
import ./rulebook { Rulebook }
import ./span { Edge, Span }
import ./translation { translate }

pub data Analysis {
  household: Text,
  curve: Curve,
  findings: List<Finding>,
  worse_off: List<Span>,  // The earnings that leave it with less than some lower earnings would.
}

pub data Finding {
  shape: Shape,
  start: Edge,
  end: Fraction,  // Where income stops falling, which for a cliff is where it starts.
  income: Change,
  responsible: List<Effect>,  // The rules that lower income, with the costliest first.
  offsetting: List<Effect>,   // The rules that raise it meanwhile.
  recovery: Edge?,
}

pub fn Finding.loss(self) -> Fraction { @income.gain().negated() }

// The income that's lost for each extra 1 earned, or none for a cliff.
pub fn Finding.loss_rate(self) -> Fraction? { @end.minus(@start.at).reciprocal()?.times(@loss()) }

pub data Effect {
  rule: Text,
  amount: Change,
  gain: Fraction,       // What that adds to income.
  sources: List<Text>,  // The rules that it depends on, and that change there too.
}

pub fn analyze(
  rulebook: Rulebook,
  household: Household,
  first: Fraction,
  last: Fraction,
) -> Analysis {
  require first.compare(last) <= 0

  curve = Curve.compose(translate(rulebook, household), first, last)
  var findings = List<Finding>()
  for drop in find_drops(curve) { findings.push(explain(drop, curve, rulebook)) }
  Analysis {
    household: household.name,
    worse_off: worse_off(findings, curve.span.end),
    curve,
    findings,
  }
}

fn explain(drop: Drop, curve: Curve, rulebook: Rulebook) -> Finding {
  proved require drop.is_in(curve)

  effects = effects_of(drop, curve, rulebook)
  span = curve.segments[drop.segment].span
  Finding {
    shape: drop.shape,
    start: drop.start(curve),
    end: if drop.shape == :cliff { span.start.at } else { span.end.at },
    income: drop.income(curve),
    responsible: effects.filter(effect => effect.gain.sign() < 0),
    offsetting: effects.filter(effect => effect.gain.sign() > 0),
    recovery: find_recovery(curve, drop),
  }
}

fn effects_of(drop: Drop, curve: Curve, rulebook: Rulebook) -> List<Effect> {
  var effects = List<Effect>()
  for at, rule in rulebook.rules {
    if not drop.disturbs(curve, at) { continue }
    amount = drop.amount(curve, at)
    sources = rulebook.sources(at, source => drop.disturbs(curve, source))
    effects.push(Effect {
      rule: rule.name,
      amount,
      gain: amount.gain().times(Fraction.whole(rule.kind.weight)),
      sources: sources.map(source => rulebook.rules[source].name),
    })
  }

  effects.sort_with((a, b) => a.gain.compare(b.gain) < 0)
  effects
}

// A drop that starts before an earlier one has recovered starts from less income, so it recovers no
// later. That leaves only the outermost drops to list.
fn worse_off(findings: [Finding], end_of_range: Edge) -> List<Span> {
  var spans = List<Span>()
  for finding in findings {
    if spans.last() is some(outer) and finding.start.is_before(outer.end) { continue }
    spans.push(Span { start: finding.start, end: finding.recovery else end_of_range })
  }

  spans
}
