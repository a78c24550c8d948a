// The report that's for programs to read. Numbers are strings, since JSON has no exact fractions.
import json { Json }
import ./analysis { Analysis, Finding }
import ./blame { Effect }
import ./calculation { is_met }
import ./current { Current }
import ./curve { Segment }
import ./drops { Shape }
import ./fraction { Fraction }
import ./line { Line }
import ./offer { Offer }
import ./peak { Peak }
import ./ratio { Ratio }
import ./rulebook { Rulebook }
import ./span { Edge, Span }

data Report is Json { households: List<HouseholdEntry> }

data HouseholdEntry {
  household: Text,
  worse_off: List<Range>,
  drops: List<DropEntry>,
  segments: List<SegmentEntry>,
  current: CurrentEntry?,
  offer: OfferEntry?,
}

data Bound { earnings: Fraction, inclusive: Bool }
data Range { from: Bound, to: Bound }

data DropEntry {
  shape: Shape,
  from: Bound,
  bottom_at: Fraction,
  income_before: Fraction,
  income_after: Fraction,
  loss: Fraction,
  responsible: List<EffectEntry>,
  offsetting: List<EffectEntry>,
  recovery: Bound?,
}

DropEntry is Json { writes_null = true }

data CurrentEntry {
  earnings: Fraction,
  income: Fraction,
  worse_off: List<Range>,
  safe_from: Bound?,
}

CurrentEntry is Json { writes_null = true }

data OfferEntry {
  earnings: Fraction,
  income: Fraction,
  gain: Fraction,
  responsible: List<EffectEntry>,
  offsetting: List<EffectEntry>,
  recovery: Bound?,
  best: Peak?,
}

OfferEntry is Json { writes_null = true }

data EffectEntry {
  rule: Text,
  before: Fraction,
  after: Fraction,
  gain: Fraction,
  depends_on: List<Text>,
}

data SegmentEntry { from: Bound, to: Bound, income: LineEntry, rules: Map<Text, LineEntry> }
data LineEntry { intercept: Fraction, slope: Fraction }

pub fn json_report(analyses: [Analysis], rulebook: Rulebook) -> Text {
  households = analyses.map(analysis => HouseholdEntry {
    household: analysis.household,
    worse_off: analysis.worse_off.map(range),
    drops: analysis.findings.map(drop_entry),
    segments: analysis.curve.segments.map(segment => segment_entry(segment, rulebook)),
    current: analysis.current.map(current_entry),
    offer: analysis.offer.map(offer_entry),
  })

  json.encode(Report { households }) + "\n"
}

fn lower_bound(edge: Edge) -> Bound {
  claim every earnings: Ratio {
    edge.is_passed_by(earnings) == is_met(
      earnings,
      if result.inclusive { :at_least } else { :above },
      result.earnings.value(),
    )
  }

  Bound { earnings: edge.at, inclusive: edge.side == :below }
}

fn upper_bound(edge: Edge) -> Bound {
  claim every earnings: Ratio {
    edge.is_passed_by(earnings)
      != is_met(earnings, if result.inclusive { :at_most } else { :below }, result.earnings.value())
  }

  Bound { earnings: edge.at, inclusive: edge.side == :above }
}

fn range(span: Span) -> Range {
  Range { from: lower_bound(span.start), to: upper_bound(span.end) }
}

fn drop_entry(finding: Finding) -> DropEntry {
  DropEntry {
    shape: finding.shape,
    from: lower_bound(finding.start),
    bottom_at: finding.end,
    income_before: finding.income.before,
    income_after: finding.income.after,
    loss: finding.loss(),
    responsible: finding.responsible.map(effect_entry),
    offsetting: finding.offsetting.map(effect_entry),
    recovery: finding.recovery.map(lower_bound),
  }
}

fn current_entry(current: Current) -> CurrentEntry {
  CurrentEntry {
    earnings: current.earnings,
    income: current.income,
    worse_off: current.worse_off.map(range),
    safe_from: current.safe_from.map(lower_bound),
  }
}

fn offer_entry(offer: Offer) -> OfferEntry {
  OfferEntry {
    earnings: offer.earnings,
    income: offer.income.after,
    gain: offer.income.gain(),
    responsible: offer.responsible.map(effect_entry),
    offsetting: offer.offsetting.map(effect_entry),
    recovery: offer.recovery.map(lower_bound),
    best: offer.best,
  }
}

fn effect_entry(effect: Effect) -> EffectEntry {
  EffectEntry {
    rule: effect.rule,
    before: effect.amount.before,
    after: effect.amount.after,
    gain: effect.gain,
    depends_on: effect.sources,
  }
}

fn segment_entry(segment: Segment, rulebook: Rulebook) -> SegmentEntry {
  var rules = Map<Text, LineEntry>()
  for at, rule in rulebook.rules { rules[rule.name] = line_entry(segment.amounts[at]) }
  SegmentEntry {
    from: lower_bound(segment.span.start),
    to: upper_bound(segment.span.end),
    income: line_entry(segment.income),
    rules,
  }
}

fn line_entry(line: Line) -> LineEntry {
  claim every earnings: Ratio {
    result.intercept.value().plus(result.slope.value().times(earnings)).equals(line.value(earnings))
  } by {
    line.has_equation(result.slope.value(), result.intercept.value(), earnings)
  }

  LineEntry { intercept: line.intercept(), slope: line.slope() }
}
