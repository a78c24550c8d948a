import ./helpers { analysis_of, inputs_of, number }
import ./model { Sample }

// The report as the portal would read it.
fn read_back(sample: Sample) -> HouseholdEntry {
  inputs = inputs_of(sample)
  json.decode<Report>(json_report([inputs.analysis()], inputs.rulebook)).households[0]
}

// The first earnings within a bound, or some very close to it if it's exclusive.
fn just_inside(bound: Bound, direction: Int) -> Fraction {
  if bound.inclusive { return bound.earnings }
  bound.earnings.plus(number("{direction}/1{"0".repeat(48)}"))
}

fn LineEntry.at(self, earnings: Fraction) -> Fraction { @intercept.plus(@slope.times(earnings)) }

test "each segment's equations give the named rules' amounts, at both of its ends" (
  sample: Sample,
) {
  for segment in read_back(sample).segments {
    for earnings in [just_inside(segment.from, 1), just_inside(segment.to, -1)] {
      direct = sample.apply(earnings)
      expect segment.income.at(earnings) == direct.income
      for rule, amount in direct.amounts {
        expect segment.rules.get("r{rule}")?.at(earnings) == amount
      }
    }
  }
}

test "every finding and every warning is in the report, with its own numbers" (sample: Sample) {
  (analysis, entry) = (analysis_of(sample), read_back(sample))
  expect entry.segments.size == analysis.curve.segments.size
  expect entry.worse_off.map(it => (it.from, it.to))
    == analysis.worse_off.map(span => (lower_bound(span.start), upper_bound(span.end)))
  expect entry.drops.size == analysis.findings.size
  for at, finding in analysis.findings {
    drop = entry.drops[at]
    expect drop.shape == finding.shape and drop.bottom_at == finding.end
    expect drop.from == lower_bound(finding.start)
      and drop.recovery == finding.recovery.map(lower_bound)
    expect drop.income_before == finding.income.before and drop.income_after == finding.income.after
    expect drop.loss == drop.income_before.minus(drop.income_after)
    for (shown, effects) in [
      (drop.responsible, finding.responsible),
      (drop.offsetting, finding.offsetting),
    ] {
      expect shown.map(it => (it.rule, it.before, it.after, it.gain, it.depends_on))
        == effects.map(it => (it.rule, it.amount.before, it.amount.after, it.gain, it.sources))
    }
  }
}
