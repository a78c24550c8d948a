import ./helpers { analysis_for, analysis_of, number }
import ./model { Outcome, Sample }
import ./peak { Approach, Peak }

fn findings(rules: Str) -> List<Finding> { analysis_for(rules, "0", "1000").findings }

fn outline(effects: [Effect]) -> List<Text> { effects.map(effect => "{effect.rule} {effect.gain}") }

fn ranges(rules: Str) -> List<Text> {
  analysis_for(rules, "0", "1000").worse_off.map(span => "{span}")
}

test "a cliff is blamed on the rules that cost money there, with the costliest first" {
  rules = """
    benefit steady
      add 500 - 10% * earnings
    benefit lost
      add 30 if earnings < 100
    tax levy
      add 50 if earnings >= 100
    tax clawback
      add 10% of lost
    measure unpaid
      add 99 if earnings < 100
    """
  [cliff] = findings(rules) else panic("there's one drop")
  expect outline(cliff.responsible) == ["levy -50", "lost -30"]
  expect outline(cliff.offsetting) == ["clawback 3"]
}

test "a slope is blamed on each rule that takes part of the raise" {
  rules =
    "benefit a\nadd 80\nwithdraw 80% of earnings\ntax b\nadd 30% of earnings\nbenefit c\nadd 9"
  [slope] = findings(rules) else panic("there's one drop")
  expect "{slope.start.at} to {slope.end}" == "0 to 100"
  expect outline(slope.responsible) == ["a -80", "b -30"]
}

test "a lost benefit names the one behind it that ran out" {
  rules = """
    benefit meals
      add 40 + extra
      only if passport > 0
    measure passport
      add 1 if cash > 0
    benefit cash
      add 50
      withdraw 50% of earnings
    measure extra
      add 2
    """
  expect findings(rules)[0].responsible[0].sources == ["passport", "cash"]
}

test "a lost benefit names the one behind it that was withdrawn past a threshold" {
  rules = """
    benefit meals
      add 40
      only if cash > 20
    benefit cash
      add 50
      withdraw 50% of earnings
    """
  expect findings(rules)[0].responsible[0].sources == ["cash"]
}

test "a rule isn't said to depend on a change that doesn't reach it" {
  rules = "tax a\nadd 2 * earnings + b\nmeasure b\nadd 1 if c >= 0\nmeasure c\nadd earnings"
  expect findings(rules)[0].responsible[0].sources == []
}

test "a range in which the household is worse off takes in the drops inside it" {
  rules = "benefit a\nadd 50 if earnings <= 100\nadd 5 if earnings < 120\nadd 700 if earnings < 400"
  expect ranges(rules) == ["100 < earnings < 155", "400 <= earnings <= 1,000"]
}

test "one point may be all that's safe, or all that's worse" {
  expect ranges("benefit a\nadd 50 if earnings < 100\nadd 5 if earnings <= 150")
    == ["100 <= earnings < 150", "150 < earnings < 155"]
  expect ranges("tax a\nadd 5 if earnings = 100") == ["earnings = 100"]
}

test "a jump that recovers and then falls at once begins a range of its own" {
  rules = "benefit a\nadd 50 if earnings < 100\nadd 400 - 2 * earnings if earnings > 120 and earnings < 130"
  expect ranges(rules) == ["100 <= earnings <= 120", "120 < earnings < 280"]
}

// Both are far smaller than any segment or loss that the sample rules can make.
const small = "0.000000000000000000000001"
const tiny = "0.000000000000000000000000000000000000000000000001"

// A grid over the range, and the earnings at each end of a segment or a recovery and `step` from
// it.
fn probes(analysis: Analysis, step: Str) -> List<Fraction> {
  var marks = analysis.curve.segments.map(segment => segment.span.end.at)
  marks.push(analysis.curve.span.start.at)
  marks.extend(analysis.findings.filter_map(finding => finding.recovery?.at))
  if analysis.current is some(current) {
    marks.push(current.earnings)
    for span in current.worse_off { marks.extend([span.start.at, span.end.at]) }
  }

  if analysis.offer is some(offer) { marks.push(offer.earnings) }
  for halves in -2..=16 { marks.push(number("{halves}/2")) }

  var points = Set<Fraction>()
  for mark in marks {
    points.extend([mark.minus(number(step)), mark, mark.plus(number(step))])
  }

  points.keys().filter(point => is_inside(point, analysis.curve.span))
}

fn is_inside(point: Fraction, span: Span) -> Bool {
  (from_start, from_end) = (point.compare(span.start.at), point.compare(span.end.at))
  (from_start > 0 or (from_start == 0 and span.start.side == :below))
    and (from_end < 0 or (from_end == 0 and span.end.side == :above))
}

fn is_close(a: Fraction, b: Fraction) -> Bool {
  a.minus(b).compare(number(small)) < 0 and b.minus(a).compare(number(small)) < 0
}

test "the segments give what applying the rules directly does" (sample: Sample) {
  analysis = analysis_of(sample)
  expect analysis.curve.span
    == Span.through(number(sample.first_text()), number(sample.last_text()))
  for earnings in probes(analysis, small) {
    direct = sample.apply(earnings)
    segments = analysis.curve.segments.filter(segment => is_inside(earnings, segment.span))
    expect segments.size == 1
    expect segments[0].income.at(earnings) == direct.income
    expect segments[0].amounts.map(line => line.at(earnings))
      == List.filled_by(sample.rules.size, position => direct.amounts[sample.rule_at(position)])
  }
}

test "a household is warned exactly where lower earnings would leave it with more" (
  sample: Sample,
) {
  analysis = analysis_of(sample)
  others = probes(analysis, tiny).map(earnings => sample.apply(earnings))
  for earnings in probes(analysis, small) {
    income = sample.apply(earnings).income
    is_worse_off =
      others.any(other => other.earnings.compare(earnings) < 0 and other.income.compare(income) > 0)
    expect analysis.worse_off.count(span => is_inside(earnings, span)) == Int(is_worse_off)
  }
}

// The rule's effects. It has to be blamed once if `direction` is below 0, and credited once if it's
// above, and otherwise isn't listed.
fn checked_effects(
  rule: Int,
  direction: Int,
  responsible: [Effect],
  offsetting: [Effect],
) -> List<Effect> {
  blamed = responsible.filter(effect => effect.rule == "r{rule}")
  credited = offsetting.filter(effect => effect.rule == "r{rule}")
  expect blamed.size == Int(direction < 0) and credited.size == Int(direction > 0)
  blamed + credited
}

test "each drop shows what every rule costs or gives there" (sample: Sample) {
  for finding in analysis_of(sample).findings {
    at = finding.start.at
    (low, high) = match (finding.shape, finding.start.side) {
      (:slope, _) => (at.plus(number(tiny)), finding.end.minus(number(tiny)))
      (:cliff, :below) => (at.minus(number(tiny)), at)
      (:cliff, :above) => (at, at.plus(number(tiny)))
    }

    (before, after) = (sample.apply(low), sample.apply(high))
    expect is_close(finding.income.before, before.income)
      and is_close(finding.income.after, after.income)
    expect after.income.compare(before.income) < 0

    for rule in 0..sample.rules.size {
      gain = after.gains[rule].minus(before.gains[rule])
      direction = if is_close(gain, Fraction.whole(0)) { 0 } else { gain.sign() }
      own = checked_effects(rule, direction, finding.responsible, finding.offsetting)
      expect own.all(effect => is_close(effect.gain, gain))
    }
  }
}

// Earnings close to where the drop starts, in its slope's segment or the two that meet at its
// cliff.
fn earnings_around(finding: Finding, curve: Curve) -> List<Fraction> {
  (at, step) = (finding.start.at, number(tiny))
  nearby = [-2, -1, 0, 1, 2].map(steps => at.plus(step.times(Fraction.whole(steps))))
  if finding.shape == :slope { return nearby.filter(point => point.compare(at) > 0) }

  sides = curve.segments
    .map(segment => segment.span)
    .filter(span => span.start == finding.start or span.end == finding.start)
  nearby.filter(point => sides.any(span => is_inside(point, span)))
}

// The rules that lead to the effect's own, and that aren't the same in all the outcomes.
fn changing_sources(sample: Sample, effect: Effect, outcomes: [Outcome]) -> List<Text> {
  rule = effect.rule.trim_prefix("r").to_int() else panic("a sample's rules are numbered")

  // A sample's rules only mention earlier ones.
  var reached: List<Int> = [rule]
  for source in reverse 0..rule {
    changes = outcomes.any(outcome => outcome.amounts[source] != outcomes[0].amounts[source])
    if changes and reached.any(user => sample.mentions(user, source)) { reached.push(source) }
  }

  reached[1..].map(source => "r{source}").sorted()
}

test "an effect depends on just the changing rules that lead to it" (sample: Sample) {
  analysis = analysis_of(sample)
  for finding in analysis.findings {
    outcomes = earnings_around(finding, analysis.curve).map(earnings => sample.apply(earnings))
    for effect in finding.responsible + finding.offsetting {
      expect effect.sources.sorted() == changing_sources(sample, effect, outcomes)
    }
  }
}

test "a drop always has a rule to blame, and the effects add up to its loss" (sample: Sample) {
  for finding in analysis_of(sample).findings {
    var change = finding.end.minus(finding.start.at)
    for effect in finding.responsible + finding.offsetting { change = change.plus(effect.gain) }
    expect change.negated() == finding.loss() and not finding.responsible.is_empty()
  }
}

test "the costliest rule is always named first" (sample: Sample) {
  for finding in analysis_of(sample).findings {
    gains = finding.responsible.map(effect => effect.gain)
    for at in 1..gains.size { expect gains[at - 1].compare(gains[at]) <= 0 }
  }
}

test "income is short from a drop until its recovery, and is back there" (sample: Sample) {
  analysis = analysis_of(sample)
  outcomes = probes(analysis, tiny).map(earnings => sample.apply(earnings))
  for finding in analysis.findings {
    stretch = Span { start: finding.start, end: finding.recovery else analysis.curve.span.end }
    short = outcomes.filter(outcome => is_inside(outcome.earnings, stretch))
    expect not short.is_empty()
    expect short.all(outcome => outcome.income.compare(finding.income.before) < 0)

    edge = finding.recovery else continue
    earnings = if edge.side == :below { edge.at } else { edge.at.plus(number(tiny)) }
    expect sample.apply(earnings).income.compare(finding.income.before) >= 0
  }
}

// The middle and the ends of each segment. Slips are likeliest at the ends.
fn landmarks(curve: Curve) -> List<Fraction> {
  var found: List<Fraction> = [curve.span.start.at]
  for segment in curve.segments {
    (start, end) = (segment.span.start.at, segment.span.end.at)
    found.extend([start.plus(end).times(number("1/2")), end])
  }

  found.dedup()
  found
}

test "a raise is listed as worse than now exactly when the rules leave less" (sample: Sample) {
  set_time_limit(120s)
  for earnings in landmarks(analysis_of(sample).curve) {
    check_raises_from(sample.apply(earnings), sample)
  }
}

fn check_raises_from(now: Outcome, sample: Sample) {
  analysis = analysis_of(sample, Pay { current: now.earnings })
  current = analysis.current else panic("it was asked for")
  expect current.earnings == now.earnings and current.income == now.income
  for earnings in probes(analysis, small) {
    loses =
      earnings.compare(now.earnings) > 0 and sample.apply(earnings).income.compare(now.income) < 0
    expect current.worse_off.count(span => is_inside(earnings, span)) == Int(loses)
  }

  ranges = current.worse_off
  for at in 1..ranges.size { expect ranges[at - 1].end.is_before(ranges[at].start) }
  if sample.apply(number(sample.last_text())).income.compare(now.income) < 0 {
    expect current.safe_from is none
  } else {
    expect current.safe_from == (ranges.last()?.end else Edge.below(now.earnings))
  }
}

// An analysis with an offer, and what the rules give now and at that offer.
fn with_offer(sample: Sample, picks: (u8, u8)) -> (Analysis, Offer, Outcome, Outcome) {
  choices = landmarks(analysis_of(sample).curve)
  (a, b) = (choices[picks.0 % choices.size], choices[picks.1 % choices.size])
  (low, high) = if a.compare(b) <= 0 { (a, b) } else { (b, a) }
  analysis = analysis_of(sample, Pay { current: low, offer: high })
  offer = analysis.offer else panic("it was asked for")
  (analysis, offer, sample.apply(low), sample.apply(high))
}

test "an offer lists the rules that differ, and they add up to its gain" (
  sample: Sample,
  picks: (u8, u8),
) {
  (_, offer, now, offered) = with_offer(sample, picks)
  expect offer.earnings == offered.earnings
  expect offer.income == Change { before: now.income, after: offered.income }
  for rule in 0..sample.rules.size {
    gain = offered.gains[rule].minus(now.gains[rule])
    amount = Change { before: now.amounts[rule], after: offered.amounts[rule] }
    own = checked_effects(rule, gain.sign(), offer.responsible, offer.offsetting)
    expect own.all(effect => effect.gain == gain and effect.amount == amount)
  }

  effects = offer.responsible + offer.offsetting
  var total = offered.earnings.minus(now.earnings)
  for at, effect in effects {
    expect at == 0 or effects[at - 1].gain.compare(effect.gain) <= 0
    expect effect.sources.sorted() == changing_sources(sample, effect, [now, offered])
    total = total.plus(effect.gain)
  }

  expect total == offer.income.gain()
}

test "a losing offer recovers where income is first back to the present one" (
  sample: Sample,
  picks: (u8, u8),
) {
  (analysis, offer, now, offered) = with_offer(sample, picks)
  if offered.income.compare(now.income) >= 0 {
    expect offer.recovery is none
    return
  }

  back = probes(analysis, tiny)
    .filter(earnings => earnings.compare(offered.earnings) > 0)
    .filter(earnings => sample.apply(earnings).income.compare(now.income) >= 0)
  edge = offer.recovery else {
    expect back.is_empty()
    return
  }

  earnings = if edge.side == :below { edge.at } else { edge.at.plus(number(tiny)) }
  expect back.has(earnings) and back.all(other => other.compare(earnings) >= 0)
}

test "the best up to an offer is the first of the highest incomes" (
  sample: Sample,
  picks: (u8, u8),
) {
  (analysis, offer, now, offered) = with_offer(sample, picks)
  stretch = Span.through(now.earnings, offered.earnings)
  var marks = analysis.curve.segments.map(segment => segment.span.end.at)
  marks.extend([now.earnings, offered.earnings])
  marks.sort_with((a, b) => a.compare(b) < 0)

  // In order of preference. Two points on the way to an edge give the exact amount approached.
  var places = List<Peak>()
  for mark in marks {
    for (side, step) in [(Approach.at, "0"), (Approach.below, "-{tiny}"), (Approach.above, tiny)] {
      near = mark.plus(number(step))
      if not is_inside(near, stretch) { continue }
      (first, second) = (sample.apply(near).income, sample.apply(near.plus(number(step))).income)
      places.push(Peak { earnings: mark, side, income: first.plus(first).minus(second) })
    }
  }

  highest =
    places.first_where(place => places.all(other => other.income.compare(place.income) <= 0))
  expect offer.best == if highest?.income == offered.income { none } else { highest }

  limit = offer.best?.income else offered.income
  for earnings in probes(analysis, small).filter(point => is_inside(point, stretch)) {
    expect sample.apply(earnings).income.compare(limit) <= 0
  }
}
