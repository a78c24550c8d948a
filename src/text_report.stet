// The report that's for people to read.
import printf
import unicode
import ./analysis { Analysis, Finding }
import ./blame { Effect }
import ./current { Current }
import ./curve { Curve }
import ./drops { Change }
import ./fraction { Fraction }
import ./line { Line }
import ./offer { Offer }
import ./peak { Peak }
import ./precision { Aim, Precision }
import ./span { Edge, Span }

pub fn text_report(analysis: Analysis, shows_segments: Bool, precision: Precision) -> Text {
  curve = analysis.curve
  name = printf.replace_control_chars(analysis.household)
  drops = analysis.findings.size.with_noun("drop", "drops")
  var text = "{name}: {drops} for {precision.span(curve.span)}\n"
  for span in analysis.worse_off {
    text.add("  Worse off than on lower earnings: {precision.span(span)}\n")
  }

  if analysis.current is some(current) {
    text.add("\n{current_paragraph(current, curve, precision)}")
  }

  if analysis.offer is some(offer) { text.add("\n{offer_paragraph(offer, curve, precision)}") }
  for finding in analysis.findings { text.add("\n{drop_paragraph(finding, curve, precision)}") }

  if shows_segments { text.add("\n{segment_table(curve)}") }
  text
}

fn current_paragraph(current: Current, curve: Curve, precision: Precision) -> Text {
  end = curve.span.end
  earnings = precision.earnings(current.earnings, curve).for_people()
  income = figure(current.income, precision)
  var text = "  Now earning {earnings}, with a total income of {income}\n"
  for span in current.worse_off { text.add("    Worse off than now: {precision.span(span)}\n") }

  text + match current.safe_from {
    none => {
      last = precision.losing_end(end, current.worse_off)
      "    Income is lower than now at {last.for_people()}, the end of the range.\n"
    }
    some(_) if current.worse_off.is_empty() =>
      "    No raise up to {precision.edge(end).at.for_people()} loses money.\n"
    some(start) => {
      safe = precision.safe_raises(Span { start, end })
      "    Every raise up to {safe.end.at.for_people()} is safe once earnings {passing(safe.start)}.\n"
    }
  }
}

fn offer_paragraph(offer: Offer, curve: Curve, precision: Precision) -> Text {
  var text = "  Offer of {precision.earnings(offer.earnings, curve).for_people()}\n"
  text.add(income_line(offer.income, precision))
  text.add(effect_lines(offer.responsible, offer.offsetting, precision))
  if offer.income.gain().sign() < 0 {
    text.add(recovery_line(offer.recovery, offer.income.before, curve, precision))
  }

  if offer.best is some(best) { text.add(best_line(best, curve, precision)) }
  text
}

fn drop_paragraph(finding: Finding, curve: Curve, precision: Precision) -> Text {
  var text = match finding.shape {
    :cliff => "  Cliff when earnings {passing(precision.edge(finding.start))}\n"
    :slope => {
      stretch = "from {figure(finding.start.at, precision)} to {figure(finding.end, precision)}"
      rate = finding.loss_rate() else panic("a slope has a length")
      "  Slope as earnings go {stretch}, losing {rate.for_people()} for each extra 1\n"
    }
  }

  text.add(income_line(finding.income, precision))
  text.add(effect_lines(finding.responsible, finding.offsetting, precision))
  text + recovery_line(finding.recovery, finding.income.before, curve, precision)
}

fn income_line(income: Change, precision: Precision) -> Text {
  gain = income.gain()
  match gain.sign() {
    0 => "    Total income stays at {figure(income.before, precision)}.\n"
    1 =>
      "    Total income rises by {difference(gain, precision)}, {from_and_to(income, precision)}.\n"
    else => {
      loss = difference(gain.negated(), precision)
      "    Total income falls by {loss}, {from_and_to(income, precision)}.\n"
    }
  }
}

fn effect_lines(responsible: [Effect], offsetting: [Effect], precision: Precision) -> Text {
  var text = ""
  for effect in responsible {
    cost = difference(effect.gain.negated(), precision)
    text.add("    {effect.rule} costs {cost}: {cause(effect, precision)}.\n")
  }

  for effect in offsetting {
    gain = difference(effect.gain, precision)
    text.add("    {effect.rule} makes up {gain}: {cause(effect, precision)}.\n")
  }

  text
}

fn recovery_line(recovery: Edge?, level: Fraction, curve: Curve, precision: Precision) -> Text {
  match recovery {
    some(edge) => {
      aim = precision.recovery(edge, level, curve)
      "    Income recovers when earnings {passing(aim.shown)}{ending_if_missed(aim)}.\n"
    }
    none => {
      last = precision.edge(curve.span.end).at
      "    Income hasn't recovered by {last.for_people()}, the end of the range.\n"
    }
  }
}

fn best_line(best: Peak, curve: Curve, precision: Precision) -> Text {
  side = match best.side {
    :at => "at"
    :below => "just below"
    :above => "just above"
  }

  income = figure(best.income, precision)
  aim = precision.peak_earnings(best, curve)
  place = "{side} {aim.shown.for_people()}"
  "    Best up to the offer: {income}, when earnings are {place}{ending_if_missed(aim)}.\n"
}

fn ending_if_missed<T>(aim: Aim<T>) -> Str {
  if aim.is_missed { ", but not at the next whole cent" } else { "" }
}

fn passing(edge: Edge) -> Text {
  match edge.side {
    :below => "reach {edge.at.for_people()}"
    :above => "go above {edge.at.for_people()}"
  }
}

fn from_and_to(change: Change, precision: Precision) -> Text {
  "from {figure(change.before, precision)} to {figure(change.after, precision)}"
}

fn cause(effect: Effect, precision: Precision) -> Text {
  text = "it goes {from_and_to(effect.amount, precision)}"
  if effect.sources.is_empty() {
    text
  } else {
    "{text}, and depends on {effect.sources.join(", ")}"
  }
}

fn figure(amount: Fraction, precision: Precision) -> Text { precision.amount(amount).for_people() }

// The size of a loss or a gain, which is more than 0, and mustn't read as none.
fn difference(size: Fraction, precision: Precision) -> Text {
  shown = precision.amount(size)
  if shown.sign() == 0 { "less than 0.01" } else { shown.for_people() }
}

fn segment_table(curve: Curve) -> Text {
  var rows: List<List<Text>> = [["  Segment", "Total income"]]
  for segment in curve.segments { rows.push(["  {segment.span}", formula(segment.income)]) }
  unicode.format_table(rows, [])
}

fn formula(line: Line) -> Text {
  (base, slope) = (line.intercept().for_people(), line.slope())
  match slope.sign() {
    0 => base
    1 => "{base} + {slope.for_people()} * earnings"
    else => "{base} - {slope.negated().for_people()} * earnings"
  }
}
