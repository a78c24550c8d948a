// The report that's for people to read.
import printf
import unicode
import ./analysis { Analysis, Finding }
import ./blame { Effect }
import ./current { Current }
import ./curve { Curve }
import ./drops { Change }
import ./fraction { Fraction }
import ./line { Line }
import ./offer { Offer }
import ./peak { Peak }
import ./span { Edge }

pub fn text_report(analysis: Analysis, shows_segments: Bool) -> Text {
  name = printf.replace_control_chars(analysis.household)
  drops = analysis.findings.size.with_noun("drop", "drops")
  var text = "{name}: {drops} for {analysis.curve.span}\n"
  for span in analysis.worse_off { text.add("  Worse off than on lower earnings: {span}\n") }

  last = analysis.curve.span.end.at
  if analysis.current is some(current) { text.add("\n{current_paragraph(current, last)}") }
  if analysis.offer is some(offer) { text.add("\n{offer_paragraph(offer, last)}") }
  for finding in analysis.findings { text.add("\n{paragraph(finding, last)}") }

  if shows_segments { text.add("\n{segment_table(analysis.curve)}") }
  text
}

fn current_paragraph(current: Current, last: Fraction) -> Text {
  (earnings, income) = (current.earnings.for_people(), current.income.for_people())
  var text = "  Now earning {earnings}, with a total income of {income}\n"
  for span in current.worse_off { text.add("    Worse off than now: {span}\n") }

  end = last.for_people()
  text + match current.safe_from {
    none => "    Income is lower than now at {end}, the end of the range.\n"
    some(_) if current.worse_off.is_empty() => "    No raise up to {end} loses money.\n"
    some(edge) => "    Every raise up to {end} is safe once earnings {passing(edge)}.\n"
  }
}

fn offer_paragraph(offer: Offer, last: Fraction) -> Text {
  var text = "  Offer of {offer.earnings.for_people()}\n"
  text.add(income_line(offer.income))
  text.add(effect_lines(offer.responsible, offer.offsetting))
  if offer.income.gain().sign() < 0 { text.add(recovery_line(offer.recovery, last)) }
  if offer.best is some(best) { text.add(best_line(best)) }
  text
}

fn paragraph(finding: Finding, last: Fraction) -> Text {
  var text = match finding.shape {
    :cliff => "  Cliff when earnings {passing(finding.start)}\n"
    :slope => {
      stretch = "from {finding.start.at.for_people()} to {finding.end.for_people()}"
      rate = finding.loss_rate() else panic("a slope has a length")
      "  Slope as earnings go {stretch}, losing {rate.for_people()} for each extra 1\n"
    }
  }

  text.add(income_line(finding.income))
  text.add(effect_lines(finding.responsible, finding.offsetting))
  text + recovery_line(finding.recovery, last)
}

fn income_line(income: Change) -> Text {
  gain = income.gain()
  match gain.sign() {
    0 => "    Total income stays at {income.before.for_people()}.\n"
    1 => "    Total income rises by {gain.for_people()}, {from_and_to(income)}.\n"
    else => "    Total income falls by {gain.negated().for_people()}, {from_and_to(income)}.\n"
  }
}

fn effect_lines(responsible: [Effect], offsetting: [Effect]) -> Text {
  var text = ""
  for effect in responsible {
    text.add("    {effect.rule} costs {effect.gain.negated().for_people()}: {cause(effect)}.\n")
  }

  for effect in offsetting {
    text.add("    {effect.rule} makes up {effect.gain.for_people()}: {cause(effect)}.\n")
  }

  text
}

fn recovery_line(recovery: Edge?, last: Fraction) -> Text {
  match recovery {
    some(edge) => "    Income recovers when earnings {passing(edge)}.\n"
    none => "    Income hasn't recovered by {last.for_people()}, the end of the range.\n"
  }
}

fn best_line(best: Peak) -> Text {
  side = match best.side {
    :at => "at"
    :below => "just below"
    :above => "just above"
  }

  (income, earnings) = (best.income.for_people(), best.earnings.for_people())
  "    Best up to the offer: {income}, when earnings are {side} {earnings}.\n"
}

fn passing(edge: Edge) -> Text {
  match edge.side {
    :below => "reach {edge.at.for_people()}"
    :above => "go above {edge.at.for_people()}"
  }
}

fn from_and_to(change: Change) -> Text {
  "from {change.before.for_people()} to {change.after.for_people()}"
}

fn cause(effect: Effect) -> Text {
  text = "it goes {from_and_to(effect.amount)}"
  if effect.sources.is_empty() {
    text
  } else {
    "{text}, and depends on {effect.sources.join(", ")}"
  }
}

fn segment_table(curve: Curve) -> Text {
  var rows: List<List<Text>> = [["  Segment", "Total income"]]
  for segment in curve.segments { rows.push(["  {segment.span}", formula(segment.income)]) }
  unicode.format_table(rows, [])
}

fn formula(line: Line) -> Text {
  (base, slope) = (line.intercept().for_people(), line.slope())
  match slope.sign() {
    0 => base
    1 => "{base} + {slope.for_people()} * earnings"
    else => "{base} - {slope.negated().for_people()} * earnings"
  }
}
