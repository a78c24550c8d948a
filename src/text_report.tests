// These read the report in cents as a person would, and hold it to the exact one and to the rules.
import ./bands { Bands, in_quarters, quarters, quarters_per_cent, whole_cents }
import ./helpers { Inputs, inputs_of, number }
import ./model { Sample }
import ./overhang { find_overhang }
import ./pay { Pay }

// How a line ends if its figure is missed.
const missed_ending = ", but not at the next whole cent."

data Report { analysis: Analysis, in_cents: Precision }

fn report_on(inputs: Inputs) -> Report {
  analysis = inputs.analysis()
  overhang = find_overhang(analysis, inputs.calculation, inputs.rulebook, inputs.household)
  Report { analysis, in_cents: :cents(overhang) }
}

fn Report.exact_lines(self) -> List<Text> { lines_of(@analysis, :exact) }

fn Report.cents_lines(self) -> List<Text> { lines_of(@analysis, @in_cents) }

fn lines_of(analysis: Analysis, precision: Precision) -> List<Text> {
  text_report(analysis, false, precision).lines().map(line => copy line.trim())
}

type Hundredths = Int where 0 <= it <= 100

// The present earnings and the offer are those parts of the way through the sample's range.
fn with_pay(sample: Sample, parts: (Hundredths, Hundredths)) -> Report {
  first = number(sample.first_text())
  length = number(sample.last_text()).minus(first)
  pay = Pay {
    current: first.plus(length.times(number("{min(parts.0, parts.1)}%"))),
    offer: first.plus(length.times(number("{max(parts.0, parts.1)}%"))),
  }

  report_on(inputs_of(sample, pay))
}

data Reading { figures: List<Fraction>, words: List<Text> }

// A line's figures, and its other words but for `missed_ending`. "earnings = 5" counts as a range
// from 5 to 5.
fn read_line(line: Str) -> Reading {
  var figures = List<Fraction>(), words = List<Text>(), follows_figure = false
  for word in line.replace("less than 0.01", "0").replace(missed_ending, ".").words() {
    found = Fraction.read(word.replace(",", "").trim_suffix(".").trim_suffix(":"))
    match found {
      none => if word is not "<" | "<=" | "=" { words.push(word) }
      some(part) if follows_figure => {
        whole = figures.pop() else panic("it follows a figure")
        figures.push(if whole.sign() < 0 { whole.minus(part) } else { whole.plus(part) })
      }
      some(value) => figures.push(value)
    }

    follows_figure = found is not none
  }

  if line.contains("earnings = ") { figures.push(figures[figures.size - 1]) }
  Reading { figures, words }
}

fn distance(a: Fraction, b: Fraction) -> Fraction {
  if a.compare(b) < 0 { b.minus(a) } else { a.minus(b) }
}

fn is_whole_cents(amount: Fraction) -> Bool {
  amount.times(number("100")).denominator.to_int() == some(1)
}

// What's asked of a figure, besides being less than a cent from the exact one.
type Rounding = exact | nearest_cent | whole_cent | whole_cent_or_exact

fn starts_with_any(line: Str, openings: [Str]) -> Bool {
  openings.any(opening => line.starts_with(opening))
}

// `position` counts the line's figures from 0.
fn rounding_of(line: Str, position: Int) -> Rounding {
  is_rate = line.starts_with("Slope") and position == 2  // It follows the slope's two ends.
  is_pay = starts_with_any(line, ["Now earning", "Offer of"]) and position == 0
  is_best_earnings = line.starts_with("Best") and position == 1  // They follow the best's income.
  is_promise = starts_with_any(line, ["Income recovers", "Income is lower", "Every raise"])
  is_edge = starts_with_any(line, ["Ada:", "Worse off", "No raise", "Cliff", "Income hasn't"])
  if is_rate { return :exact }
  if is_pay or is_best_earnings or is_promise { return :whole_cent_or_exact }
  if is_edge { :whole_cent } else { :nearest_cent }
}

test "in cents, the lines are the same, and no figure is a cent away from the exact one" (
  sample: Sample,
  parts: (Hundredths, Hundredths),
) {
  report = with_pay(sample, parts)
  (exact_lines, lines) = (report.exact_lines(), report.cents_lines())
  expect lines.size == exact_lines.size
  for row, line in lines {
    (exact, shown) = (read_line(exact_lines[row]), read_line(line))
    expect shown.words == exact.words and shown.figures.size == exact.figures.size
    for at, value in shown.figures {
      error = distance(value, exact.figures[at])
      expect error.compare(number("0.01")) < 0
      match rounding_of(line, at) {
        :exact => expect error.sign() == 0
        :whole_cent_or_exact => expect is_whole_cents(value) or error.sign() == 0
        :whole_cent => expect is_whole_cents(value)
        :nearest_cent => expect is_whole_cents(value) and error.compare(number("0.005")) <= 0
      }
    }
  }
}

fn range_has(line: Str, earnings: Fraction) -> Bool {
  [low, high] = read_line(line).figures else panic("a range has two ends")
  (from_low, to_high) = (earnings.compare(low), high.compare(earnings))
  (from_low > 0 or (from_low == 0 and not line.contains("< earnings")))
    and (to_high > 0 or (to_high == 0 and not line.contains("earnings < ")))
}

// The whole cents in the range that are next to where any segment or warning starts or ends.
fn cents_near_edges(analysis: Analysis) -> List<Fraction> {
  var spans = analysis.curve.segments.map(segment => segment.span) + analysis.worse_off
  if analysis.current is some(current) { spans.extend(current.worse_off) }
  spans
    .flat_map(span => [span.start.at, span.end.at])
    .map(earnings => Precision.cents(none).amount(earnings))
    .flat_map(cent => [cent.minus(number("0.01")), cent, cent.plus(number("0.01"))])
    .filter(cent => analysis.curve.span.includes(cent))
}

test "in cents, a whole cent is shown as worse off exactly when it is" (
  sample: Sample,
  parts: (Hundredths, Hundredths),
) {
  report = with_pay(sample, parts)
  now = sample.apply(report.analysis.current?.earnings else panic("it was asked for"))
  lines = report.cents_lines()
  than_lower = lines.filter(line => line.starts_with("Worse off than on lower"))
  than_now = lines.filter(line => line.starts_with("Worse off than now"))
  for cent in cents_near_edges(report.analysis) {
    loses = cent.compare(now.earnings) > 0 and sample.apply(cent).income.compare(now.income) < 0
    expect than_now.any(line => range_has(line, cent)) == loses
    expect than_lower.any(line => range_has(line, cent))
      == report.analysis.worse_off.any(span => span.includes(cent))
  }
}

// A drop or a losing offer.
data Fall { start: Edge, income_before: Fraction, recovery: Edge }

// Those that recover, in the report's order.
fn recovering_falls(analysis: Analysis) -> List<Fall> {
  offer = analysis.offer else panic("it was asked for")
  var falls = analysis.findings.filter_map(it => {
    Fall { start: it.start, income_before: it.income.before, recovery: try it.recovery }
  })

  if offer.recovery is some(recovery) {
    start = Edge.below(offer.earnings)
    falls.insert(0, Fall { start, income_before: offer.income.before, recovery })
  }

  falls
}

test "in cents, the rules give the income back at a recovery, and not a cent sooner" (
  sample: Sample,
  parts: (Hundredths, Hundredths),
) {
  report = with_pay(sample, parts)
  falls = recovering_falls(report.analysis)
  lines = report.cents_lines().filter(line => line.starts_with("Income recovers"))
  expect lines.size == falls.size
  for at, fall in falls {
    shown = read_line(lines[at]).figures[0]
    if shown == fall.recovery.at { continue }  // The tests of the analysis cover an exact figure.

    first = if lines[at].contains("go above") { shown.plus(number("0.01")) } else { shown }
    expect sample.apply(first).income.compare(fall.income_before) >= 0
    sooner = first.minus(number("0.01"))
    if fall.start.is_before(Edge.above(sooner)) {
      expect sample.apply(sooner).income.compare(fall.income_before) < 0
    }
  }
}

fn line_starting(lines: [Text], words: Str) -> Text {
  lines.first_where(line => line.starts_with(words)) else panic("no line starts with {words}")
}

// The nearest whole cent that's less than a cent from the place, with no jump in between.
fn cent_for(bands: Bands, place: Int) -> Int? {
  whole_cents
    .filter(
      cent => (cent - place).abs() < quarters_per_cent and not bands.jumps_between(cent, place)
    )
    .min_by(cent => ((cent - place).abs(), -cent.abs()))
}

test "in cents, pay is never across a jump from where it really is" (bands: Bands) {
  for pay in bands.first()..=bands.last() {
    lines = report_on(bands.inputs(pay, pay)).cents_lines()
    for words in ["Now earning", "Offer of"] {
      expect read_line(line_starting(lines, words)).figures[0]
        == quarters(cent_for(bands, pay) else pay)
    }
  }
}

// The figure that sends someone who is paid in whole cents to the best's side of every jump.
fn figure_for(bands: Bands, best: Peak) -> Int? {
  place = in_quarters(best.earnings)
  match best.side {
    :at => cent_for(bands, place)
    :below => {
      cent = (place - 1).floor_div(quarters_per_cent) * quarters_per_cent
      jumps = bands.jumps_between(cent, place - 1) or bands.jump_leaving(place - 1) != 0
      if jumps { none } else { cent + quarters_per_cent }
    }
    :above => {
      cent = (place + 1).ceil_div(quarters_per_cent) * quarters_per_cent
      jumps = bands.jump_reaching(place + 1) != 0 or bands.jumps_between(place + 1, cent)
      if jumps { none } else { cent - quarters_per_cent }
    }
  }
}

// Raises from the start of the range to each place in it, and from there to the end.
fn raises(bands: Bands) -> List<Report> {
  (first, last) = (bands.first(), bands.last())
  var found = List<Report>()
  for pay in first + 1..last {
    found.extend([report_on(bands.inputs(first, pay)), report_on(bands.inputs(pay, last))])
  }

  found
}

test "in cents, the best is within the raise, and not across a jump unless it says so" (
  bands: Bands,
) {
  set_time_limit(120s)
  for report in raises(bands) {
    best = report.analysis.offer?.best else continue
    lines = report.cents_lines()
    line = line_starting(lines, "Best")
    (shown, place) = (read_line(line).figures[1], figure_for(bands, best))
    expect shown == (place.map(quarters) else best.earnings)
    expect line.ends_with(missed_ending) == (place is none)
    expect not line_starting(report.exact_lines(), "Best").ends_with(missed_ending)

    // What someone would ask to be paid, having read that line.
    asked = match best.side {
      :below if place is not none => shown.minus(number("0.01"))
      :above if place is not none => shown.plus(number("0.01"))
      else => shown
    }

    expect read_line(line_starting(lines, "Now")).figures[0].compare(asked) <= 0
    expect read_line(line_starting(lines, "Offer")).figures[0].compare(asked) >= 0
  }
}

// The first whole cent in the range that does what the line says, with its last figure.
fn first_cent_meeting(line: Str, bands: Bands) -> Fraction? {
  threshold = read_line(line).figures.last() else panic("it has a figure")
  bands.cents_in_range()
    .map(quarters)
    .first_where(cent => cent.compare(threshold) >= Int(line.contains("go above")))
}

test "in cents, the first whole cent that meets a recovery is enough, unless it says not" (
  bands: Bands,
) {
  set_time_limit(120s)
  for report in raises(bands) {
    lines = report.cents_lines().filter(line => line.starts_with("Income recovers"))
    for at, fall in recovering_falls(report.analysis) {
      first = first_cent_meeting(lines[at], bands)
      is_short = first is some(cent) and bands.income(cent).compare(fall.income_before) < 0
      expect lines[at].ends_with(missed_ending) == is_short

      shown = read_line(lines[at]).figures[0]
      expect if is_short or first is none {
        shown == fall.recovery.at
      } else {
        is_whole_cents(shown)
      }
    }

    expect not report.exact_lines().any(line => line.ends_with(missed_ending))
  }
}

test "in cents, some raises are as safe as it says, and no whole cent among them loses" (
  bands: Bands,
) {
  for pay in bands.first()..bands.last() {
    report = report_on(bands.inputs(pay, pay))
    line = report.cents_lines().first_where(it => it.starts_with("Every")) else continue
    [end, start] = read_line(line).figures else panic("it has two figures")
    expect end.compare(start) >= Int(line.contains("go above"))

    first = first_cent_meeting(line, bands) else {
      expect report.exact_lines().has(line)
      continue
    }

    expect is_whole_cents(start) and is_whole_cents(end)
    for cent in whole_cents.map(quarters) {
      if first.compare(cent) <= 0 and cent.compare(end) <= 0 {
        expect bands.income(cent).compare(bands.income(quarters(pay))) >= 0
      }
    }
  }
}
