// These read the report in cents as a person would, and hold it to the exact one and to the rules.
import ./bands { Bands, quarters }
import ./helpers { analysis_of, number }
import ./model { Sample }
import ./pay { Pay }

const caveat = ", but not at the next whole cent."

type Hundredths = Int where 0 <= it <= 100

// The present earnings and the offer are those parts of the way through the sample's range.
fn with_pay(sample: Sample, parts: (Hundredths, Hundredths)) -> Analysis {
  first = number(sample.first_text())
  length = number(sample.last_text()).minus(first)
  analysis_of(sample, Pay {
    current: first.plus(length.times(number("{min(parts.0, parts.1)}%"))),
    offer: first.plus(length.times(number("{max(parts.0, parts.1)}%"))),
  })
}

fn lines_of(analysis: Analysis, precision: Precision) -> List<Text> {
  text_report(analysis, false, precision).lines().map(line => copy line.trim())
}

// A line's figures, and its other words but for the caveat. "earnings = 5" counts as a range from 5
// to 5.
fn read_line(line: Str) -> (List<Fraction>, List<Text>) {
  var figures = List<Fraction>(), words = List<Text>(), follows_figure = false
  for word in line.replace("less than 0.01", "0").replace(caveat, ".").words() {
    found = Fraction.read(word.replace(",", "").trim_suffix(".").trim_suffix(":"))
    match found {
      none => if word is not "<" | "<=" | "=" { words.push(word) }
      some(part) if follows_figure => {
        whole = figures.pop() else panic("it follows a figure")
        figures.push(if whole.sign() < 0 { whole.minus(part) } else { whole.plus(part) })
      }
      some(value) => figures.push(value)
    }

    follows_figure = found is not none
  }

  if line.contains("earnings = ") { figures.push(figures[figures.size - 1]) }
  (figures, words)
}

fn distance(a: Fraction, b: Fraction) -> Fraction {
  if a.compare(b) < 0 { b.minus(a) } else { a.minus(b) }
}

fn is_whole_cents(amount: Fraction) -> Bool {
  amount.times(number("100")).denominator.to_int() == some(1)
}

test "in cents, the lines are the same, and no figure is a cent away from the exact one" (
  sample: Sample,
  parts: (Hundredths, Hundredths),
) {
  analysis = with_pay(sample, parts)
  (exact_lines, lines) = (lines_of(analysis, :exact), lines_of(analysis, :cents))
  expect lines.size == exact_lines.size
  for row, line in lines {
    ((exact, exact_words), (shown, words)) = (read_line(exact_lines[row]), read_line(line))
    expect words == exact_words and shown.size == exact.size
    for at, value in shown {
      error = distance(value, exact[at])
      expect error.compare(number("0.01")) < 0
      match (words[0][..], words[1][..], at) {
        ("Slope", _, 2) => expect error.sign() == 0
        ("Income", "recovers" | "is", _)
          | ("Every", _, _)
          | ("Best", _, 1)
          | ("Now" | "Offer", _, 0) => expect is_whole_cents(value) or error.sign() == 0
        ("Ada:" | "Worse" | "No" | "Cliff" | "Income", _, _) => expect is_whole_cents(value)
        else => expect is_whole_cents(value) and error.compare(number("0.005")) <= 0
      }
    }
  }
}

fn range_has(line: Str, earnings: Fraction) -> Bool {
  [low, high] = read_line(line).0 else panic("a range has two ends")
  (from_low, to_high) = (earnings.compare(low), high.compare(earnings))
  (from_low > 0 or (from_low == 0 and not line.contains("< earnings")))
    and (to_high > 0 or (to_high == 0 and not line.contains("earnings < ")))
}

// The whole cents in the range that are next to where any segment or warning starts or ends.
fn cents_near_edges(analysis: Analysis) -> List<Fraction> {
  var spans = analysis.curve.segments.map(segment => segment.span) + analysis.worse_off
  if analysis.current is some(current) { spans.extend(current.worse_off) }
  spans
    .flat_map(span => [Precision.cents.amount(span.start.at), Precision.cents.amount(span.end.at)])
    .flat_map(cent => [cent.minus(number("0.01")), cent, cent.plus(number("0.01"))])
    .filter(cent => analysis.curve.span.includes(cent))
}

test "in cents, a whole cent is shown as worse off exactly when it is" (
  sample: Sample,
  parts: (Hundredths, Hundredths),
) {
  analysis = with_pay(sample, parts)
  now = sample.apply(analysis.current?.earnings else panic("it was asked for"))
  lines = lines_of(analysis, :cents)
  than_lower = lines.filter(line => line.starts_with("Worse off than on lower"))
  than_now = lines.filter(line => line.starts_with("Worse off than now"))
  for cent in cents_near_edges(analysis) {
    loses = cent.compare(now.earnings) > 0 and sample.apply(cent).income.compare(now.income) < 0
    expect than_now.any(line => range_has(line, cent)) == loses
    expect than_lower.any(line => range_has(line, cent))
      == analysis.worse_off.any(span => span.includes(cent))
  }
}

// The start, the income before and the recovery of each fall that has one, in the report's order.
fn recovering_falls(analysis: Analysis) -> List<(Edge, Fraction, Edge?)> {
  offer = analysis.offer else panic("it was asked for")
  var falls = analysis.findings.map(it => (it.start, it.income.before, it.recovery))
  falls.insert(0, (Edge.below(offer.earnings), offer.income.before, offer.recovery))
  falls.retain(fall => fall.2 is not none)
  falls
}

test "in cents, the rules give the income back at a recovery, and not a cent sooner" (
  sample: Sample,
  parts: (Hundredths, Hundredths),
) {
  analysis = with_pay(sample, parts)
  falls = recovering_falls(analysis)
  lines = lines_of(analysis, :cents).filter(line => line.starts_with("Income recovers"))
  expect lines.size == falls.size
  for at, (start, level, recovery) in falls {
    shown = read_line(lines[at]).0[0]
    if shown == recovery?.at { continue }  // The tests of the analysis cover an exact figure.

    first = if lines[at].contains("go above") { shown.plus(number("0.01")) } else { shown }
    expect sample.apply(first).income.compare(level) >= 0
    sooner = first.minus(number("0.01"))
    if start.is_before(Edge.above(sooner)) { expect sample.apply(sooner).income.compare(level) < 0 }
  }
}

fn line_starting(lines: [Text], words: Str) -> Text {
  lines.first_where(line => line.starts_with(words)) else panic("no line starts with {words}")
}

// The nearest whole cent that's less than a cent from the place, with no jump in between.
fn cent_for(bands: Bands, place: Int) -> Int? {
  [-4, 0, 4, 8]
    .filter(cent => (cent - place).abs() < 4 and not bands.jumps_between(cent, place))
    .min_by(cent => ((cent - place).abs(), -cent.abs()))
}

test "in cents, pay is never across a jump from where it really is" (bands: Bands) {
  for pay in bands.first()..=bands.last() {
    lines = lines_of(bands.inputs(pay, pay).analysis(), :cents)
    for words in ["Now earning", "Offer of"] {
      expect read_line(line_starting(lines, words)).0[0] == quarters(cent_for(bands, pay) else pay)
    }
  }
}

// The figure that sends someone who is paid in whole cents to the best's side of every jump.
fn figure_for(bands: Bands, best: Peak) -> Int? {
  place = best.earnings.times(number("400")).numerator.to_int() else panic("it's a small number")
  match best.side {
    :at => cent_for(bands, place)
    :below => {
      cent = (place - 1).floor_div(4) * 4
      jumps = bands.jumps_between(cent, place - 1) or bands.jump_leaving(place - 1) != 0
      if jumps { none } else { cent + 4 }
    }
    :above => {
      cent = (place + 1).ceil_div(4) * 4
      jumps = bands.jump_reaching(place + 1) != 0 or bands.jumps_between(place + 1, cent)
      if jumps { none } else { cent - 4 }
    }
  }
}

// Raises from the start of the range to each place in it, and from there to the end.
fn raises(bands: Bands) -> List<Analysis> {
  (first, last) = (bands.first(), bands.last())
  var found = List<Analysis>()
  for pay in first + 1..last {
    found.extend([bands.inputs(first, pay).analysis(), bands.inputs(pay, last).analysis()])
  }

  found
}

test "in cents, the best is within the raise, and not across a jump unless it says so" (
  bands: Bands,
) {
  set_time_limit(120s)
  for analysis in raises(bands) {
    best = analysis.offer?.best else continue
    lines = lines_of(analysis, :cents)
    line = line_starting(lines, "Best")
    (shown, place) = (read_line(line).0[1], figure_for(bands, best))
    expect shown == (place.map(quarters) else best.earnings)
    expect line.ends_with(caveat) == (place is none)
    expect not line_starting(lines_of(analysis, :exact), "Best").ends_with(caveat)

    // What someone would ask to be paid, having read that line.
    asked = match best.side {
      :below if place is not none => shown.minus(number("0.01"))
      :above if place is not none => shown.plus(number("0.01"))
      else => shown
    }

    expect read_line(line_starting(lines, "Now")).0[0].compare(asked) <= 0
    expect read_line(line_starting(lines, "Offer")).0[0].compare(asked) >= 0
  }
}

// The first whole cent in the range that does what the line says, with its last figure.
fn first_cent_meeting(line: Str, bands: Bands) -> Fraction? {
  threshold = read_line(line).0.last() else panic("it has a figure")
  [-4, 0, 4, 8]
    .filter(cent => bands.first() <= cent <= bands.last())
    .map(quarters)
    .first_where(cent => cent.compare(threshold) >= Int(line.contains("go above")))
}

test "in cents, the first whole cent that meets a recovery is enough, unless it says not" (
  bands: Bands,
) {
  set_time_limit(120s)
  for analysis in raises(bands) {
    lines = lines_of(analysis, :cents).filter(line => line.starts_with("Income recovers"))
    for at, (_, level, recovery) in recovering_falls(analysis) {
      first = first_cent_meeting(lines[at], bands)
      is_short = first is some(cent) and bands.income(cent).compare(level) < 0
      expect lines[at].ends_with(caveat) == is_short

      shown = read_line(lines[at]).0[0]
      expect if is_short or first is none { shown == recovery?.at } else { is_whole_cents(shown) }
    }

    expect not lines_of(analysis, :exact).any(line => line.ends_with(caveat))
  }
}

test "in cents, some raises are as safe as it says, and no whole cent among them loses" (
  bands: Bands,
) {
  for pay in bands.first()..bands.last() {
    analysis = bands.inputs(pay, pay).analysis()
    line = lines_of(analysis, :cents).first_where(it => it.starts_with("Every")) else continue
    [end, start] = read_line(line).0 else panic("it has two figures")
    expect end.compare(start) >= Int(line.contains("go above"))

    first = first_cent_meeting(line, bands) else {
      expect lines_of(analysis, :exact).has(line)
      continue
    }

    expect is_whole_cents(start) and is_whole_cents(end)
    for cent in [-4, 0, 4, 8].map(quarters) {
      if first.compare(cent) <= 0 and cent.compare(end) <= 0 {
        expect bands.income(cent).compare(bands.income(quarters(pay))) >= 0
      }
    }
  }
}
