// A household's income over a range of earnings, as straight-line segments. Python says where to
// cut the range, and each segment's lines are worked out here, which also checks its answer.
import ./calculation { Calculation }
import ./crossings { Crossings, WrongCrossing }
import ./fraction { Fraction }
import ./line { Line }
import ./ratio { Ratio, equality_chains }
import ./span { Edge, Span, edge_order_chains, edges_are_passed_in_order }

part lemmas/curve

// `income` is the total, and `amounts` has a line for each rule.
pub data Segment { span: Span, income: Line, amounts: List<Line> }

// Whether the rule's amount varies within the segment. At a single point, any slope would fit.
pub fn Segment.moves(self, rule: Size) -> Bool {
  not @span.is_point() and not @amounts[rule].is_level()
}

pub type Curve { pub readonly span: Span, pub readonly segments: List<Segment> }
  claim @segments.size > 0 and tiles(@segments, @span.start, @span.end)

// Any earnings in the range are in exactly one segment, and no others are.
pub proof fn Curve.covers_once(self, earnings: Ratio) {
  claim @segments.count(segment => segment.span.has(earnings)) == Int(@span.has(earnings))

  tiles_cover_once(@segments, @span.start, @span.end, earnings)
}

// Earnings that have reached a segment are past all those before it.
pub proof fn Curve.is_in_order(self, earlier: Size, later: Size, earnings: Ratio) {
  require earlier < later < @segments.size, @segments[later].span.start.is_passed_by(earnings)
  claim @segments[earlier].span.end.is_passed_by(earnings)
  decreases later

  if earlier < later - 1 { @is_in_order(earlier, later - 1, earnings) }
}

pub proof fn Curve.starts_in_order(self, earlier: Size, later: Size) {
  require earlier < later < @segments.size
  claim @segments[earlier].span.start.precedes(@segments[later].span.start)
  decreases later

  if earlier < later - 1 { @starts_in_order(earlier, later - 1) }
  edge_order_chains(
    @segments[earlier].span.start,
    @segments[later - 1].span.start,
    @segments[later].span.start,
  )
}

pub proof fn Curve.holds_segment(self, at: Size, earnings: Ratio) {
  require at < @segments.size
  claim if @segments[at].span.start.is_passed_by(earnings) { @span.start.is_passed_by(earnings) }
  claim if @span.end.is_passed_by(earnings) { @segments[at].span.end.is_passed_by(earnings) }

  last = @segments.size - 1
  edges_are_passed_in_order(@segments[last].span.start, @span.end, earnings)
  if at > 0 and @segments[at].span.start.is_passed_by(earnings) { @is_in_order(0, at, earnings) }
}

// Whether these earnings are in the range, and some lower earnings in it give more income.
pub spec fn Curve.is_worse_off_at(self, earnings: Ratio) -> Bool {
  any segment in @segments {
    segment.span.has(earnings) and @gives_more_below(earnings, segment.income.value(earnings))
  }
}

pub spec fn Curve.gives_more_below(self, earnings: Ratio, income: Ratio) -> Bool {
  any segment in @segments {
    any lower: Ratio {
      segment.span.has(lower)
        and lower.is_below(earnings)
        and income.is_below(segment.income.value(lower))
    }
  }
}

// Whether these earnings are in the range, and give that income.
pub spec fn Curve.gives(self, earnings: Ratio, income: Ratio) -> Bool {
  any segment in @segments {
    segment.span.has(earnings) and income.equals(segment.income.value(earnings))
  }
}

// Whether these earnings are in the range, and give less than `level`.
pub spec fn Curve.gives_less(self, earnings: Ratio, level: Ratio) -> Bool {
  any segment in @segments {
    segment.span.has(earnings) and segment.income.value(earnings).is_below(level)
  }
}

// One amount of earnings, and the position of the segment that has it.
pub data Point { earnings: Fraction, segment: Size }

pub spec fn Point.is_on(self, curve: Curve) -> Bool {
  @segment < curve.segments.size and curve.segments[@segment].span.has(@earnings.value())
}

pub fn Curve.point_at(self, earnings: Fraction) -> Point {
  require @span.includes(earnings)
  claim result.earnings == earnings and result.is_on(self)

  segment = @segments.find_where(it => it.span.includes(earnings))
    else panic("the segments cover the range")
  Point { earnings, segment }
}

pub fn Point.income(self, curve: Curve) -> Fraction {
  curve.segments[@segment].income.at(@earnings)
}

pub fn Point.amount(self, curve: Curve, rule: Size) -> Fraction {
  claim result.value().equals(@exact_amount(curve, rule))

  curve.segments[@segment].amounts[rule].at(@earnings)
}

pub spec fn Point.exact_amount(self, curve: Curve, rule: Size) -> Ratio {
  line = curve.segments.get(@segment)?.amounts.get(rule) else return Ratio.whole(0)
  line.value(@earnings.value())
}

// How income compares, where that segment starts, with what the one before it leads up to.
pub spec fn Curve.jump(self, at: Int) -> Int {
  if not 0 < at < @segments.size { return 0 }
  start = @segments[at].span.start.at.value()
  @segments[at].income.value(start).order(@segments[at - 1].income.value(start))
}

// Returns -1, 0 or 1, as income jumps down, not at all or up where that segment starts.
pub fn Curve.jump_into(self, at: Size) -> Int {
  require 0 < at < @segments.size
  claim result == @jump(at)

  @segments[at].income.order_at(@segments[at - 1].income, @segments[at].span.start.at)
}

// Whether the span is within the range, and income doesn't jump between any of its earnings.
pub spec fn Curve.is_unbroken(self, span: Span) -> Bool {
  not span.start.precedes(@span.start)
    and not @span.end.precedes(span.end)
    and every at, segment in @segments {
      if span.start.precedes(segment.span.start) and segment.span.start.precedes(span.end) {
        @jump(at) == 0
      }
    }
}

// Whether income jumps, up or down, between any of the span's earnings.
pub fn Curve.jumps_within(self, span: Span) -> Bool {
  // A jump outside the range would be missed.
  require not span.start.is_before(@span.start) and not @span.end.is_before(span.end)
  claim result == not @is_unbroken(span)

  for at in 1..@segments.size {
    edge = @segments[at].span.start
    if span.start.is_before(edge) and edge.is_before(span.end) and @jump_into(at) != 0 {
      return true
    }
  }

  false
}

// The edge at which a raise leaves the span, or none if the span runs to the end of the range.
pub fn Curve.way_out(self, span: Span) -> Edge? {
  if span.end.is_before(@span.end) { span.end } else { none }
}

// Whether the segments run from `start` to `end`, and each begins where the one before it ends.
spec fn tiles(segments: [Segment], start: Edge, end: Edge) -> Bool {
  if segments.size == 0 { return start == end }

  segments[0].span.start == start
    and segments[segments.size - 1].span.end == end
    and (every segment in segments { segment.span.start.precedes(segment.span.end) })
    and every at in 1..segments.size { segments[at - 1].span.end == segments[at].span.start }
}

// Whether the segment gives what applying the rules directly does, at all of its earnings.
pub spec fn Segment.agrees_with(self, calculation: Calculation) -> Bool {
  calculation.follows(calculation.income, @income, @span)
    and @amounts.size == calculation.amounts.size
    and every rule, line in @amounts { calculation.follows(calculation.amounts[rule], line, @span) }
}

fn Segment.over(span: Span, calculation: Calculation) -> Segment {
  claim if succeeds {
    result.span == span and span.start.precedes(span.end) and result.agrees_with(calculation)
  }

  if not span.start.is_before(span.end) { fail WrongCrossing {} }
  lines = calculation.lines_over(span) else fail WrongCrossing {}
  Segment {
    span,
    income: lines[calculation.income],
    amounts: calculation.amounts.map(node => lines[node]),
  }
}

pub fn Curve.compose(calculation: Calculation, first: Fraction, last: Fraction) -> Curve {
  require first.compare(last) <= 0
  claim if succeeds {
    result.span.start == Edge { side: :below, at: first }
      and result.span.end == Edge { side: :above, at: last }
  }

  claim if succeeds {
    every segment in result.segments { segment.agrees_with(calculation) }
  }

  // Each crossing gets a segment to itself, since it may belong with either side, or with neither.
  var ends = List<Edge>()
  if first.compare(last) < 0 {
    ends.push(Edge.above(first))
    for point in Crossings.of_choices(calculation.nodes, first, last) {
      ends.extend([Edge.below(point), Edge.above(point)])
    }

    ends.push(Edge.below(last))
  }

  ends.push(Edge.above(last))

  // Joining by lines comes first, so that a threshold goes to the side that its rule states, even
  // if the amounts on both sides meet there.
  Curve.cut_at(ends, Edge.below(first), calculation)
    .joined(:same_lines, proof_only(calculation))
    .joined(:same_amounts, proof_only(calculation))
}

fn Curve.cut_at(ends: [Edge], start: Edge, calculation: Calculation) -> Curve {
  require ends.size > 0
  claim if succeeds { result.span == Span { start, end: ends[ends.size - 1] } }
  claim if succeeds {
    every segment in result.segments { segment.agrees_with(calculation) }
  }

  var segments = List<Segment>(), reached = start
  for end in ends {
    segments.push(Segment.over(Span { start: reached, end }, calculation))
    reached = end
  }

  Curve { span: Span { start, end: reached }, segments }
}

// What two neighboring segments need to have in common to be joined.
type Likeness = same_lines | same_amounts

fn Curve.joined(self, likeness: Likeness, calculation: ProofOnly<Calculation>) -> Curve {
  proved require every segment in @segments { segment.agrees_with(calculation) }
  claim result.span == @span
  claim every segment in result.segments { segment.agrees_with(calculation) }

  var done = List<Segment>(), current = @segments[0]
  for at in 1..@segments.size {
    invariant tiles(done, @span.start, current.span.start)

    next = @segments[at]
    if current.joined(next, likeness, calculation) is some(longer) {
      current = longer
    } else {
      done.push(current)
      current = next
    }
  }

  done.push(current)
  Curve { span: @span, segments: done }
}

fn Segment.joined(
  self,
  next: Segment,
  likeness: Likeness,
  calculation: ProofOnly<Calculation>,
) -> Segment? {
  proved require @agrees_with(calculation) and next.agrees_with(calculation)
  proved require @span.start.precedes(@span.end) and @span.end == next.span.start
  proved require next.span.start.precedes(next.span.end)
  claim if result is some(both) {
    both.span.start == @span.start
      and both.span.end == next.span.end
      and both.span.start.precedes(both.span.end)
      and both.agrees_with(calculation)
  }

  if likeness == :same_lines and @amounts != next.amounts { return none }
  span = Span { start: @span.start, end: next.span.end }
  if @extends_over(next) {
    proof agreement_extends(self, next, span, calculation)
    return Segment { ..self, span }
  }

  // A single point at the start may lie on the next segment's lines.
  if next.extends_over(self) {
    // The same reasoning holds from the other side.
    proof agreement_extends(next, self, span, calculation)
    return Segment { ..next, span }
  }

  none
}

// Whether this segment's lines also give the amounts of `other`, all through that one's span.
fn Segment.extends_over(self, other: Segment) -> Bool {
  proved require @amounts.size == other.amounts.size
  claim if result { @coincides_over(other) }

  for rule, line in @amounts {
    if line.order_over(other.amounts[rule], other.span) != 0 { return false }
  }

  @income.order_over(other.income, other.span) == 0
}
