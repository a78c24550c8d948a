// The places where earning more leaves a household with less.
import ./curve { Curve, Segment }
import ./fraction { Fraction }
import ./line { Line }
import ./ratio { Ratio, order_chains }
import ./span { Edge, edges_are_passed_in_order }

part lemmas/drops

// Income falls either at once, as a segment starts, or steadily all along it.
pub type Shape = cliff | slope

pub data Drop { shape: Shape, segment: Size }

// Whether income really falls there.
pub spec fn Drop.is_in(self, curve: Curve) -> Bool {
  if @segment >= curve.segments.size { return false }

  segment = curve.segments[@segment]
  (start, end) = (segment.span.start.at.value(), segment.span.end.at.value())
  match @shape {
    :cliff => curve.jump(@segment) < 0
    :slope => segment.income.falls() and start.is_below(end)
  }
}

// A segment's cliff comes before its slope.
pub spec fn Drop.rank(self) -> Int { 2 * @segment + Int(@shape == :slope) }

// Whether each drop is listed once, in order of earnings, and nothing else is.
pub spec fn are_all_drops(drops: [Drop], curve: Curve) -> Bool {
  (every drop: Drop { drops.has(drop) == drop.is_in(curve) }) and every later, drop in drops {
    every earlier in 0..later { drops[earlier].rank() < drop.rank() }
  }
}

pub fn find_drops(curve: Curve) -> List<Drop> {
  claim are_all_drops(result, curve)

  var drops = List<Drop>()
  for at, segment in curve.segments {
    invariant every drop: Drop { drops.has(drop) == (drop.segment < at and drop.is_in(curve)) }
    invariant every drop in drops { drop.segment < at }

    if at > 0 and curve.jump_into(at) < 0 { drops.push(Drop { shape: :cliff, segment: at }) }

    if segment.income.is_falling() and not segment.span.is_point() {
      drops.push(Drop { shape: :slope, segment: at })
    }
  }

  drops
}

// Nobody loses by a raise without warning. If a raise from `low`, in segment `first`, to `high`, in
// segment `last`, passes no drop, it doesn't lower income.
pub proof fn no_drop_is_missed(curve: Curve, first: Size, low: Ratio, last: Size, high: Ratio) {
  require first < curve.segments.size, last < curve.segments.size, not high.is_below(low)
  require curve.segments[first].span.has(low), curve.segments[last].span.has(high)
  require has_no_drop(curve, first, last)
  claim not curve.segments[last].income.value(high)
    .is_below(curve.segments[first].income.value(low))

  if last < first {
    curve.is_in_order(last, first, low)
    prove curve.segments[last].span.end.is_passed_by(high)
  } else {
    never_falls(curve, first, low, last, high)
  }
}

spec fn has_no_drop(curve: Curve, first: Size, last: Size) -> Bool {
  every at in first..=last {
    not Drop { shape: :slope, segment: at }.is_in(curve)
      and (at == first or not Drop { shape: :cliff, segment: at }.is_in(curve))
  }
}

// The edge past which the household first has less than it had before the drop.
pub fn Drop.start(self, curve: Curve) -> Edge {
  claim result == @edge(curve)

  start = curve.segments[@segment].span.start
  match @shape {
    :cliff => start
    :slope => Edge.above(start.at)
  }
}

pub proof fn drops_start_in_order(curve: Curve, earlier: Drop, later: Drop, earnings: Ratio) {
  require earlier.is_in(curve), later.is_in(curve), earlier.rank() < later.rank()
  claim if later.edge(curve).is_passed_by(earnings) { earlier.edge(curve).is_passed_by(earnings) }

  if earlier.segment < later.segment and later.edge(curve).is_passed_by(earnings) {
    curve.is_in_order(earlier.segment, later.segment, earnings)
    span = curve.segments[earlier.segment].span
    edges_are_passed_in_order(span.start, span.end, earnings)
  }
}

pub spec fn Drop.edge(self, curve: Curve) -> Edge {
  segment = curve.segments.get(@segment) else return curve.span.end
  if @shape == :cliff {
    segment.span.start
  } else {
    Edge { side: :above, at: segment.span.start.at }
  }
}

// Some amount just before a drop and just after it, or at the present earnings and at an offer. At
// a drop's exclusive edge, it's the amount that's approached.
pub data Change { before: Fraction, after: Fraction }

pub fn Change.gain(self) -> Fraction {
  claim result.value().equals(@after.value().minus(@before.value()))

  @after.minus(@before)
}

pub fn Drop.income(self, curve: Curve) -> Change {
  claim if @is_in(curve) { result.before.value().equals(@income_before(curve)) }
  claim if @is_in(curve) { result.after.value().equals(@income_after(curve)) }

  @change(curve, segment => segment.income)
}

pub spec fn Drop.income_before(self, curve: Curve) -> Ratio {
  if not @is_in(curve) { return Ratio { top: 0, bottom: 1 } }

  source = curve.segments[if @shape == :cliff { @segment - 1 } else { @segment }]
  source.income.value(curve.segments[@segment].span.start.at.value())
}

pub spec fn Drop.income_after(self, curve: Curve) -> Ratio {
  if not @is_in(curve) { return Ratio.whole(0) }
  curve.segments[@segment].income.value(@bottom(curve))
}

// The earnings at which income stops falling.
pub spec fn Drop.bottom(self, curve: Curve) -> Ratio {
  segment = curve.segments.get(@segment) else return Ratio.whole(0)
  if @shape == :cliff { segment.span.start.at.value() } else { segment.span.end.at.value() }
}

// No drop is a loss of nothing, or a gain.
pub proof fn Drop.loses(self, curve: Curve) {
  require @is_in(curve)
  claim @income_after(curve).is_below(@income_before(curve))

  segment = curve.segments[@segment]
  if @shape == :slope {
    segment.income.falls_everywhere_or_nowhere(
      segment.span.start.at.value(),
      segment.span.end.at.value(),
    )
  }
}

pub fn Drop.amount(self, curve: Curve, rule: Size) -> Change {
  claim if @is_in(curve) { result.before.value().equals(@amount_before(curve, rule)) }
  claim if @is_in(curve) { result.after.value().equals(@amount_after(curve, rule)) }

  @change(curve, segment => segment.amounts[rule])
}

pub spec fn Drop.amount_before(self, curve: Curve, rule: Size) -> Ratio {
  source = curve.segments.get(if @shape == :cliff { @segment - 1 } else { @segment })
  line = source?.amounts.get(rule) else return Ratio.whole(0)
  line.value(@edge(curve).at.value())
}

pub spec fn Drop.amount_after(self, curve: Curve, rule: Size) -> Ratio {
  line = curve.segments.get(@segment)?.amounts.get(rule) else return Ratio.whole(0)
  line.value(@bottom(curve))
}

// Whether a rule's amount changes along a slope, or at a cliff or on either side of it. One that
// moves steadily through a cliff may be just what takes another rule past its threshold.
pub fn Drop.disturbs(self, curve: Curve, rule: Size) -> Bool {
  claim if not result {
    @amount_before(curve, rule).equals(@amount_after(curve, rule))
  }

  segment = curve.segments[@segment]
  line = segment.amounts[rule]
  match @shape {
    :cliff => {
      previous = curve.segments[@segment - 1]
      line.order_at(previous.amounts[rule], segment.span.start.at) != 0
        or previous.moves(rule)
        or segment.moves(rule)
    }
    :slope => not line.is_level()
  }
}

fn Drop.change(self, curve: Curve, line_of: fn(Segment) -> Line) -> Change {
  span = curve.segments[@segment].span
  line = line_of(curve.segments[@segment])
  match @shape {
    :cliff => Change {
      before: line_of(curve.segments[@segment - 1]).at(span.start.at),
      after: line.at(span.start.at),
    }
    :slope => Change { before: line.at(span.start.at), after: line.at(span.end.at) }
  }
}
