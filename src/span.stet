// Ranges of earnings, whose ends may each be inclusive or exclusive.
import ./fraction { Fraction }
import ./ratio { Ratio }

part lemmas/span

pub type Side = below | above

// A place between earnings, just below or just above a number. No earnings are on an edge, so two
// spans that share one neither overlap nor leave anything out.
pub data Edge { side: Side, at: Fraction }

pub fn Edge.below(take at: Fraction) -> Edge { Edge { side: :below, at } }

pub fn Edge.above(take at: Fraction) -> Edge { Edge { side: :above, at } }

pub spec fn Edge.is_passed_by(self, earnings: Ratio) -> Bool {
  @at.value().is_below(earnings) or (@side == :below and @at.value().equals(earnings))
}

pub spec fn Edge.precedes(self, other: Edge) -> Bool {
  @at.value().is_below(other.at.value())
    or (@at.value().equals(other.at.value()) and @side == :below and other.side == :above)
}

pub proof fn edges_are_passed_in_order(first: Edge, second: Edge, earnings: Ratio) {
  claim if first.precedes(second) and second.is_passed_by(earnings) { first.is_passed_by(earnings) }
  claim if not first.precedes(second) and first.is_passed_by(earnings) {
    second.is_passed_by(earnings)
  }
}

pub proof fn edge_order_chains(a: Edge, b: Edge, c: Edge) {
  claim if a.precedes(b) and b.precedes(c) { a.precedes(c) }
  claim if a.precedes(b) and not c.precedes(b) { a.precedes(c) }
  claim if not b.precedes(a) and b.precedes(c) { a.precedes(c) }
  claim if not b.precedes(a) and not c.precedes(b) { not c.precedes(a) }
}

pub fn Edge.is_before(self, other: Edge) -> Bool {
  claim result == @precedes(other)

  order = @at.compare(other.at)
  order < 0 or (order == 0 and @side == :below and other.side == :above)
}

pub data Span { start: Edge, end: Edge }

// The earnings from `first` to `last`, including both.
pub fn Span.through(first: Fraction, last: Fraction) -> Span {
  Span { start: Edge.below(first), end: Edge.above(last) }
}

// The earnings between `low` and `high`, including neither.
pub fn Span.between(low: Fraction, high: Fraction) -> Span {
  Span { start: Edge.above(low), end: Edge.below(high) }
}

pub spec fn Span.has(self, earnings: Ratio) -> Bool {
  @start.is_passed_by(earnings) and not @end.is_passed_by(earnings)
}

pub fn Span.includes(self, earnings: Fraction) -> Bool {
  claim result == @has(earnings.value())

  @start.is_before(Edge.above(earnings)) and Edge.below(earnings).is_before(@end)
}

pub fn Span.includes_start(self) -> Bool { @start.side == :below }

pub fn Span.includes_end(self) -> Bool { @end.side == :above }

pub fn Span.is_point(self) -> Bool { @start.at.compare(@end.at) == 0 }

// Whether it isn't empty, and goes past neither end of the other.
pub spec fn Span.is_part_of(self, other: Span) -> Bool {
  @start.precedes(@end) and not @start.precedes(other.start) and not other.end.precedes(@end)
}

// The earnings that are in both, or none if there aren't any.
pub fn Span.overlap(self, other: Span) -> Span? {
  claim every x: Ratio {
    (result is some(both) and both.has(x)) == (@has(x) and other.has(x))
  }

  claim if result is some(both) { both.is_part_of(self) and both.is_part_of(other) }

  start = if @start.is_before(other.start) { other.start } else { @start }
  end = if other.end.is_before(@end) { other.end } else { @end }
  prove every x: Ratio { Span { start, end }.has(x) == (@has(x) and other.has(x)) } by {
    edges_are_passed_in_order(@start, other.start, x)
    edges_are_passed_in_order(other.end, @end, x)
  }

  prove every x: Ratio {
    if Span { start, end }.has(x) { start.precedes(end) }
  } by {
    edges_are_passed_in_order(start, end, x)
  }

  if start.is_before(end) { Span { start, end } } else { none }
}

// What becomes of two spans that touch, which means that one starts just where the other ends.
pub type Touching = joined | kept_apart

// Joins the spans that overlap, and those that touch if it's asked to.
pub fn merged(spans: [Span], touching: Touching) -> List<Span> {
  proved require are_in_start_order(spans)
  claim are_merged(result, touching)
  claim every it in result {
    any span in spans { it.end == span.end }
  }

  claim every x: Ratio {
    result.any(span => span.has(x)) == spans.any(span => span.has(x))
  }

  var done = List<Span>()
  for at, span in spans {
    // What's done has just the earnings of the spans so far.
    invariant every x: Ratio {
      done.any(it => it.has(x)) == any i in 0..at { spans[i].has(x) }
    }

    invariant every it in done {
      every i in at..spans.size { starts_first(it, spans[i]) }
    }

    merge_into(edit done, span, touching)
  }

  done
}

fn merge_into(edit spans: List<Span>, span: Span, touching: Touching) {
  proved require are_merged(spans, touching) and every it in spans { starts_first(it, span) }
  claim are_merged(spans, touching)
  claim every x: Ratio {
    spans.any(it => it.has(x)) == ((old spans).any(it => it.has(x)) or span.has(x))
  }

  claim every it in spans {
    (it.start == span.start or any was in old spans { it.start == was.start })
      and (it.end == span.end or any was in old spans { it.end == was.end })
  }

  if not span.start.is_before(span.end) { return }
  proof last_span_decides(spans, span, touching)
  if edit spans.last() is some(last) and touching.joins(last, span) {
    proof spans_join(last, span)
    if last.end.is_before(span.end) { last.end = span.end }
  } else {
    spans.push(span)
  }
}

fn Touching.joins(self, first: Span, second: Span) -> Bool {
  claim result == not stays_before(first, second, self)

  match self {
    :joined => not first.end.is_before(second.start)
    :kept_apart => second.start.is_before(first.end)
  }
}

pub spec fn starts_first(a: Span, b: Span) -> Bool {
  every x: Ratio {
    if b.start.is_passed_by(x) { a.start.is_passed_by(x) }
  }
}

pub spec fn are_in_start_order(spans: [Span]) -> Bool {
  every later, span in spans {
    every earlier in 0..later { starts_first(spans[earlier], span) }
  }
}

// Whether the spans are in order, none is empty, and no two are left to join.
pub spec fn are_merged(spans: [Span], touching: Touching) -> Bool {
  every later, span in spans {
    span.start.precedes(span.end)
      and every earlier in 0..later { stays_before(spans[earlier], span, touching) }
  }
}

// Whether `a` ends before `b` starts, or just there if spans that touch are kept apart.
spec fn stays_before(a: Span, b: Span, touching: Touching) -> Bool {
  if touching == :joined { a.end.precedes(b.start) } else { not b.start.precedes(a.end) }
}

pub Span is Shown {
  // Such as "100 <= earnings < 1,200.50".
  fn text(self) -> Text {
    if @is_point() { return "earnings = {@start.at.for_people()}" }
    low = if @includes_start() { "<=" } else { "<" }
    high = if @includes_end() { "<=" } else { "<" }
    "{@start.at.for_people()} {low} earnings {high} {@end.at.for_people()}"
  }
}
