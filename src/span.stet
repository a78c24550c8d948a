// Ranges of earnings, whose ends may each be inclusive or exclusive.
import ./fraction { Fraction }
import ./ratio { Ratio }

pub type Side = below | above

// A place between earnings, just below or just above a number. No earnings are on an edge, so two
// spans that share one have no gap and no overlap.
pub data Edge { side: Side, at: Fraction }

pub fn Edge.below(take at: Fraction) -> Edge { Edge { side: :below, at } }

pub fn Edge.above(take at: Fraction) -> Edge { Edge { side: :above, at } }

pub spec fn Edge.is_passed_by(self, earnings: Ratio) -> Bool {
  @at.value().is_below(earnings) or (@side == :below and @at.value().equals(earnings))
}

pub spec fn Edge.precedes(self, other: Edge) -> Bool {
  @at.value().is_below(other.at.value())
    or (@at.value().equals(other.at.value()) and @side == :below and other.side == :above)
}

pub proof fn edges_are_passed_in_order(first: Edge, second: Edge, earnings: Ratio) {
  claim if first.precedes(second) and second.is_passed_by(earnings) { first.is_passed_by(earnings) }
}

pub fn Edge.is_before(self, other: Edge) -> Bool {
  claim result == @precedes(other)

  order = @at.compare(other.at)
  order < 0 or (order == 0 and @side == :below and other.side == :above)
}

pub data Span { start: Edge, end: Edge }

// The earnings from `first` to `last`, including both.
pub fn Span.through(first: Fraction, last: Fraction) -> Span {
  Span { start: Edge.below(first), end: Edge.above(last) }
}

// The earnings between `low` and `high`, including neither.
pub fn Span.between(low: Fraction, high: Fraction) -> Span {
  Span { start: Edge.above(low), end: Edge.below(high) }
}

pub spec fn Span.has(self, earnings: Ratio) -> Bool {
  @start.is_passed_by(earnings) and not @end.is_passed_by(earnings)
}

pub fn Span.includes_start(self) -> Bool { @start.side == :below }

pub fn Span.includes_end(self) -> Bool { @end.side == :above }

pub fn Span.is_point(self) -> Bool { @start.at.compare(@end.at) == 0 }

pub Span is Shown {
  // Such as "100 <= earnings < 1,200.50".
  fn text(self) -> Text {
    if @is_point() { return "earnings = {@start.at.for_people()}" }
    low = if @includes_start() { "<=" } else { "<" }
    high = if @includes_end() { "<=" } else { "<" }
    "{@start.at.for_people()} {low} earnings {high} {@end.at.for_people()}"
  }
}
