// The arithmetic of whole cents.
import big { Integer }
import ./fraction { Fraction }
import ./ratio { Ratio, equals_are_interchangeable }
import ./span { Edge, Span }

part lemmas/cents

// Any whole number of cents, however large.
pub spec data Cents { count: Int }

pub spec fn Cents.value(self) -> Ratio { Ratio { top: @count, bottom: 100 } }

pub spec fn cents(count: Int) -> Ratio { Cents { count }.value() }

pub spec fn is_whole_cents(figure: Fraction) -> Bool {
  any whole: Cents { figure.value().equals(whole.value()) }
}

// Whether the figure is less than a cent away from the exact one.
pub spec fn is_close(figure: Fraction, exact: Fraction) -> Bool {
  figure.value().is_below(exact.value().plus(cents(1)))
    and exact.value().is_below(figure.value().plus(cents(1)))
}

pub spec fn is_nearest(figure: Fraction, exact: Fraction) -> Bool {
  is_within_half(figure.value().minus(exact.value()), exact.value().top < 0)
}

// Whether an amount's error is less than half a cent, or is just that and leads away from zero.
spec fn is_within_half(error: Ratio, is_negative: Bool) -> Bool {
  outward = if is_negative { -error.top } else { error.top }
  -error.bottom < 200 * outward <= error.bottom
}

pub spec fn is_first_past(whole: Cents, edge: Edge) -> Bool {
  edge.is_passed_by(whole.value()) and not edge.is_passed_by(cents(whole.count - 1))
}

pub spec fn has_whole_ends(span: Span) -> Bool {
  is_whole_cents(span.start.at) and is_whole_cents(span.end.at)
}

// Whether the two have just the same whole cents, and their ends are less than a cent apart.
pub spec fn stands_for(shown: Span, exact: Span) -> Bool {
  (every whole: Cents { shown.has(whole.value()) == exact.has(whole.value()) })
    and if exact.start.precedes(exact.end) {
      is_close(shown.start.at, exact.start.at) and is_close(shown.end.at, exact.end.at)
    }
}

pub spec fn has_no_cent(span: Span) -> Bool {
  every whole: Cents { not span.has(whole.value()) }
}

// The edge at a whole cent that leaves every whole cent on the side where it was.
pub fn edge_in_cents(edge: Edge) -> Edge {
  claim result.side == edge.side and is_whole_cents(result.at) and is_close(result.at, edge.at)
  claim every whole: Cents {
    result.is_passed_by(whole.value()) == edge.is_passed_by(whole.value())
  }

  rounding: Round = if edge.side == :below { :ceiling } else { :floor }
  Edge { side: edge.side, at: rounded(edge.at, rounding) }
}

// The span with its edges at whole cents, or none if it has no whole cent.
pub fn span_in_cents(span: Span) -> Span? {
  claim (result is none) == has_no_cent(span)
  claim if result is some(shown) { has_whole_ends(shown) and stands_for(shown, span) }

  count = first_cent_past(span.start)
  first = from_cents(count)
  spec reached = Cents { count: count.value() }
  proof span_has_equals(span, first.value(), reached.value())
  if not span.includes(first) { return none }
  Span { start: edge_in_cents(span.start), end: edge_in_cents(span.end) }
}

// The earnings between the two whole cents around a span that has none.
pub fn between_cents(span: Span) -> Span {
  proved require has_no_cent(span)
  claim has_whole_ends(result) and stands_for(result, span)

  count = first_cent_past(span.start)
  spec reached = Cents { count: count.value() }
  (low, high) = (from_cents(count.sub_int(1)), from_cents(count))
  proof lies_between_cents(span, reached, low, high)
  Span.between(low, high)
}

// The closest whole cents that have all the earnings from `first` to `last` between them.
pub fn cents_around(first: Fraction, last: Fraction) -> (Fraction, Fraction) {
  (rounded(first, :floor), rounded(last, :ceiling))
}

pub fn is_in_cents(figure: Fraction) -> Bool {
  claim result == is_whole_cents(figure)

  rounded(figure, :floor).compare(figure) == 0
}

pub fn one_cent() -> Fraction {
  claim result.value().equals(cents(1))

  from_cents(Integer.from_int(1))
}

pub fn first_cent_past(edge: Edge) -> Integer {
  claim every whole: Cents {
    edge.is_passed_by(whole.value()) == (whole.count >= result.value())
  }

  match edge.side {
    :below => in_cents(edge.at, :ceiling)
    :above => in_cents(edge.at, :floor).add_int(1)
  }
}

pub fn rounded(amount: Fraction, rounding: Round) -> Fraction {
  claim is_whole_cents(result) and is_close(result, amount)
  claim if rounding == :half_up { is_nearest(result, amount) }
  claim if rounding == :ceiling {
    every whole: Cents {
      whole.value().is_below(result.value()) == whole.value().is_below(amount.value())
    }
  }

  claim if rounding == :floor {
    every whole: Cents {
      result.value().is_below(whole.value()) == amount.value().is_below(whole.value())
    }
  }

  count = in_cents(amount, rounding)
  figure = from_cents(count)
  proof error_is_kept(figure, count.value(), amount)
  figure
}

fn in_cents(amount: Fraction, rounding: Round) -> Integer {
  amount.numerator.mul_int(100).div_rounded(amount.denominator, rounding)
    else panic("a denominator isn't zero")
}

pub fn from_cents(count: Integer) -> Fraction {
  claim result.value().equals(cents(count.value())) and is_whole_cents(result)
  claim every whole: Cents {
    result.value().order(whole.value()) == (count.value() - whole.count).sign()
  }

  Fraction.reduced(count, Integer.from_int(100))
}
