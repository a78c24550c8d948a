import ./helpers { number }

test "a span shows which of its ends it includes" {
  (low, high) = (number("100"), number("1200.5"))
  expect "{Span.through(low, high)}" == "100 <= earnings <= 1,200.50"
  expect "{Span.between(low, high)}" == "100 < earnings < 1,200.50"
  expect "{Span.through(low, low)}" == "earnings = 100"
}

test "edges are in order of their numbers, and then of their sides" {
  (one, two) = (number("1"), number("2"))
  edges = [Edge.below(one), Edge.above(one), Edge.below(two), Edge.above(two)]
  (i, j) = (each(0..4), each(0..4))
  expect edges[i].is_before(edges[j]) == (i < j)
}

test "spans that overlap are joined, and those that only touch are if that's asked for" {
  spans = [
    Span.through(number("1"), number("5")),
    Span.through(number("2"), number("3")),
    Span.between(number("4"), number("6")),
    Span.through(number("6"), number("7")),
    Span.between(number("8"), number("8")),
  ]
  expect merged(spans, :kept_apart).map(span => "{span}")
    == ["1 <= earnings < 6", "6 <= earnings <= 7"]
  expect merged(spans, :joined).map(span => "{span}") == ["1 <= earnings <= 7"]
}

test "two spans overlap where both have earnings, even at one point" {
  (one, two, three) = (number("1"), number("2"), number("3"))
  expect Span.through(one, three).overlap(Span.between(two, three)) == Span.between(two, three)
  expect Span.through(one, two).overlap(Span.through(two, three)) == Span.through(two, two)
  expect Span.through(one, two).overlap(Span.between(two, three)) is none
}
