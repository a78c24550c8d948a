import ./helpers { line, number }

// 500 while the earnings compare with 100 in that way, and otherwise the earnings themselves.
fn threshold(comparison: Comparison) -> Calculation {
  nodes: List<Node> = [
    :earnings,
    :number(number("100")),
    :number(number("500")),
    :choice(Choice { left: 0, comparison, right: 1, if_true: 2, if_false: 0 }),
  ]
  Calculation { nodes, income: 3, amounts: [] }
}

test "each comparison holds on its own side of a threshold, and at it only if it's inclusive" {
  (comparison, expected) = each(
    (Comparison.below, [true, false, false]),
    (Comparison.at_most, [true, true, false]),
    (Comparison.exactly, [false, true, false]),
    (Comparison.at_least, [false, true, true]),
    (Comparison.above, [false, false, true]),
  )
  spans = [
    Span.between(number("0"), number("100")),
    Span.through(number("100"), number("100")),
    Span.between(number("100"), number("200")),
  ]
  for at, span in spans {
    lines = threshold(comparison).lines_over(span) else panic("no threshold is inside the span")
    expect lines[3] == if expected[at] { line("0", "500") } else { line("1", "0") }
  }
}

test "there are no lines over a span that has a threshold inside" {
  expect threshold(:below).lines_over(Span.between(number("99"), number("101"))) is none
}
