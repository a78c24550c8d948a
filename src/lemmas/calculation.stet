part of calculation

// Whether the line is what the next node makes of the lines before it, at these earnings.
spec fn Calculation.is_next(self, lines: [Line], line: Line, x: Ratio) -> Bool {
  if lines.size >= @nodes.size { return false }

  match @nodes[lines.size] {
    :number(number) => line.value(x).equals(number.value())
    :earnings => line.value(x).equals(x)
    :sum(a, b) => line.value(x).equals(lines[a].value(x).plus(lines[b].value(x)))
    :scaled(a, rate) => line.value(x).equals(lines[a].value(x).times(rate.value()))
    :choice(it) => {
      order = lines[it.left].value(x).order(lines[it.right].value(x))
      line == lines[if holds(it.comparison, order) { it.if_true } else { it.if_false }]
    }
  }
}

proof fn Calculation.next_is_direct(self, lines: [Line], line: Line, span: Span, x: Ratio) {
  require lines.size < @nodes.size, every at, earlier in lines { @follows(at, earlier, span) }
  require span.has(x), @is_next(lines, line, x)
  claim line.value(x).equals(@direct(lines.size, x))

  match @nodes[lines.size] {
    :number(_) | :earnings => {}
    :sum(a, b) => {
      equals_are_interchangeable(lines[a].value(x), @direct(a, x), lines[b].value(x), @direct(b, x))
      equality_chains(
        line.value(x),
        lines[a].value(x).plus(lines[b].value(x)),
        @direct(lines.size, x),
      )
    }
    :scaled(a, rate) => {
      equals_are_interchangeable(lines[a].value(x), @direct(a, x), rate.value(), rate.value())
    }
    :choice(it) => {
      (left, right) = (@direct(it.left, x), @direct(it.right, x))
      equals_are_interchangeable(lines[it.left].value(x), left, lines[it.right].value(x), right)
    }
  }
}
