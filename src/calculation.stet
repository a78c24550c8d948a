// One household's rules, as a list of simple operations on its earnings.
import ./fraction { Fraction }
import ./line { Line }
import ./ratio { Ratio, equality_chains, equals_are_interchangeable }
import ./span { Span }

part lemmas/calculation

pub table Comparison | symbol: Str {
  at_most            | "<="
  below              | "<"
  at_least           | ">="
  above              | ">"
  exactly            | "="
}

// `order` is -1, 0 or 1, as the left side is less than, equal to or greater than the right.
pub table holds(comparison: Comparison, order: Int) -> Bool {
  :at_most  | -1 or 0 => true
  :below    | -1      => true
  :at_least | 0 or 1  => true
  :above    | 1       => true
  :exactly  | 0       => true
  _         | _       => false
}

// Each Size is the position of an earlier node, and stands for that node's value.
pub type Node =
  | number(Fraction)
  | earnings
  | sum(Size, Size)
  | scaled(Size, Fraction)
  | choice(Choice)

// Thresholds, caps and the ends of withdrawals are all choices.
pub data Choice { left: Size, comparison: Comparison, right: Size, if_true: Size, if_false: Size }

fn Node.uses_only_before(self, end: Int) -> Bool {
  match self {
    :number(_) | :earnings => true
    :sum(a, b) => a < end and b < end
    :scaled(a, _) => a < end
    :choice(it) => it.left < end and it.right < end and it.if_true < end and it.if_false < end
  }
}

// `income` is the node for total income, and `amounts` has the node for each rule.
pub data Calculation { nodes: List<Node>, income: Size, amounts: List<Size> }
  where every at, node in nodes { node.uses_only_before(at) },
    income < nodes.size and every amount in amounts { amount < nodes.size }

pub spec fn is_met(left: Ratio, comparison: Comparison, right: Ratio) -> Bool {
  match comparison {
    :at_most => left.is_below(right) or left.equals(right)
    :below => left.is_below(right)
    :at_least => right.is_below(left) or left.equals(right)
    :above => right.is_below(left)
    :exactly => left.equals(right)
  }
}

// What a node comes to when the rules are applied directly to those earnings.
pub spec fn Calculation.direct(self, at: Size, earnings: Ratio) -> Ratio {
  decreases at

  if at >= @nodes.size { return Ratio { top: 0, bottom: 1 } }

  match @nodes[at] {
    :number(number) => number.value()
    :earnings => earnings
    :sum(a, b) => @direct(a, earnings).plus(@direct(b, earnings))
    :scaled(a, rate) => @direct(a, earnings).times(rate.value())
    :choice(it) => {
      is_true = is_met(@direct(it.left, earnings), it.comparison, @direct(it.right, earnings))
      @direct(if is_true { it.if_true } else { it.if_false }, earnings)
    }
  }
}

// Whether the line gives the node's direct value at all the earnings in the span.
pub spec fn Calculation.follows(self, at: Size, line: Line, span: Span) -> Bool {
  opaque
  every earnings: Ratio {
    if span.has(earnings) { line.value(earnings).equals(@direct(at, earnings)) }
  }
}

// Returns a line for each node, or none if the two sides of some choice meet in the span.
pub fn Calculation.lines_over(self, span: Span) -> List<Line>? {
  claim if result is some(lines) {
    lines.size == @nodes.size and every at, line in lines { @follows(at, line, span) }
  }

  var lines = List<Line>()
  for at in 0..@nodes.size {
    // A node only uses earlier ones, whose lines are already right.
    invariant lines.size == at and every earlier, line in lines { @follows(earlier, line, span) }

    lines.push(try @next_line(lines, span))
  }

  lines
}

fn Calculation.next_line(self, lines: [Line], span: Span) -> Line? {
  proved require lines.size < @nodes.size
  proved require every at, line in lines { @follows(at, line, span) }
  claim if result is some(line) { @follows(lines.size, line, span) }

  next = match @nodes[lines.size] {
    :number(number) => Line.level(number)
    :earnings => Line.earnings()
    :sum(a, b) => lines[a].plus(lines[b])
    :scaled(a, rate) => lines[a].times(rate)
    :choice(it) => {
      order = try lines[it.left].order_over(lines[it.right], span)
      lines[if holds(it.comparison, order) { it.if_true } else { it.if_false }]
    }
  }

  prove every x: Ratio {
    if span.has(x) { next.value(x).equals(@direct(lines.size, x)) }
  } by {
    @next_is_direct(lines, next, span, x)
  }

  next
}
