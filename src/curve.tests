import ./calculation { Choice, Comparison, Node }
import ./helpers { number }

// Income is the earnings, plus 500 while three times the earnings compare with 100 in that way.
fn threshold(comparison: Comparison) -> Calculation {
  nodes: List<Node> = [
    :earnings,
    :scaled(0, number("3")),
    :number(number("100")),
    :number(number("500")),
    :number(number("0")),
    :choice(Choice { left: 1, comparison, right: 2, if_true: 3, if_false: 4 }),
    :sum(0, 5),
  ]
  Calculation { nodes, income: 6, amounts: [5] }
}

fn outline(calculation: Calculation, first: Str, last: Str) -> List<Text> {
  curve = Curve.compose(calculation, number(first), number(last))
  curve.segments.map(segment => "{segment.span}: {segment.amounts[0].intercept()}")
}

test "a threshold keeps its inclusive or exclusive edge" {
  (comparison, expected) = each(
    (Comparison.below, "0 <= earnings < 33 1/3: 500; 33 1/3 <= earnings <= 50: 0"),
    (Comparison.at_most, "0 <= earnings <= 33 1/3: 500; 33 1/3 < earnings <= 50: 0"),
    (Comparison.at_least, "0 <= earnings < 33 1/3: 0; 33 1/3 <= earnings <= 50: 500"),
    (Comparison.above, "0 <= earnings <= 33 1/3: 0; 33 1/3 < earnings <= 50: 500"),
    (
      Comparison.exactly,
      "0 <= earnings < 33 1/3: 0; earnings = 33 1/3: 500; 33 1/3 < earnings <= 50: 0",
    ),
  )
  expect outline(threshold(comparison), "0", "50").join("; ") == expected
}

test "a threshold may be at either end of the range" {
  expect outline(threshold(:below), "0", "100/3")
    == ["0 <= earnings < 33 1/3: 500", "earnings = 33 1/3: 0"]
  expect outline(threshold(:at_most), "100/3", "50")
    == ["earnings = 33 1/3: 500", "33 1/3 < earnings <= 50: 0"]
}

test "a crossing that changes nothing leaves no trace" {
  Crossings.of_choices.answer_next([number("10"), number("100/3"), number("40")])
  expect outline(threshold(:below), "0", "50")
    == ["0 <= earnings < 33 1/3: 500", "33 1/3 <= earnings <= 50: 0"]
}

test "a range may be one number" {
  expect outline(threshold(:at_most), "100/3", "100/3") == ["earnings = 33 1/3: 500"]
}

test "crossings that are missing, rounded, repeated, out of order or out of range are refused" {
  answer = each("", "33.33", "100/3 100/3", "40 100/3", "100/3 60", "-1 100/3", "0 100/3")
  Crossings.of_choices.answer_next(answer.words().map(number))
  expect outline(threshold(:below), "0", "50") fails WrongCrossing {}
}
