// Asks Python's fractions module where lines cross. crossings.py answers the port. Nothing is
// proved about it, so each answer is checked, here or in curve.stet.
import glue
import ./calculation { Node }
import ./fraction { Fraction }
import ./line { Line }
import ./ratio { Ratio }

pub port Crossings {
  // The earnings between `low` and `high` at which the two sides of some choice cross, in order.
  of_choices(nodes: [Node], low: Fraction, high: Fraction) readonly -> List<Fraction>
    fails glue.LibraryError

  // The earnings at which a line that isn't level reaches `level`.
  of_level(slope: Fraction, intercept: Fraction, level: Fraction) readonly -> Fraction
    fails glue.LibraryError
}

// Python's answer didn't pass the check.
pub data WrongCrossing {}

// The earnings at which a line meets the level. It's below that level on just one side of them.
pub fn meeting_point(line: Line, level: Fraction) -> Fraction {
  proved require not line.is_level()
  claim if succeeds { line.value(result.value()).equals(level.value()) }
  claim if succeeds {
    every x: Ratio {
      line.value(x).is_below(level.value())
        == if line.falls() { result.value().is_below(x) } else { x.is_below(result.value()) }
    }
  }

  point = Crossings.of_level(line.slope(), line.intercept(), level)
  if line.order_at(Line.level(level), point) != 0 { fail WrongCrossing {} }
  proof line.crosses_once(level.value(), point.value())
  point
}
