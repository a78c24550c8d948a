// Asks Python's fractions module where lines cross. crossings.py answers the port. Nothing is
// proved about it, so callers check each answer.
import glue
import ./calculation { Node }
import ./fraction { Fraction }

pub port Crossings {
  // The earnings between `low` and `high` at which the two sides of some choice cross, in order.
  of_choices(nodes: [Node], low: Fraction, high: Fraction) readonly -> List<Fraction>
    fails glue.LibraryError

  // The earnings at which a line that isn't level reaches `level`.
  of_level(slope: Fraction, intercept: Fraction, level: Fraction) readonly -> Fraction
    fails glue.LibraryError
}

// Python's answer didn't pass the check.
pub data WrongCrossing {}
