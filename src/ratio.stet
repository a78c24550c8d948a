// The rational numbers that claims are written in. None of this is built into the program, and it
// shares no arithmetic with the code that the claims are about.

pub spec data Ratio { top: Int, bottom: Int } where bottom > 0

pub spec fn Ratio.whole(n: Int) -> Ratio { Ratio { top: n, bottom: 1 } }

pub spec fn Ratio.plus(self, other: Ratio) -> Ratio {
  Ratio { top: @top * other.bottom + other.top * @bottom, bottom: @bottom * other.bottom }
}

pub spec fn Ratio.minus(self, other: Ratio) -> Ratio {
  Ratio { top: @top * other.bottom - other.top * @bottom, bottom: @bottom * other.bottom }
}

pub spec fn Ratio.times(self, other: Ratio) -> Ratio {
  Ratio { top: @top * other.top, bottom: @bottom * other.bottom }
}

// Zero has none, and is left as it is.
pub spec fn Ratio.reciprocal(self) -> Ratio {
  if @top == 0 { return self }
  if @top > 0 {
    Ratio { top: @bottom, bottom: @top }
  } else {
    Ratio { top: -@bottom, bottom: -@top }
  }
}

// A Ratio needn't be in lowest terms, so `==` would tell 1/2 from 2/4.
pub spec fn Ratio.equals(self, other: Ratio) -> Bool { @top * other.bottom == other.top * @bottom }

pub spec fn Ratio.is_below(self, other: Ratio) -> Bool { @top * other.bottom < other.top * @bottom }

pub spec fn Ratio.order(self, other: Ratio) -> Int {
  if @is_below(other) { -1 } else if @equals(other) { 0 } else { 1 }
}

pub proof fn equality_chains(a: Ratio, b: Ratio, c: Ratio) {
  claim if a.equals(b) and b.equals(c) { a.equals(c) }
}

// Swapping numbers for equal ones changes no arithmetic and no comparison.
pub proof fn equals_are_interchangeable(a: Ratio, same_a: Ratio, b: Ratio, same_b: Ratio) {
  require a.equals(same_a), b.equals(same_b)
  claim a.plus(b).equals(same_a.plus(same_b))
  claim a.minus(b).equals(same_a.minus(same_b))
  claim a.reciprocal().equals(same_a.reciprocal())
  claim a.times(b).equals(same_a.times(same_b))
  claim a.order(b) == same_a.order(same_b)
}

pub proof fn equals_have_one_sign(a: Ratio, b: Ratio) {
  claim if a.equals(b) { a.top.sign() == b.top.sign() }
}

pub proof fn order_chains(a: Ratio, b: Ratio, c: Ratio) {
  claim if not b.is_below(a) and not c.is_below(b) { not c.is_below(a) }
}

// Nothing is ever reduced, so these give the very same tops and bottoms.
pub proof fn sums_regroup(a: Ratio, b: Ratio, c: Ratio) {
  claim a.plus(b).plus(c) == a.plus(b.plus(c))
  claim a.plus(b).plus(c) == a.plus(c).plus(b)
}

pub proof fn differences_add(a: Ratio, b: Ratio, c: Ratio, d: Ratio) {
  claim a.plus(c).minus(b.plus(d)) == a.minus(b).plus(c.minus(d))
  claim a.minus(c).minus(b.minus(d)) == a.minus(b).plus(d.minus(c))
}
