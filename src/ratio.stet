// The rational numbers that claims are written in. None of this is built into the program, and it
// shares no arithmetic with the code that the claims are about.

pub spec data Ratio { top: Int, bottom: Int } where bottom > 0

pub spec fn Ratio.plus(self, other: Ratio) -> Ratio {
  Ratio { top: @top * other.bottom + other.top * @bottom, bottom: @bottom * other.bottom }
}

pub spec fn Ratio.minus(self, other: Ratio) -> Ratio {
  Ratio { top: @top * other.bottom - other.top * @bottom, bottom: @bottom * other.bottom }
}

pub spec fn Ratio.times(self, other: Ratio) -> Ratio {
  Ratio { top: @top * other.top, bottom: @bottom * other.bottom }
}

// A Ratio needn't be in lowest terms, so `==` would tell 1/2 from 2/4.
pub spec fn Ratio.equals(self, other: Ratio) -> Bool { @top * other.bottom == other.top * @bottom }

pub spec fn Ratio.is_below(self, other: Ratio) -> Bool { @top * other.bottom < other.top * @bottom }

pub spec fn Ratio.order(self, other: Ratio) -> Int {
  if @is_below(other) { -1 } else if @equals(other) { 0 } else { 1 }
}
