// Generated rules whose thresholds are quarters of a cent apart, and a plain way to apply them. The
// samples in model.tests hardly ever have two things happen within a cent.
import ./fraction { Fraction }
import ./helpers { number }

// Every generated amount is a number of quarters of a cent.
type Place = Int where -4 <= it <= 8
type Step = Int where -3 <= it <= 3
type Rate = Int where -2 <= it <= 1
type Margin = Int where 0 <= it <= 3

table Relation | symbol: Str {
  less         | "<"
  no_more      | "<="
  same         | "="
  no_less      | ">="
  more         | ">"
}

// Where it applies, it adds `step`, and `rate` times the earnings past its threshold.
data Band { relation: Relation, threshold: Place, step: Step, rate: Rate }

// The margins shorten the range, so some thresholds are just outside it.
pub data Bands { bands: [Band; 6], margins: (Margin, Margin) }

pub fn quarters(count: Int) -> Fraction { number("{count}/400") }

pub fn Bands.first(self) -> Int { -4 + @margins.0 }

pub fn Bands.last(self) -> Int { 8 - @margins.1 }

pub fn Bands.rules_text(self) -> Text {
  var text = "benefit aid\n"
  for band in @bands {
    threshold = quarters(band.threshold)
    amount = "{quarters(band.step)} + {band.rate} * (earnings - {threshold})"
    text.add("add {amount} if earnings {band.relation.symbol} {threshold}\n")
  }

  text
}

// The benefit at those earnings, or what it approaches there from below (-1) or above (1).
fn Bands.benefit(self, earnings: Fraction, side: Int) -> Fraction {
  var total = number("0")
  for band in @bands {
    past = earnings.minus(quarters(band.threshold))
    order = if past.sign() == 0 { side } else { past.sign() }
    applies = match band.relation {
      :less => order < 0
      :no_more => order <= 0
      :same => order == 0
      :no_less => order >= 0
      :more => order > 0
    }

    if applies {
      total = total.plus(quarters(band.step)).plus(past.times(Fraction.whole(band.rate)))
    }
  }

  total
}

// Returns -1, 0 or 1, as income jumps down, not at all or up on reaching that place.
pub fn Bands.jump_reaching(self, place: Int) -> Int {
  @benefit(quarters(place), 0).compare(@benefit(quarters(place), -1))
}

// The same, on going above it.
pub fn Bands.jump_leaving(self, place: Int) -> Int {
  @benefit(quarters(place), 1).compare(@benefit(quarters(place), 0))
}
