// Generated rules whose thresholds are quarters of a cent apart, and a plain way to apply them. The
// samples in model.tests hardly ever have two things happen within a cent.
import ./fraction { Fraction }
import ./helpers { Inputs, number }
import ./model { Relation }
import ./pay { Pay }

// Every generated amount is a number of quarters of a cent.
type Place = Int where -4 <= it <= 8
type Step = Int where -3 <= it <= 3
type Rate = Int where -2 <= it <= 1
type Margin = Int where 0 <= it <= 3

// Where it applies, it adds `step`, and `rate` times the earnings past its threshold.
data Band { relation: Relation, threshold: Place, step: Step, rate: Rate }

// The margins shorten the range, so some thresholds are just outside it.
pub data Bands { bands: [Band; 6], margins: (Margin, Margin) }

pub const quarters_per_cent = 4

// The places that are whole cents, from -0.01 to 0.02.
pub const whole_cents = [-4, 0, 4, 8]

pub fn quarters(count: Int) -> Fraction { number("{count}/{100 * quarters_per_cent}") }

// How many quarters of a cent there are in an amount that's a whole number of them.
pub fn in_quarters(amount: Fraction) -> Int {
  count = amount.times(Fraction.whole(100 * quarters_per_cent))
  count.numerator.to_int() else panic("it's a small number")
}

pub fn Bands.first(self) -> Int { -4 + @margins.0 }

pub fn Bands.last(self) -> Int { 8 - @margins.1 }

pub fn Bands.cents_in_range(self) -> List<Int> {
  whole_cents.filter(cent => @first() <= cent <= @last())
}

pub fn Bands.rules_text(self) -> Text {
  var text = "benefit aid\n"
  for band in @bands {
    threshold = quarters(band.threshold)
    amount = "{quarters(band.step)} + {band.rate} * (earnings - {threshold})"
    text.add("add {amount} if earnings {band.relation.symbol} {threshold}\n")
  }

  text
}

pub fn Bands.inputs(self, now: Int, offer: Int) -> Inputs {
  pay = Pay { current: quarters(now), offer: quarters(offer) }
  Inputs(@rules_text(), "household\nAda", quarters(@first()), quarters(@last()), pay)
}

// The benefit at those earnings, or what it approaches there from below (-1) or above (1).
fn Bands.benefit(self, earnings: Fraction, side: Int) -> Fraction {
  var total = number("0")
  for band in @bands {
    past = earnings.minus(quarters(band.threshold))
    order = if past.sign() == 0 { side } else { past.sign() }
    if band.relation.holds(order) {
      total = total.plus(quarters(band.step)).plus(past.times(Fraction.whole(band.rate)))
    }
  }

  total
}

pub fn Bands.income(self, earnings: Fraction) -> Fraction { earnings.plus(@benefit(earnings, 0)) }

// Returns -1, 0 or 1, as income jumps down, not at all or up on reaching that place.
pub fn Bands.jump_reaching(self, place: Int) -> Int {
  @benefit(quarters(place), 0).compare(@benefit(quarters(place), -1))
}

// The same, on going above it.
pub fn Bands.jump_leaving(self, place: Int) -> Int {
  @benefit(quarters(place), 1).compare(@benefit(quarters(place), 0))
}

// Whether income jumps on the way from either place to the other, in the range or not.
pub fn Bands.jumps_between(self, a: Int, b: Int) -> Bool {
  for place in min(a, b)..max(a, b) {
    if @jump_leaving(place) != 0 or @jump_reaching(place + 1) != 0 { return true }
  }

  false
}
