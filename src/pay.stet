// What a household earns now and has been offered, as its own row gives it.
import ./fraction { Fraction }
import ./households { Household }
import ./mistake { Mistake }
import ./span { Span }

pub data Pay { current: Fraction, offer: Fraction? = none }

// Whether both amounts are in the range, and the offer is no cut in pay.
pub spec fn Pay.fits(self, range: Span) -> Bool {
  opaque
  range.has(@current.value())
    and if @offer is some(offer) {
      range.has(offer.value()) and not offer.value().is_below(@current.value())
    }
}

// Whether it's just what the household has in the columns that were named.
pub spec fn is_pay_of(pay: Pay?, household: Household, current: Text?, offer: Text?) -> Bool {
  opaque
  given = pay else return current is none
  (current is some(column) and household.facts.get(column) == some(given.current)) and match offer {
    some(name) => given.offer is not none and given.offer == household.facts.get(name)
    none => given.offer is none
  }
}

pub data NoSuchColumn { option: Text, name: Text }

// `current` and `offer` are the names of columns.
pub fn read_pay(household: Household, current: Text, offer: Text?, range: Span) -> Pay {
  claim if succeeds {
    result.fits(range) and is_pay_of(result, household, current, offer)
  }

  pay = Pay {
    current: earnings_in(household, current, "--current"),
    offer: offer.map(column => earnings_in(household, column, "--offer")),
  }

  if pay.fault(range) is some(fault) {
    fail Mistake { line: household.line, message: "for {household.name}, {fault}" }
  }

  pay
}

fn earnings_in(household: Household, column: Text, option: Str) -> Fraction {
  household.facts.get(column) else fail NoSuchColumn { option, name: column }
}

// Says why the pay can't be judged over that range, or returns none if it can.
fn Pay.fault(self, range: Span) -> Text? {
  claim (result is none) == @fits(range)

  if not range.includes(@current) {
    return "the present earnings of {@current.for_people()} are outside the range {range}"
  }

  offer = try @offer
  if not range.includes(offer) {
    return "the offer of {offer.for_people()} is outside the range {range}"
  }

  if offer.compare(@current) < 0 {
    return "the offer of {offer.for_people()} is below the present earnings of {@current.for_people()}"
  }

  none
}
