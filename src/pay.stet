// What a household earns now and has been offered, as its own row gives it.
import ./fraction { Fraction }
import ./households { Household }
import ./rulebook { Mistake }
import ./span { Span }

pub data Pay { current: Fraction, offer: Fraction? = none }

pub data NoSuchColumn { option: Text, name: Text }

// `current` and `offer` are the names of columns.
pub fn read_pay(household: Household, current: Text, offer: Text?, range: Span) -> Pay {
  pay = Pay {
    current: earnings_in(household, current, "--current"),
    offer: offer.map(column => earnings_in(household, column, "--offer")),
  }

  if pay.fault(range) is some(fault) {
    fail Mistake { line: household.line, message: "for {household.name}, {fault}" }
  }

  pay
}

fn earnings_in(household: Household, column: Text, option: Str) -> Fraction {
  household.facts.get(column) else fail NoSuchColumn { option, name: column }
}

// Says why the pay can't be judged over that range, or returns none if it can.
fn Pay.fault(self, range: Span) -> Text? {
  if not range.includes(@current) {
    return "the present earnings of {@current.for_people()} are outside the range {range}"
  }

  offer = try @offer
  if not range.includes(offer) {
    return "the offer of {offer.for_people()} is outside the range {range}"
  }

  if offer.compare(@current) < 0 {
    return "the offer of {offer.for_people()} is below the present earnings of {@current.for_people()}"
  }

  none
}
