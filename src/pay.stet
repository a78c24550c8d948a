// What a household earns now and has been offered, as its own row gives it.
import ./fraction { Fraction }
import ./households { Household }
import ./rulebook { Mistake }
import ./span { Span }

pub data Pay { current: Fraction, offer: Fraction? = none }

pub data NoSuchColumn { option: Text, name: Text }

// `current` is the name of a column.
pub fn read_pay(household: Household, current: Text, range: Span) -> Pay {
  pay = Pay { current: earnings_in(household, current, "--current") }
  if pay.fault(range) is some(fault) {
    fail Mistake { line: household.line, message: "for {household.name}, {fault}" }
  }

  pay
}

fn earnings_in(household: Household, column: Text, option: Str) -> Fraction {
  household.facts.get(column) else fail NoSuchColumn { option, name: column }
}

// Says why the pay can't be judged over that range, or returns none if it can.
fn Pay.fault(self, range: Span) -> Text? {
  if not range.includes(@current) {
    return "the present earnings of {@current.for_people()} are outside the range {range}"
  }

  none
}
