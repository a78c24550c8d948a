// Reads the sample households from CSV. The first column names each one, and the others are facts.
import csv
import ./fraction { Fraction }
import ./mistake { Mistake }
import ./parser { is_free_name }

const name_column = "household"

pub data Household { line: Int, name: Text, facts: Map<Text, Fraction> }

pub fn parse_households(text: Str) -> List<Household> {
  read_rows(text) catch csv.ParseError(error) {
    fail Mistake { line: error.line, message: "{error.kind.message()}" }
  }
}

fn read_rows(text: Str) -> List<Household> {
  var reader = csv.named_reader(text, ',')
  facts = fact_names(reader.names)
  var households = List<Household>(), seen = Set<Text>()
  while reader.next() {
    household = read_row(facts, reader.row, reader.line)
    if seen.has(household.name) {
      fail Mistake {
        line: reader.line,
        message: "there's already a household named {household.name}",
      }
    }

    seen.add(household.name)
    households.push(household)
  }

  // An empty report would look as if the rules had no drops.
  if households.is_empty() { fail Mistake { line: 1, message: "there are no households" } }
  households
}

fn fact_names(columns: [Text]) -> List<Text> {
  if columns.first()?.trim() != name_column {
    fail Mistake { line: 1, message: "the first column has to be called {name_column}" }
  }

  var names = List<Text>()
  for column in columns[1..] {
    name = column.trim()
    if not is_free_name(name) or names.has(name) {
      fail Mistake { line: 1, message: "`{name}` can't be the name of a fact" }
    }

    names.push(name)
  }

  names
}

fn read_row(fact_names: [Text], cells: [Text], line: Int) -> Household {
  name = cells[0].trim()
  if name.is_empty() { fail Mistake { line, message: "the household has no name" } }

  var facts = Map<Text, Fraction>()
  for at, fact in fact_names {
    facts[fact] = Fraction.read(cells[at + 1].trim())
      else fail Mistake { line, message: "{fact} has to be a number, such as 2, 950.50 or 34%" }
  }

  Household { line, name, facts }
}
