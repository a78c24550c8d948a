// The refusal of a cent between bands.
import /src/bands { Bands, quarters, quarters_per_cent }
import ./run { ada, no_facts, refusal, report, run }

test "a cent between a table's bands is refused, whatever the options" {
  rules = """
    tax income_tax
      add 10% of earnings if earnings <= 9999.99
      add 1000 + 0.2 * (earnings - 10000) if earnings >= 10000
    """
  expect refusal(rules, no_facts, "--to 20000 {each("--cents", "", "--json", "--segments")}")
    == "homes:2: for A, total income jumps just above 9,999.99, and the opposite way at 10,000. "
      + "Make the bands meet, as with `earnings < 10000` and `earnings >= 10000`"
}

test "a cent between two rules is refused at the household that meets it" {
  rules = """
    benefit low
      add 600 if earnings <= 999.99
    benefit high
      add 500 if earnings >= 1000 and children > 0
    """
  homes = "household,children\nA,0\nB,1\n"
  message = refusal(rules, homes, "--to 2000 --json")
  expect message.starts_with("homes:3: for B, total income jumps just above 999.99,")
}

test "bands that overlap by a cent are refused too" {
  rules = """
    benefit low
      add 600 if earnings < 10000
    benefit high
      add 500 if earnings > 9999.99
    """
  message = refusal(rules, no_facts, "--to 20000")
  expect message.starts_with("homes:2: for A, total income jumps just above 9,999.99,")
}

test "two cliffs that are a cent apart are both reported" {
  rules = """
    benefit aid
      add 600 if earnings <= 999.99
    benefit meals
      add 100 if earnings < 1000
    """
  expect report(rules, no_facts, "--to 2000 --cents") == """
    A: 2 drops for 0 <= earnings <= 2,000
      Worse off than on lower earnings: 999.99 < earnings < 1,699.99

      Cliff when earnings go above 999.99
        Total income falls by 600, from 1,699.99 to 1,099.99.
        aid costs 600: it goes from 600 to 0.
        Income recovers when earnings reach 1,699.99.

      Cliff when earnings reach 1,000
        Total income falls by 100, from 1,100 to 1,000.
        meals costs 100: it goes from 100 to 0.
        Income recovers when earnings reach 1,100.

    """
}

test "only a gap of just one cent, from a whole cent and within the range, is refused" {
  (steps, range, code) = each(
    ("add 5 if earnings <= 9.99 or earnings >= 10", "--from 9.99 --to 10", 1),
    ("add 5 if earnings <= -0.01 or earnings >= 0", "--from -1 --to 1", 1),
    ("add 5 if earnings < 10\nadd 4 if earnings > 9.99", "--to 20", 1),
    ("add 5 if earnings <= 9.99 or earnings >= 10\nadd 1 if earnings < 9.995", "--to 20", 1),
    ("add 5 if earnings <= 9.99 or earnings >= 10", "--to 9.999", 0),
    ("add 5 if earnings <= 9.99 or earnings >= 10", "--from 9.991 --to 20", 0),
    ("add 5 if earnings <= 9 or earnings >= 10", "--to 20", 0),
    ("add 5 if earnings <= 9.995 or earnings >= 10.005", "--to 20", 0),
    ("add 5 if earnings < 9.99 or earnings >= 10", "--to 20", 0),
    ("add 5 if earnings <= 9.99 or earnings > 10", "--to 20", 0),
    ("add 5 if earnings <= 9.99\nadd earnings - 10 if earnings >= 10", "--to 20", 0),
    ("add 0\nmeasure unpaid\nadd 5 if earnings <= 9.99 or earnings >= 10", "--to 20", 0),
  )
  rules = "benefit aid\n{steps}"
  expect run(rules, ada, range).code == code
}

test "a household is refused just where income jumps one way and back between two whole cents" (
  bands: Bands,
) {
  range = "--from {quarters(bands.first())} --to {quarters(bands.last())}"
  gap = bands.cents_in_range()
    .filter(cent => cent + quarters_per_cent <= bands.last())
    .first_where(
      cent => bands.jump_leaving(cent) * bands.jump_reaching(cent + quarters_per_cent) < 0
    )
  if gap is some(cent) {
    (low, high) = (quarters(cent).for_people(), quarters(cent + quarters_per_cent).for_people())
    message = refusal(bands.rules_text(), ada, range)
    expect message.contains("just above {low}, and the opposite way at {high}.")
  } else {
    expect run(bands.rules_text(), ada, range).code == 0
  }
}
