// How `--cents` shows the present earnings, the offer, the safe raises and the best.
import /src/crossings { Crossings }
import ./run { ada, aid_cliff, raises, report, same_for }

test "`--cents` covers the present earnings and the offer" {
  rules = """
    benefit aid
      only if earnings < 1000
      add 500
    tax payroll
      add 7.65% of earnings
    """
  homes = "household,now,new\nA,900.50,1215\n"
  expect report(rules, homes, "--to 2000 --current now --offer new --cents") == """
    A: 1 drop for 0 <= earnings <= 2,000
      Worse off than on lower earnings: 1,000 <= earnings < 1,541.42

      Now earning 900.50, with a total income of 1,331.61
        Worse off than now: 1,000 <= earnings < 1,441.92
        Every raise up to 2,000 is safe once earnings reach 1,441.92.

      Offer of 1,215
        Total income falls by 209.56, from 1,331.61 to 1,122.05.
        aid costs 500: it goes from 500 to 0.
        payroll costs 24.06: it goes from 68.89 to 92.95.
        Income recovers when earnings reach 1,441.92.
        Best up to the offer: 1,423.50, when earnings are just below 1,000.

      Cliff when earnings reach 1,000
        Total income falls by 500, from 1,423.50 to 923.50.
        aid costs 500: it goes from 500 to 0.
        Income recovers when earnings reach 1,541.42.

    """
}

const two_cliffs = """
  benefit aid
    add 600 if earnings < 1000
  benefit meals
    add 50 if earnings <= 1800
  """

test "in cents, the present earnings and the offer stay on their own side of a cliff" {
  homes = "household,now,new\nA,900,999.996\nB,1800.004,1900.004\n"
  expect raises(two_cliffs, homes, "--to 2000 --cents", "--current now --offer new") == """
    A
      Now earning 900, with a total income of 1,550
        Worse off than now: 1,000 <= earnings < 1,500
        Every raise up to 2,000 is safe once earnings reach 1,500.
      Offer of 999.99
        Total income rises by 100, from 1,550 to 1,650.
    B
      Now earning 1,800.01, with a total income of 1,800
        No raise up to 2,000 loses money.
      Offer of 1,900
        Total income rises by 100, from 1,800 to 1,900.
    """
}

test "in cents, pay at both ends of the range stays clear of the jumps just outside it" {
  rules = """
    benefit aid
      add 600 if earnings > 500 and earnings < 1000
    """
  homes = "household,now,new\nA,500.004,999.996\n"
  range = "--from 500.004 --to 999.996"
  expect report(rules, homes, "{range} --current now --offer new --cents") == """
    A: 0 drops for 500.01 <= earnings <= 999.99

      Now earning 500.01, with a total income of 1,100
        No raise up to 999.99 loses money.

      Offer of 999.99
        Total income rises by 499.99, from 1,100 to 1,600.

    """
}

test "in cents, pay is at the nearest cent, unless income jumps on the way, even out of range" {
  (condition, pay, shown) = each(
    ("< 500", "100.006", "100.01"),
    ("< 500", "100.004", "100"),
    ("< 100.01", "100.006", "100"),
    ("<= 100.01", "100.006", "100.01"),
    ("<= 100.006", "100.006", "100"),
    ("> 100", "100.004", "100.01"),
    (">= 100.004", "100.004", "100.01"),
    ("= 100.004", "100.004", "100.004"),
    ("> 100.002 and earnings < 100.008", "100.004", "100.004"),
  )
  rules = "benefit aid\nadd 600 if earnings {condition}"
  homes = "household,now\nAda,{pay}\n"
  range = "--from {each("0", pay)} --to {each("200", pay)}"
  output = report(rules, homes, "{range} --current now --offer now --cents")
  expect output.contains("Now earning {shown}, ") and output.contains("Offer of {shown}\n")
}

test "the rules are only applied outside the range for a text report in cents" {
  (options, passes) = each(("", 1), ("--json --cents", 1), ("--cents", 2))
  _ = report(aid_cliff, "household,now\nA,999.996\n", "--to 999.996 --current now {options}")
  expect Crossings.of_choices.calls.size == passes
}

// The safe raises, and a loss at the end of the range.

test "in cents, a raise isn't called safe a cent too soon" {
  rules = "benefit aid\nadd 100 / 3 if earnings < 10"
  output = report(rules, ada, "--to 200 --current children --cents")
  expect output.contains("""
        Worse off than now: 10 <= earnings < 34.34
        Every raise up to 200 is safe once earnings reach 34.34.
    """)
}

test "in cents, raises aren't called safe from past the end" {
  rules = """
    benefit aid
      add 100 / 3 if earnings < 100
    """
  homes = "household,now\nA,90\n"
  expect report(rules, homes, "--to 123.335 --current now --cents") == """
    A: 1 drop for 0 <= earnings <= 123.33
      Worse off than on lower earnings: 100 <= earnings <= 123.33

      Now earning 90, with a total income of 123.33
        Worse off than now: 100 <= earnings < 123.34
        Every raise up to 123.335 is safe once earnings reach 123 1/3.

      Cliff when earnings reach 100
        Total income falls by 33.33, from 133.33 to 100.
        aid costs 33.33: it goes from 33.33 to 0.
        Income hasn't recovered by 123.33, the end of the range.

    """
}

test "in cents, the safe raises stay exact just if they have no whole cent" {
  (step, to, safe) = each(
    ("add 100 / 3 if earnings < 100", "123.34", "123.34 is safe once earnings reach 123.34"),
    ("add 100 / 3 if earnings < 100", "123.349", "123.34 is safe once earnings reach 123.34"),
    ("add 100 / 3 if earnings < 100", "370/3", "123 1/3 is safe once earnings reach 123 1/3"),
    (
      "add 50 if earnings < 95 or earnings > 100",
      "100.009",
      "100.009 is safe once earnings go above 100",
    ),
    (
      "add 50 if earnings < 95 or earnings > 100.002",
      "100.009",
      "100.009 is safe once earnings go above 100.002",
    ),
    (
      "add 50 if earnings < 95 or earnings > 100.002",
      "100.011",
      "100.01 is safe once earnings go above 100",
    ),
  )
  rules = "benefit aid\n{step}"
  homes = "household,now\nAda,90\n"
  output = report(rules, homes, "--to {to} --current now --cents")
  expect output.contains("Every raise up to {safe}.\n")
}

test "in cents, a loss that begins after the last whole cent isn't put at that cent" {
  rules = "benefit aid\nadd 500 if earnings < 100.003"
  output = report(rules, ada, "--to 100.006 --current children --cents")
  expect output.contains("""
        Worse off than now: 100 < earnings < 100.01
        Income is lower than now at 100.006, the end of the range.
    """)
}

// The best up to the offer.

test "in cents, the best goes to a cent on its own side of any jump, or says that none is" {
  (steps, best) = each(
    ("add 500\nwithdraw 2 of earnings above 100.004", "600, when earnings are at 100"),
    ("add 500\nwithdraw 2 of earnings above 100.006", "600.01, when earnings are at 100.01"),
    ("add 500 if earnings < 100.004", "600, when earnings are just below 100.01"),
    ("add 500 if earnings < 100.006", "600.01, when earnings are just below 100.01"),
    ("add 500 if earnings <= 100.004", "600, when earnings are at 100"),
    ("add 500 if earnings <= 100.006", "600.01, when earnings are at 100"),
    ("add 700 - 2 * earnings if earnings >= 100.004", "600, when earnings are at 100.01"),
    ("add 700 - 2 * earnings if earnings > 100.004", "600, when earnings are just above 100"),
    ("add 700 - 2 * earnings if earnings > 100.006", "599.99, when earnings are just above 100"),
    (
      "add 500 if earnings = 100.004",
      "600, when earnings are at 100.004, but not at the next whole cent",
    ),
    (
      "add 500 if earnings > 99.99 and earnings < 99.996",
      "600, when earnings are just below 99.996, but not at the next whole cent",
    ),
    (
      "add 500 if earnings > 99.995 and earnings < 100",
      "600, when earnings are just below 100, but not at the next whole cent",
    ),
    (
      "add 500 if earnings >= 99.99 and earnings < 99.993",
      "599.99, when earnings are just below 100",
    ),
  )
  rules = "benefit aid\n{steps}"
  homes = "household,now,new\nAda,0,200\n"
  output = report(rules, homes, "--to 200 --current now --offer new --cents")
  expect output.contains("Best up to the offer: {best}.\n")
}

const edges_in_thirds = """
  benefit aid
    add 600 if earnings < 1000 / 3
  benefit bonus
    only if earnings > 2000 / 3
    add 600
    withdraw 200% of earnings above 600
  """

test "in cents, the best is neither below the present earnings nor past the offer" {
  homes = "household,now,new\nA,333.33,400\nB,600,666.67\n"
  expect raises(edges_in_thirds, homes, "--to 2000 --cents", "--current now --offer new") == """
    A
      Now earning 333.33, with a total income of 933.33
        Worse off than now: 333.34 <= earnings <= 666.66
        Worse off than now: 866.67 < earnings < 933.33
        Every raise up to 2,000 is safe once earnings reach 933.33.
      Offer of 400
        Total income falls by 533.33, from 933.33 to 400.
        aid costs 600: it goes from 600 to 0.
        Income recovers when earnings go above 666.66.
        Best up to the offer: 933.33, when earnings are just below 333.34.
    B
      Now earning 600, with a total income of 600
        No raise up to 2,000 loses money.
      Offer of 666.67
        Total income rises by 533.33, from 600 to 1,133.33.
        bonus makes up 466.66: it goes from 0 to 466.66.
        Best up to the offer: 1,133.33, when earnings are just above 666.66.
    """
}

test "in cents, a best that no whole cent is next to stays exact, and says so" {
  rules = """
    benefit low
      add 600 if earnings < 666.67
    benefit high
      add 500 if earnings > 2000 / 3
      withdraw earnings - 600
    """
  homes = "household,now,new\nA,600,700\n"
  expect report(rules, homes, "--to 2000 --current now --offer new --cents") == """
    A: 1 drop for 0 <= earnings <= 2,000
      Worse off than on lower earnings: 666.67 <= earnings < 1,700

      Now earning 600, with a total income of 1,200
        Worse off than now: 666.67 <= earnings < 1,200
        Every raise up to 2,000 is safe once earnings reach 1,200.

      Offer of 700
        Total income falls by 100, from 1,200 to 1,100.
        low costs 600: it goes from 600 to 0.
        high makes up 400: it goes from 0 to 400.
        Income recovers when earnings reach 1,200.
        Best up to the offer: 1,700, when earnings are just above 666 2/3, but not at the next whole cent.

      Cliff when earnings reach 666.67
        Total income falls by 600, from 1,700 to 1,100.
        low costs 600: it goes from 600 to 0.
        Income recovers when earnings reach 1,700.

    """
}

// The drops that `raises` leaves out of the tests above.

test "in cents, cliffs at whole cents keep their edges" {
  homes = "household,now,new\nA,900,999.996\nB,1800.004,1900.004\n"
  expect report(two_cliffs, homes, "--to 2000 --cents") == same_for(["A", "B"], """
    2 drops for 0 <= earnings <= 2,000
      Worse off than on lower earnings: 1,000 <= earnings < 1,600
      Worse off than on lower earnings: 1,800 < earnings < 1,850

      Cliff when earnings reach 1,000
        Total income falls by 600, from 1,650 to 1,050.
        aid costs 600: it goes from 600 to 0.
        Income recovers when earnings reach 1,600.

      Cliff when earnings go above 1,800
        Total income falls by 50, from 1,850 to 1,800.
        meals costs 50: it goes from 50 to 0.
        Income recovers when earnings reach 1,850.

    """)
}

test "in cents, a cliff keeps whole cents on their side, and a slope starts at the nearest" {
  homes = "household,now,new\nA,333.33,400\nB,600,666.67\n"
  expect report(edges_in_thirds, homes, "--to 2000 --cents") == same_for(["A", "B"], """
    2 drops for 0 <= earnings <= 2,000
      Worse off than on lower earnings: 333.34 <= earnings <= 666.66
      Worse off than on lower earnings: 666.66 < earnings < 1,133.34

      Cliff when earnings reach 333.34
        Total income falls by 600, from 933.33 to 333.33.
        aid costs 600: it goes from 600 to 0.
        Income recovers when earnings go above 666.66.

      Slope as earnings go from 666.67 to 900, losing 1 for each extra 1
        Total income falls by 233.33, from 1,133.33 to 900.
        bonus costs 466.67: it goes from 466.67 to 0.
        Income recovers when earnings reach 1,133.34.

    """)
}
