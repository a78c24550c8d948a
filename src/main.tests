import system { FakeEnv, FakeLog, FakeStdout }
import ./calculation { Node }
import ./command/run { ada, disk_with, three_drops }
import ./crossings { Crossings }

with Env = FakeEnv.new(),
  Fs, Disk = disk_with(three_drops, ada),
  Log = FakeLog.new(),
  Stdout, Console = FakeStdout.new()

pub fn command(arguments: Str) -> u8 {
  Env.arguments = arguments.words().map(word => copy word)
  main()
}

test "a wrong command line or a missing file exits with 2" {
  arguments =
    each("rules homes", "rules homes --to x", "rules homes --from 2 --to 1", "rules x --to 1")
  expect command(arguments) == 2 and Stdout.out == ""
}

test "nothing is reported if Python misses a crossing" {
  Crossings.of_choices.answer_next([])
  expect command("rules homes --to 2000") == 4 and Stdout.out == ""
}

type BrokenPython {}

BrokenPython is Crossings {
  fn of_choices(self, _nodes: [Node], _low: Fraction, _high: Fraction) -> List<Fraction> {
    fail glue.LibraryError { message: "out of memory" }
  }

  forward of_level
}

test "nothing is reported if Python fails" {
  with Crossings = BrokenPython {} { expect command("rules homes --to 2000") == 4 }
  expect Log.lines == ["cliffs: Python failed: out of memory"] and Stdout.out == ""
}

test "a report that can't be written exits with 3" {
  Stdout.lost = true
  expect command("rules homes --to 2000") == 3
}

test "in cents, a raise isn't called safe a cent too soon" {
  Fs.files["rules"] = copy "benefit aid\nadd 100 / 3 if earnings < 10".bytes
  expect command("rules homes --to 200 --current children --cents") == 0
  expect Stdout.out.contains("""
        Worse off than now: 10 <= earnings < 34.34
        Every raise up to 200 is safe once earnings reach 34.34.
    """)
}

test "in cents, a loss that begins after the last whole cent isn't put at that cent" {
  Fs.files["rules"] = copy "benefit aid\nadd 500 if earnings < 100.003".bytes
  expect command("rules homes --to 100.006 --current children --cents") == 0
  expect Stdout.out.contains("""
        Worse off than now: 100 < earnings < 100.01
        Income is lower than now at 100.006, the end of the range.
    """)
}

test "`--cents` covers the present earnings and the offer" {
  Fs.files["rules"] = copy """
    benefit aid
      only if earnings < 1000
      add 500
    tax payroll
      add 7.65% of earnings
    """.bytes
  Fs.files["homes"] = copy "household,now,new\nA,900.50,1215\n".bytes
  expect command("rules homes --to 2000 --current now --offer new --cents") == 0
  expect Stdout.out == """
    A: 1 drop for 0 <= earnings <= 2,000
      Worse off than on lower earnings: 1,000 <= earnings < 1,541.42

      Now earning 900.50, with a total income of 1,331.61
        Worse off than now: 1,000 <= earnings < 1,441.92
        Every raise up to 2,000 is safe once earnings reach 1,441.92.

      Offer of 1,215
        Total income falls by 209.56, from 1,331.61 to 1,122.05.
        aid costs 500: it goes from 500 to 0.
        payroll costs 24.06: it goes from 68.89 to 92.95.
        Income recovers when earnings reach 1,441.92.
        Best up to the offer: 1,423.50, when earnings are just below 1,000.

      Cliff when earnings reach 1,000
        Total income falls by 500, from 1,423.50 to 923.50.
        aid costs 500: it goes from 500 to 0.
        Income recovers when earnings reach 1,541.42.

    """
}

test "in cents, the best goes to a cent on its own side of any jump, or says that none is" {
  (steps, best) = each(
    ("add 500\nwithdraw 2 of earnings above 100.004", "600, when earnings are at 100"),
    ("add 500\nwithdraw 2 of earnings above 100.006", "600.01, when earnings are at 100.01"),
    ("add 500 if earnings < 100.004", "600, when earnings are just below 100.01"),
    ("add 500 if earnings < 100.006", "600.01, when earnings are just below 100.01"),
    ("add 500 if earnings <= 100.004", "600, when earnings are at 100"),
    ("add 500 if earnings <= 100.006", "600.01, when earnings are at 100"),
    ("add 700 - 2 * earnings if earnings >= 100.004", "600, when earnings are at 100.01"),
    ("add 700 - 2 * earnings if earnings > 100.004", "600, when earnings are just above 100"),
    ("add 700 - 2 * earnings if earnings > 100.006", "599.99, when earnings are just above 100"),
    (
      "add 500 if earnings = 100.004",
      "600, when earnings are at 100.004, but not at the next whole cent",
    ),
    (
      "add 500 if earnings > 99.99 and earnings < 99.996",
      "600, when earnings are just below 99.996, but not at the next whole cent",
    ),
    (
      "add 500 if earnings > 99.995 and earnings < 100",
      "600, when earnings are just below 100, but not at the next whole cent",
    ),
    (
      "add 500 if earnings >= 99.99 and earnings < 99.993",
      "599.99, when earnings are just below 100",
    ),
  )
  Fs.files["rules"] = copy "benefit aid\n{steps}".bytes
  Fs.files["homes"] = copy "household,now,new\nAda,0,200\n".bytes
  expect command("rules homes --to 200 --current now --offer new --cents") == 0
  expect Stdout.out.contains("Best up to the offer: {best}.\n")
}

test "in cents, the present earnings and the offer stay on their own side of a cliff" {
  Fs.files["rules"] = copy """
    benefit aid
      add 600 if earnings < 1000
    benefit meals
      add 50 if earnings <= 1800
    """.bytes
  Fs.files["homes"] = copy "household,now,new\nA,900,999.996\nB,1800.004,1900.004\n".bytes
  expect command("rules homes --to 2000 --current now --offer new --cents") == 0
  expect Stdout.out == """
    A: 2 drops for 0 <= earnings <= 2,000
      Worse off than on lower earnings: 1,000 <= earnings < 1,600
      Worse off than on lower earnings: 1,800 < earnings < 1,850

      Now earning 900, with a total income of 1,550
        Worse off than now: 1,000 <= earnings < 1,500
        Every raise up to 2,000 is safe once earnings reach 1,500.

      Offer of 999.99
        Total income rises by 100, from 1,550 to 1,650.

      Cliff when earnings reach 1,000
        Total income falls by 600, from 1,650 to 1,050.
        aid costs 600: it goes from 600 to 0.
        Income recovers when earnings reach 1,600.

      Cliff when earnings go above 1,800
        Total income falls by 50, from 1,850 to 1,800.
        meals costs 50: it goes from 50 to 0.
        Income recovers when earnings reach 1,850.

    B: 2 drops for 0 <= earnings <= 2,000
      Worse off than on lower earnings: 1,000 <= earnings < 1,600
      Worse off than on lower earnings: 1,800 < earnings < 1,850

      Now earning 1,800.01, with a total income of 1,800
        No raise up to 2,000 loses money.

      Offer of 1,900
        Total income rises by 100, from 1,800 to 1,900.

      Cliff when earnings reach 1,000
        Total income falls by 600, from 1,650 to 1,050.
        aid costs 600: it goes from 600 to 0.
        Income recovers when earnings reach 1,600.

      Cliff when earnings go above 1,800
        Total income falls by 50, from 1,850 to 1,800.
        meals costs 50: it goes from 50 to 0.
        Income recovers when earnings reach 1,850.

    """
}

test "in cents, pay is at the nearest cent, unless income jumps on the way, even out of range" {
  (condition, pay, shown) = each(
    ("< 500", "100.006", "100.01"),
    ("< 500", "100.004", "100"),
    ("< 100.01", "100.006", "100"),
    ("<= 100.01", "100.006", "100.01"),
    ("<= 100.006", "100.006", "100"),
    ("> 100", "100.004", "100.01"),
    (">= 100.004", "100.004", "100.01"),
    ("= 100.004", "100.004", "100.004"),
    ("> 100.002 and earnings < 100.008", "100.004", "100.004"),
  )
  Fs.files["rules"] = copy "benefit aid\nadd 600 if earnings {condition}".bytes
  Fs.files["homes"] = copy "household,now\nAda,{pay}\n".bytes
  range = "--from {each("0", pay)} --to {each("200", pay)}"
  expect command("rules homes {range} --current now --offer now --cents") == 0
  expect Stdout.out.contains("Now earning {shown}, ") and Stdout.out.contains("Offer of {shown}\n")
}

test "in cents, the best is neither below the present earnings nor past the offer" {
  Fs.files["rules"] = copy """
    benefit aid
      add 600 if earnings < 1000 / 3
    benefit bonus
      only if earnings > 2000 / 3
      add 600
      withdraw 200% of earnings above 600
    """.bytes
  Fs.files["homes"] = copy "household,now,new\nA,333.33,400\nB,600,666.67\n".bytes
  expect command("rules homes --to 2000 --current now --offer new --cents") == 0
  expect Stdout.out == """
    A: 2 drops for 0 <= earnings <= 2,000
      Worse off than on lower earnings: 333.34 <= earnings <= 666.66
      Worse off than on lower earnings: 666.66 < earnings < 1,133.34

      Now earning 333.33, with a total income of 933.33
        Worse off than now: 333.34 <= earnings <= 666.66
        Worse off than now: 866.67 < earnings < 933.33
        Every raise up to 2,000 is safe once earnings reach 933.33.

      Offer of 400
        Total income falls by 533.33, from 933.33 to 400.
        aid costs 600: it goes from 600 to 0.
        Income recovers when earnings go above 666.66.
        Best up to the offer: 933.33, when earnings are just below 333.34.

      Cliff when earnings reach 333.34
        Total income falls by 600, from 933.33 to 333.33.
        aid costs 600: it goes from 600 to 0.
        Income recovers when earnings go above 666.66.

      Slope as earnings go from 666.67 to 900, losing 1 for each extra 1
        Total income falls by 233.33, from 1,133.33 to 900.
        bonus costs 466.67: it goes from 466.67 to 0.
        Income recovers when earnings reach 1,133.34.

    B: 2 drops for 0 <= earnings <= 2,000
      Worse off than on lower earnings: 333.34 <= earnings <= 666.66
      Worse off than on lower earnings: 666.66 < earnings < 1,133.34

      Now earning 600, with a total income of 600
        No raise up to 2,000 loses money.

      Offer of 666.67
        Total income rises by 533.33, from 600 to 1,133.33.
        bonus makes up 466.66: it goes from 0 to 466.66.
        Best up to the offer: 1,133.33, when earnings are just above 666.66.

      Cliff when earnings reach 333.34
        Total income falls by 600, from 933.33 to 333.33.
        aid costs 600: it goes from 600 to 0.
        Income recovers when earnings go above 666.66.

      Slope as earnings go from 666.67 to 900, losing 1 for each extra 1
        Total income falls by 233.33, from 1,133.33 to 900.
        bonus costs 466.67: it goes from 466.67 to 0.
        Income recovers when earnings reach 1,133.34.

    """
}

test "in cents, a best that no whole cent is next to stays exact, and says so" {
  Fs.files["rules"] = copy """
    benefit low
      add 600 if earnings < 666.67
    benefit high
      add 500 if earnings > 2000 / 3
      withdraw earnings - 600
    """.bytes
  Fs.files["homes"] = copy "household,now,new\nA,600,700\n".bytes
  expect command("rules homes --to 2000 --current now --offer new --cents") == 0
  expect Stdout.out == """
    A: 1 drop for 0 <= earnings <= 2,000
      Worse off than on lower earnings: 666.67 <= earnings < 1,700

      Now earning 600, with a total income of 1,200
        Worse off than now: 666.67 <= earnings < 1,200
        Every raise up to 2,000 is safe once earnings reach 1,200.

      Offer of 700
        Total income falls by 100, from 1,200 to 1,100.
        low costs 600: it goes from 600 to 0.
        high makes up 400: it goes from 0 to 400.
        Income recovers when earnings reach 1,200.
        Best up to the offer: 1,700, when earnings are just above 666 2/3, but not at the next whole cent.

      Cliff when earnings reach 666.67
        Total income falls by 600, from 1,700 to 1,100.
        low costs 600: it goes from 600 to 0.
        Income recovers when earnings reach 1,700.

    """
}

test "in cents, raises aren't called safe from past the end" {
  Fs.files["rules"] = copy """
    benefit aid
      add 100 / 3 if earnings < 100
    """.bytes
  Fs.files["homes"] = copy "household,now\nA,90\n".bytes
  expect command("rules homes --to 123.335 --current now --cents") == 0
  expect Stdout.out == """
    A: 1 drop for 0 <= earnings <= 123.33
      Worse off than on lower earnings: 100 <= earnings <= 123.33

      Now earning 90, with a total income of 123.33
        Worse off than now: 100 <= earnings < 123.34
        Every raise up to 123.335 is safe once earnings reach 123 1/3.

      Cliff when earnings reach 100
        Total income falls by 33.33, from 133.33 to 100.
        aid costs 33.33: it goes from 33.33 to 0.
        Income hasn't recovered by 123.33, the end of the range.

    """
}

test "in cents, the safe raises stay exact just if they have no whole cent" {
  (step, to, safe) = each(
    ("add 100 / 3 if earnings < 100", "123.34", "123.34 is safe once earnings reach 123.34"),
    ("add 100 / 3 if earnings < 100", "123.349", "123.34 is safe once earnings reach 123.34"),
    ("add 100 / 3 if earnings < 100", "370/3", "123 1/3 is safe once earnings reach 123 1/3"),
    (
      "add 50 if earnings < 95 or earnings > 100",
      "100.009",
      "100.009 is safe once earnings go above 100",
    ),
    (
      "add 50 if earnings < 95 or earnings > 100.002",
      "100.009",
      "100.009 is safe once earnings go above 100.002",
    ),
    (
      "add 50 if earnings < 95 or earnings > 100.002",
      "100.011",
      "100.01 is safe once earnings go above 100",
    ),
  )
  Fs.files["rules"] = copy "benefit aid\n{step}".bytes
  Fs.files["homes"] = copy "household,now\nAda,90\n".bytes
  expect command("rules homes --to {to} --current now --cents") == 0
  expect Stdout.out.contains("Every raise up to {safe}.\n")
}
