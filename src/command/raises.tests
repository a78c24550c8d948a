// What `--current` and `--offer` add to the text report, and when they're refused.
import ./run { RunResult, ada, aid_cliff, raises, refusal, report, run, same_for, three_drops }

const two_dips = """
  benefit aid
    add 600
    only if earnings < 500 or earnings > 500
  tax fee
    add 700 if earnings >= 1000 and earnings <= 1200
  """

test "`--current` lists the raises that lose, ahead of the drops" {
  homes = "household,now\nAda,450\nBo,900\n"
  expect raises(two_dips, homes, "--from 400 --to 2000", "--current now") == """
    Ada
      Now earning 450, with a total income of 1,050
        Worse off than now: earnings = 500
        Worse off than now: 1,000 <= earnings < 1,150
        Every raise up to 2,000 is safe once earnings reach 1,150.
    Bo
      Now earning 900, with a total income of 1,500
        Worse off than now: 1,000 <= earnings <= 1,200
        Every raise up to 2,000 is safe once earnings go above 1,200.
    """
}

test "the ranges that are worse than now start from the present income, even on a slope" {
  rules = """
    benefit aid
      add 50 if earnings < 100
      add 400 - 2 * earnings if earnings > 120 and earnings < 130
    """
  homes = "household,now\nA,125\n"
  expect report(rules, homes, "--to 400 --current now") == """
    A: 3 drops for 0 <= earnings <= 400
      Worse off than on lower earnings: 100 <= earnings <= 120
      Worse off than on lower earnings: 120 < earnings < 280

      Now earning 125, with a total income of 275
        Worse off than now: 125 < earnings < 275
        Every raise up to 400 is safe once earnings reach 275.

      Cliff when earnings reach 100
        Total income falls by 50, from 150 to 100.
        aid costs 50: it goes from 50 to 0.
        Income recovers when earnings go above 120.

      Slope as earnings go from 120 to 130, losing 1 for each extra 1
        Total income falls by 10, from 280 to 270.
        aid costs 20: it goes from 160 to 140.
        Income recovers when earnings reach 280.

      Cliff when earnings reach 130
        Total income falls by 140, from 270 to 130.
        aid costs 140: it goes from 140 to 0.
        Income recovers when earnings reach 270.

    """
}

test "an offer may lose, gain, or equal the present earnings" {
  homes = "household,now,new\nAda,900,1200\nBo,100,1200\nCy,1000,1000\n"
  expect raises(aid_cliff, homes, "--to 2000", "--current now --offer new") == """
    Ada
      Now earning 900, with a total income of 1,500
        Worse off than now: 1,000 <= earnings < 1,500
        Every raise up to 2,000 is safe once earnings reach 1,500.
      Offer of 1,200
        Total income falls by 300, from 1,500 to 1,200.
        aid costs 600: it goes from 600 to 0.
        Income recovers when earnings reach 1,500.
        Best up to the offer: 1,600, when earnings are just below 1,000.
    Bo
      Now earning 100, with a total income of 700
        No raise up to 2,000 loses money.
      Offer of 1,200
        Total income rises by 500, from 700 to 1,200.
        aid costs 600: it goes from 600 to 0.
        Best up to the offer: 1,600, when earnings are just below 1,000.
    Cy
      Now earning 1,000, with a total income of 1,000
        No raise up to 2,000 loses money.
      Offer of 1,000
        Total income stays at 1,000.
    """
}

test "an offer that leaves income the same still lists the rules that differ" {
  homes = "household,now,new\nAda,900,1500\n"
  output = report(aid_cliff, homes, "--to 1500 --current now --offer new")
  expect output.contains("""
        Every raise up to 1,500 is safe once earnings reach 1,500.

      Offer of 1,500
        Total income stays at 1,500.
        aid costs 600: it goes from 600 to 0.
        Best up to the offer: 1,600, when earnings are just below 1,000.
    """)
}

const four_benefits = """
  benefit aid
    add 600
    withdraw 200% of earnings above 400
  benefit meals
    add 100
    only if aid > 0
  benefit care
    add 900
    only if earnings <= 1200
  benefit credit
    add 10% of earnings
    cap 50
  """

test "an offer names the rules that differ, and says if it never recovers" {
  homes = "household,now,new\nAda,300,800\nBo,1200,1500\n"
  expect raises(four_benefits, homes, "--to 2000", "--current now --offer new") == """
    Ada
      Now earning 300, with a total income of 1,930
        Worse off than now: 520 < earnings < 980
        Worse off than now: 1,200 < earnings < 1,880
        Every raise up to 2,000 is safe once earnings reach 1,880.
      Offer of 800
        Total income falls by 180, from 1,930 to 1,750.
        aid costs 600: it goes from 600 to 0.
        meals costs 100: it goes from 100 to 0, and depends on aid.
        credit makes up 20: it goes from 30 to 50.
        Income recovers when earnings reach 980.
        Best up to the offer: 2,040, when earnings are at 400.
    Bo
      Now earning 1,200, with a total income of 2,150
        Worse off than now: 1,200 < earnings <= 2,000
        Income is lower than now at 2,000, the end of the range.
      Offer of 1,500
        Total income falls by 600, from 2,150 to 1,550.
        care costs 900: it goes from 900 to 0.
        Income hasn't recovered by 2,000, the end of the range.
        Best up to the offer: 2,150, when earnings are at 1,200.
    """
}

const bonus_and_aid = """
  benefit bonus
    only if earnings > 500
    add 400
    withdraw 2 * (earnings - 500)
  benefit aid
    add 100
    withdraw earnings - now
  """

test "the best may be just above an edge, and rules may use the present earnings" {
  homes = "household,now,new\nAda,100,800\nBo,600,800\n"
  expect raises(bonus_and_aid, homes, "--to 2000", "--current now --offer new") == """
    Ada
      Now earning 100, with a total income of 200
        No raise up to 2,000 loses money.
      Offer of 800
        Total income rises by 600, from 200 to 800.
        aid costs 100: it goes from 100 to 0.
        Best up to the offer: 900, when earnings are just above 500.
    Bo
      Now earning 600, with a total income of 900
        Worse off than now: 600 < earnings < 900
        Every raise up to 2,000 is safe once earnings reach 900.
      Offer of 800
        Total income falls by 100, from 900 to 800.
        bonus costs 200: it goes from 200 to 0.
        aid costs 100: it goes from 100 to 0.
        Income recovers when earnings reach 900.
        Best up to the offer: 900, when earnings are at 600.
    """
}

// Columns and amounts that are refused.

test "`--current` has to name a numeric column" {
  name = each("wage", "household", "earnings", "aid")
  message = "cliffs: --current: `{name}` isn't one of the households' numeric columns"
  expect run(three_drops, ada, "--to 2000 --current {name}")
    == RunResult { code: 2, output: "", errors: [message] }
}

test "`--offer` needs `--current`, and a numeric column, whatever the households earn" {
  (options, message) = each(
    ("--offer children", "--offer needs --current"),
    (
      "--current children --offer new",
      "--offer: `new` isn't one of the households' numeric columns",
    ),
  )
  outcome = run(three_drops, ada, "--from 5 --to 2000 {options}")
  expect outcome.code == 2 and outcome.output == ""
  expect outcome.errors[0].contains(message)
}

test "present earnings may be at either end of the range, but not outside it" {
  outside = each("99.99", "2000.01")
  homes = "household,children,now\nAda,1,100\nBo,1,2000\n\nCy,1,{outside}\n"
  fault = "the present earnings of {outside.with_commas()} are outside the range"
  expect refusal(three_drops, homes, "--from 100 --to 2000 --current now")
    == "homes:5: for Cy, {fault} 100 <= earnings <= 2,000"
}

test "an offer outside the range, or below the present earnings, is refused" {
  (rows, message) = each(
    (
      "Ada,900,1200\nBo,900,2001",
      "homes:3: for Bo, the offer of 2,001 is outside the range 0 <= earnings <= 2,000",
    ),
    ("Ada,0,-1", "homes:2: for Ada, the offer of -1 is outside the range 0 <= earnings <= 2,000"),
    ("Ada,900,899", "homes:2: for Ada, the offer of 899 is below the present earnings of 900"),
  )
  homes = "household,now,new\n{rows}\n"
  expect refusal(aid_cliff, homes, "--to 2000 --current now --offer new {each("", "--json")}")
    == message
}

// The drops that `raises` leaves out of the tests above.

test "a dip recovers just above its end, even if it is one point wide" {
  homes = "household,now\nAda,450\nBo,900\n"
  expect report(two_dips, homes, "--from 400 --to 2000") == same_for(["Ada", "Bo"], """
    2 drops for 400 <= earnings <= 2,000
      Worse off than on lower earnings: earnings = 500
      Worse off than on lower earnings: 1,000 <= earnings <= 1,200

      Cliff when earnings reach 500
        Total income falls by 600, from 1,100 to 500.
        aid costs 600: it goes from 600 to 0.
        Income recovers when earnings go above 500.

      Cliff when earnings reach 1,000
        Total income falls by 700, from 1,600 to 900.
        fee costs 700: it goes from 0 to 700.
        Income recovers when earnings go above 1,200.

    """)
}

test "a cliff is listed for each household, even one that already earns more" {
  homes = "household,now,new\nAda,900,1200\nBo,100,1200\nCy,1000,1000\n"
  expect report(aid_cliff, homes, "--to 2000") == same_for(["Ada", "Bo", "Cy"], """
    1 drop for 0 <= earnings <= 2,000
      Worse off than on lower earnings: 1,000 <= earnings < 1,600

      Cliff when earnings reach 1,000
        Total income falls by 600, from 1,600 to 1,000.
        aid costs 600: it goes from 600 to 0.
        Income recovers when earnings reach 1,600.

    """)
}

test "a fall is listed in parts wherever a rule changes, each with its own recovery" {
  homes = "household,now,new\nAda,300,800\nBo,1200,1500\n"
  expect report(four_benefits, homes, "--to 2000") == same_for(["Ada", "Bo"], """
    4 drops for 0 <= earnings <= 2,000
      Worse off than on lower earnings: 400 < earnings < 1,090
      Worse off than on lower earnings: 1,200 < earnings <= 2,000

      Slope as earnings go from 400 to 500, losing 0.90 for each extra 1
        Total income falls by 90, from 2,040 to 1,950.
        aid costs 200: it goes from 600 to 400.
        credit makes up 10: it goes from 40 to 50.
        Income recovers when earnings reach 1,090.

      Slope as earnings go from 500 to 700, losing 1 for each extra 1
        Total income falls by 200, from 1,950 to 1,750.
        aid costs 400: it goes from 400 to 0.
        Income recovers when earnings reach 1,000.

      Cliff when earnings reach 700
        Total income falls by 100, from 1,750 to 1,650.
        meals costs 100: it goes from 100 to 0, and depends on aid.
        Income recovers when earnings reach 800.

      Cliff when earnings go above 1,200
        Total income falls by 900, from 2,150 to 1,250.
        care costs 900: it goes from 900 to 0.
        Income hasn't recovered by 2,000, the end of the range.

    """)
}

test "a rule that uses the present earnings gives each household its own drops" {
  homes = "household,now,new\nAda,100,800\nBo,600,800\n"
  expect report(bonus_and_aid, homes, "--to 2000") == """
    Ada: 1 drop for 0 <= earnings <= 2,000
      Worse off than on lower earnings: 500 < earnings < 900

      Slope as earnings go from 500 to 700, losing 1 for each extra 1
        Total income falls by 200, from 900 to 700.
        bonus costs 400: it goes from 400 to 0.
        Income recovers when earnings reach 900.

    Bo: 2 drops for 0 <= earnings <= 2,000
      Worse off than on lower earnings: 500 < earnings < 1,000

      Slope as earnings go from 500 to 600, losing 1 for each extra 1
        Total income falls by 100, from 1,000 to 900.
        bonus costs 200: it goes from 400 to 200.
        Income recovers when earnings reach 1,000.

      Slope as earnings go from 600 to 700, losing 2 for each extra 1
        Total income falls by 200, from 900 to 700.
        bonus costs 200: it goes from 200 to 0.
        aid costs 100: it goes from 100 to 0.
        Income recovers when earnings reach 900.

    """
}
