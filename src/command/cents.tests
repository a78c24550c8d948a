// How `--cents` shows amounts, thresholds and recoveries. cents_raises.tests has the figures that
// only a raise has.
import ./run { ada, no_facts, refusal, report, three_drops }

test "`--cents` shows a cliff, its range and its recovery in cents" {
  rules = """
    benefit meals
      only if earnings < 32000
      add 1400
    benefit aid
      add 1000 / 3
    tax income_tax
      add 10% of earnings
    """
  expect report(rules, no_facts, "--to 60000 --cents") == """
    A: 1 drop for 0 <= earnings <= 60,000
      Worse off than on lower earnings: 32,000 <= earnings < 33,555.56

      Cliff when earnings reach 32,000
        Total income falls by 1,400, from 30,533.33 to 29,133.33.
        meals costs 1,400: it goes from 1,400 to 0.
        Income recovers when earnings reach 33,555.56.

    """
}

test "`--cents` rounds each amount by itself, and half a cent away from zero" {
  rules = """
    benefit aid
      only if earnings <= 10
      add 99.996
    benefit bonus
      only if earnings <= 10
      add 1.005
    tax fee
      add 110.005
      add 2 if earnings > 10
    """
  expect report(rules, no_facts, "--to 50 --cents") == """
    A: 1 drop for 0 <= earnings <= 50
      Worse off than on lower earnings: 10 < earnings <= 50

      Cliff when earnings go above 10
        Total income falls by 103, from 1 to -102.01.
        aid costs 100: it goes from 100 to 0.
        fee costs 2: it goes from 110.01 to 112.01.
        bonus costs 1.01: it goes from 1.01 to 0.
        Income hasn't recovered by 50, the end of the range.

    """
}

test "in cents, a loss too small to show is less than 0.01, and nothing is -0" {
  rules = """
    benefit aid
      only if earnings < 100
      add 0.004
    tax levy
      add 60% of earnings
      add 40.008
    """
  expect report(rules, no_facts, "--to 200 --cents") == """
    A: 1 drop for 0 <= earnings <= 200
      Worse off than on lower earnings: 100 <= earnings < 100.01

      Cliff when earnings reach 100
        Total income falls by less than 0.01, from 0 to -0.01.
        aid costs less than 0.01: it goes from 0 to 0.
        Income recovers when earnings reach 100.01.

    """
}

test "in cents, a gain too small to show is less than 0.01, and only no gain stays level" {
  rules = "tax all\nadd earnings\nbenefit tip\nadd 0.001 if earnings > 5"
  homes = "household,now,new\nAda,1/3,20/3\nBo,6,7\n"
  expect report(rules, homes, "--to 10 --current now --offer new --cents") == """
    Ada: 0 drops for 0 <= earnings <= 10

      Now earning 0.33, with a total income of 0
        No raise up to 10 loses money.

      Offer of 6.67
        Total income rises by less than 0.01, from 0 to 0.
        all costs 6.33: it goes from 0.33 to 6.67.
        tip makes up less than 0.01: it goes from 0 to 0.

    Bo: 0 drops for 0 <= earnings <= 10

      Now earning 6, with a total income of 0
        No raise up to 10 loses money.

      Offer of 7
        Total income stays at 0.
        all costs 1: it goes from 6 to 7.

    """
}

test "in cents, nobody is put on the wrong side of a cliff" {
  (condition, passing, range) = each(
    ("< 100.004", "reach 100.01", "100.01 <= earnings <= 200"),
    ("< 100.006", "reach 100.01", "100.01 <= earnings <= 200"),
    ("<= 100.004", "go above 100", "100 < earnings <= 200"),
    ("<= 100.006", "go above 100", "100 < earnings <= 200"),
  )
  rules = "benefit aid\nadd 500 if earnings {condition}"
  output = report(rules, ada, "--to 200.006 --current children --cents")
  expect output.starts_with("Ada: 1 drop for 0 <= earnings <= 200\n")
  expect output.contains("Worse off than on lower earnings: {range}\n")
  expect output.contains("Worse off than now: {range}\n")
  expect output.contains("Income is lower than now at 200, the end of the range.\n")
  expect output.contains("Cliff when earnings {passing}\n")
  expect output.contains("Income hasn't recovered by 200, the end of the range.\n")
}

// Recoveries.

test "in cents, a recovery is the first whole cent that's enough, and not the nearest" {
  (step, recovery) = each(
    ("add 100 / 3 if earnings < 10", "reach 43.34"),
    ("add 500 if earnings < 10 or earnings > 50.006", "go above 50"),
  )
  rules = "benefit aid\n{step}"
  output = report(rules, ada, "--to 200 --cents")
  expect output.ends_with("Income recovers when earnings {recovery}.\n")
}

test "in cents, a recovery stays exact if the next whole cent is over a cliff or out of range" {
  rules = """
    benefit aid
      add 99.996 if earnings < 900
    benefit care
      add 500 if earnings < 1000
    """
  homes = "household,now,new\nAda,899.998,950\n"
  (to, ending) = each(("2000", ", but not at the next whole cent."), ("999.999", "."))
  output = report(rules, homes, "--to {to} --current now --offer new --cents")
  recovers = "to 0.\n    Income recovers when earnings reach"
  expect output.contains("{recovers} 999.994{ending}\n    Best")
  expect output.contains("{recovers} 999.996{ending}\n")
}

test "in cents, a recovery that no whole cent gives says so, for a drop and for an offer" {
  rules = """
    benefit aid
      add 600 if earnings < 100
    benefit bonus
      add 600 if earnings > 200 and earnings < 200.005
    """
  homes = "household,now,new\nA,50,150\n"
  expect report(rules, homes, "--to 2000 --current now --offer new --cents") == """
    A: 2 drops for 0 <= earnings <= 2,000
      Worse off than on lower earnings: 100 <= earnings <= 200
      Worse off than on lower earnings: 200.01 <= earnings < 800.01

      Now earning 50, with a total income of 650
        Worse off than now: 100 <= earnings <= 200
        Worse off than now: 200.01 <= earnings < 650
        Every raise up to 2,000 is safe once earnings reach 650.

      Offer of 150
        Total income falls by 500, from 650 to 150.
        aid costs 600: it goes from 600 to 0.
        Income recovers when earnings go above 200, but not at the next whole cent.
        Best up to the offer: 700, when earnings are just below 100.

      Cliff when earnings reach 100
        Total income falls by 600, from 700 to 100.
        aid costs 600: it goes from 600 to 0.
        Income recovers when earnings go above 200, but not at the next whole cent.

      Cliff when earnings reach 200.01
        Total income falls by 600, from 800.01 to 200.01.
        bonus costs 600: it goes from 600 to 0.
        Income recovers when earnings reach 800.01.

    """
}

// What stays exact.

test "`--cents` leaves a slope's rate and the table of segments exact" {
  rules = """
    benefit aid
      add 2000 / 3
      withdraw (4 / 3) of earnings above 300
    """
  expect report(rules, no_facts, "--to 2000 --segments --cents") == """
    A: 1 drop for 0 <= earnings <= 2,000
      Worse off than on lower earnings: 300 < earnings < 966.67

      Slope as earnings go from 300 to 800, losing 1/3 for each extra 1
        Total income falls by 166.67, from 966.67 to 800.
        aid costs 666.67: it goes from 666.67 to 0.
        Income recovers when earnings reach 966.67.

      Segment                   Total income
      0 <= earnings <= 300      666 2/3 + 1 * earnings
      300 < earnings < 800      1,066 2/3 - 1/3 * earnings
      800 <= earnings <= 2,000  0 + 1 * earnings

    """
}

test "`--cents` changes nothing in JSON" {
  rules = "benefit aid\n  only if earnings < 100\n  add 100 / 3\n"
  expect report(rules, no_facts, "--to 200 --json {each("", "--cents")}").trim()
    == [
      `{"households":[{"household":"A","worse_off":[{"from":{"earnings":"100","inclusive":true},`,
      `"to":{"earnings":"400/3","inclusive":false}}],"drops":[{"shape":"cliff",`,
      `"from":{"earnings":"100","inclusive":true},"bottom_at":"100","income_before":"400/3",`,
      `"income_after":"100","loss":"100/3","responsible":[{"rule":"aid","before":"100/3",`,
      `"after":"0","gain":"-100/3","depends_on":[]}],"offsetting":[],`,
      `"recovery":{"earnings":"400/3","inclusive":true}}],"segments":[`,
      `{"from":{"earnings":"0","inclusive":true},"to":{"earnings":"100","inclusive":false},`,
      `"income":{"intercept":"100/3","slope":"1"},"rules":{"aid":{"intercept":"100/3","slope":"0"}}},`,
      `{"from":{"earnings":"100","inclusive":true},"to":{"earnings":"200","inclusive":true},`,
      `"income":{"intercept":"0","slope":"1"},"rules":{"aid":{"intercept":"0","slope":"0"}}}]}]}`,
    ].join("")
}

test "`--cents` leaves a refusal's figures exact" {
  homes = "household,children,now\nAda,1,100.004\n"
  fault = "the present earnings of 100.004 are outside the range 0 <= earnings <= 100.001"
  expect refusal(three_drops, homes, "--to 100.001 --current now --cents")
    == "homes:2: for Ada, {fault}"
}
