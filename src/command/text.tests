// The text report's drops and segments.
import ./run { ada, no_facts, report, three_drops }

test "each drop is listed with its rules and its recovery" {
  expect report(three_drops, ada, "--to 2000 --segments") == """
    Ada: 3 drops for 0 <= earnings <= 2,000
      Worse off than on lower earnings: 1,000 < earnings < 1,175
      Worse off than on lower earnings: 1,900 < earnings <= 2,000

      Slope as earnings go from 1,000 to 1,111 1/9, losing 0.10 for each extra 1
        Total income falls by 11 1/9, from 940 to 928 8/9.
        aid costs 100: it goes from 100 to 0.
        levy costs 22 2/9: it goes from 210 to 232 2/9.
        Income recovers when earnings reach 1,175.

      Cliff when earnings reach 1,111 1/9
        Total income falls by 40, from 928 8/9 to 888 8/9.
        meals costs 50: it goes from 50 to 0, and depends on aid.
        levy makes up 10: it goes from 232 2/9 to 222 2/9, and depends on aid, meals.
        Income recovers when earnings reach 1,161 1/9.

      Cliff when earnings go above 1,900
        Total income falls by 900, from 1,520 to 620.
        levy costs 900: it goes from 380 to 1,280.
        Income hasn't recovered by 2,000, the end of the range.

      Segment                         Total income
      0 <= earnings <= 1,000          140 + 0.80 * earnings
      1,000 < earnings < 1,111 1/9    1,040 - 0.10 * earnings
      1,111 1/9 <= earnings <= 1,900  0 + 0.80 * earnings
      1,900 < earnings <= 2,000       -900 + 0.80 * earnings

    """
}

test "the text keeps exclusive edges, single points and level stretches apart" {
  rules = "tax a\nadd 5 if earnings = -1\nadd earnings if earnings > 0"
  expect report(rules, ada, "--from -2 --to 3 --segments") == """
    Ada: 1 drop for -2 <= earnings <= 3
      Worse off than on lower earnings: earnings = -1

      Cliff when earnings reach -1
        Total income falls by 5, from -1 to -6.
        a costs 5: it goes from 0 to 5.
        Income recovers when earnings go above -1.

      Segment              Total income
      -2 <= earnings < -1  0 + 1 * earnings
      earnings = -1        -5 + 1 * earnings
      -1 < earnings <= 0   0 + 1 * earnings
      0 < earnings <= 3    0

    """
}

test "earnings may be negative, and a cliff may be one point wide" {
  rules = """
    tax fee
      add 50 if earnings = -100
      add 100% of earnings above 0
    """
  expect report(rules, no_facts, "--from -200 --to 100 --segments") == """
    A: 1 drop for -200 <= earnings <= 100
      Worse off than on lower earnings: earnings = -100

      Cliff when earnings reach -100
        Total income falls by 50, from -100 to -150.
        fee costs 50: it goes from 0 to 50.
        Income recovers when earnings go above -100.

      Segment                  Total income
      -200 <= earnings < -100  0 + 1 * earnings
      earnings = -100          -50 + 1 * earnings
      -100 < earnings <= 0     0 + 1 * earnings
      0 < earnings <= 100      0

    """
}

test "each household has its own report" {
  homes = "household,children\nAda,1\nBo\u{1b},0\n"
  expect report(three_drops, homes, "--from 0.5 --to 900")
    == "Ada: 0 drops for 0.50 <= earnings <= 900\n\nBo\u{fffd}: 0 drops for 0.50 <= earnings <= 900\n"
}

test "each household's facts give it its own rates, caps and segments" {
  rules = """
    benefit credit
      add rate of earnings
      cap 300
      withdraw 150% of earnings above 1000
    benefit housing
      add rent / children if children > 0
    measure rate
      add 10%
      add 40% if children > 1 or children = 1 and rent > 900
    """
  homes = "household,children,rent\n\"Lee, alone\",0,600\nKim,2,500\n"
  expect report(rules, homes, "--to 2000 --segments") == """
    Lee, alone: 1 drop for 0 <= earnings <= 2,000
      Worse off than on lower earnings: 1,000 < earnings < 1,100

      Slope as earnings go from 1,000 to 1,071 3/7, losing 0.40 for each extra 1
        Total income falls by 28 4/7, from 1,100 to 1,071 3/7.
        credit costs 100: it goes from 100 to 0.
        Income recovers when earnings reach 1,100.

      Segment                         Total income
      0 <= earnings <= 1,000          0 + 1.10 * earnings
      1,000 < earnings < 1,071 3/7    1,500 - 0.40 * earnings
      1,071 3/7 <= earnings <= 2,000  0 + 1 * earnings

    Kim: 1 drop for 0 <= earnings <= 2,000
      Worse off than on lower earnings: 1,000 < earnings < 1,300

      Slope as earnings go from 1,000 to 1,200, losing 0.50 for each extra 1
        Total income falls by 100, from 1,550 to 1,450.
        credit costs 300: it goes from 300 to 0.
        Income recovers when earnings reach 1,300.

      Segment                     Total income
      0 <= earnings <= 600        250 + 1.50 * earnings
      600 < earnings <= 1,000     550 + 1 * earnings
      1,000 < earnings < 1,200    2,050 - 0.50 * earnings
      1,200 <= earnings <= 2,000  250 + 1 * earnings

    """
}
