// The text report's drops and segments.
import ./run { ada, report, three_drops }

test "each drop is listed with its rules and its recovery" {
  expect report(three_drops, ada, "--to 2000 --segments") == """
    Ada: 3 drops for 0 <= earnings <= 2,000
      Worse off than on lower earnings: 1,000 < earnings < 1,175
      Worse off than on lower earnings: 1,900 < earnings <= 2,000

      Slope as earnings go from 1,000 to 1,111 1/9, losing 0.10 for each extra 1
        Total income falls by 11 1/9, from 940 to 928 8/9.
        aid costs 100: it goes from 100 to 0.
        levy costs 22 2/9: it goes from 210 to 232 2/9.
        Income recovers when earnings reach 1,175.

      Cliff when earnings reach 1,111 1/9
        Total income falls by 40, from 928 8/9 to 888 8/9.
        meals costs 50: it goes from 50 to 0, and depends on aid.
        levy makes up 10: it goes from 232 2/9 to 222 2/9, and depends on aid, meals.
        Income recovers when earnings reach 1,161 1/9.

      Cliff when earnings go above 1,900
        Total income falls by 900, from 1,520 to 620.
        levy costs 900: it goes from 380 to 1,280.
        Income hasn't recovered by 2,000, the end of the range.

      Segment                         Total income
      0 <= earnings <= 1,000          140 + 0.80 * earnings
      1,000 < earnings < 1,111 1/9    1,040 - 0.10 * earnings
      1,111 1/9 <= earnings <= 1,900  0 + 0.80 * earnings
      1,900 < earnings <= 2,000       -900 + 0.80 * earnings

    """
}

test "the text keeps exclusive edges, single points and level stretches apart" {
  rules = "tax a\nadd 5 if earnings = -1\nadd earnings if earnings > 0"
  expect report(rules, ada, "--from -2 --to 3 --segments") == """
    Ada: 1 drop for -2 <= earnings <= 3
      Worse off than on lower earnings: earnings = -1

      Cliff when earnings reach -1
        Total income falls by 5, from -1 to -6.
        a costs 5: it goes from 0 to 5.
        Income recovers when earnings go above -1.

      Segment              Total income
      -2 <= earnings < -1  0 + 1 * earnings
      earnings = -1        -5 + 1 * earnings
      -1 < earnings <= 0   0 + 1 * earnings
      0 < earnings <= 3    0

    """
}

test "each household has its own report" {
  homes = "household,children\nAda,1\nBo\u{1b},0\n"
  expect report(three_drops, homes, "--from 0.5 --to 900")
    == "Ada: 0 drops for 0.50 <= earnings <= 900\n\nBo\u{fffd}: 0 drops for 0.50 <= earnings <= 900\n"
}
