// Which rules and households are refused, and some that look odd but aren't.
import ./run { ada, refusal, report, run, three_drops }

test "a refusal names the file and the line, and nothing is reported" {
  both = "household,children\nAda,1\nBo,2\n"
  expect refusal("tax a\nadd b\ntax b\nadd a", both, "--to 10")
    == "rules:1: rules depend on each other in a circle: a -> b -> a"
  expect refusal("tax a\nadd 1 / (children - 2)", both, "--to 10")
    == "rules:2: for Bo, this divides by zero"
  expect refusal(three_drops, "household\nAda\nAda", "--to 10")
    == "homes:3: there's already a household named Ada"
}

test "a circle is refused even if it runs through a step that applies to nobody" {
  rules = """
    benefit aid
      add 600
      withdraw meals if children > 5
    benefit meals
      only if aid > 0
      add 100
    """
  homes = "household,children\nA,1\n"
  expect refusal(rules, homes, "--to 2000")
    == "rules:1: rules depend on each other in a circle: aid -> meals -> aid"
}

test "a division by zero for one household stops the whole run" {
  rules = """
    benefit housing
      add rent / children
    """
  homes = "household,children,rent\nAda,2,600\nBo,0,600\n"
  expect refusal(rules, homes, "--to 2000") == "rules:2: for Bo, this divides by zero"
}

test "a file with no rules is refused, and not reported as having no drops" {
  rules = each("", "# The rules for next year\n\n")
  expect refusal(rules, ada, "--to 2000") == "rules:1: there are no rules"
}

test "a file that has only measures is refused at line 1" {
  text = "measure aid\n  add 5000\n  only if earnings < 1000\n"
  rules = "{each("", "# Next year's rules\n")}{text}"
  expect refusal(rules, ada, "--to 2000") == "rules:1: there's no benefit or tax, only measures"
}

test "a rule with no `add` is refused where it begins, whatever other steps it has" {
  (rules, message) = each(
    ("benefit aid\n  only if earnings < 1000\n", "rules:1: aid has no `add`"),
    (
      "tax fee\n  add 10% of earnings\nbenefit aid\n  only if earnings < 1000\n",
      "rules:3: aid has no `add`",
    ),
    (
      "benefit aid\n  add 600\ntax fee\n  withdraw 10% of earnings\n  cap 50\n",
      "rules:3: fee has no `add`",
    ),
    ("benefit aid\n  add 600\nmeasure unused\n", "rules:3: unused has no `add`"),
  )
  expect refusal(rules, ada, "--to 2000") == message
}

test "a `withdraw` or a `cap` before its rule's first `add` is refused at that step" {
  (rules, message) = each(
    (
      "benefit aid\n  withdraw 200% of earnings above 400\n  add 600\n",
      "rules:2: aid has a `withdraw` before its first `add`",
    ),
    (
      """
        benefit aid
          add 600

        # The most that's counted
        measure counted
          only if children > 0
          cap 100 if children > 5
          add earnings
        """,
      "rules:7: counted has a `cap` before its first `add`",
    ),
    ("tax fee\n  cap 50\n  add earnings\n", "rules:2: fee has a `cap` before its first `add`"),
  )
  expect refusal(rules, ada, "--to 2000 {each("", "--json")}") == message
}

test "a steep means test never gives the all-clear, wherever the `add` is or isn't" {
  kind = each("benefit", "measure")
  means_test =
    each("withdraw 200% of earnings above 400", "cap 1400 - 2 * earnings", "only if earnings < 400")
  steps = each("add 600\n{means_test}", "{means_test}\nadd 600", means_test)
  rules = "{kind} aid\n{steps}"
  outcome = run(rules, ada, "--to 2000")
  is_refused = outcome.code == 1
  expect is_refused or outcome.output.contains("Worse off than on lower earnings: 400 <")
}

test "an `only if` may come first, and an `add` may have a condition or follow a `withdraw`" {
  rules = """
    benefit aid
      only if earnings < 1500
      add 600 if children > 0
      withdraw 200% of earnings above 400
      add 50
    """
  homes = "household,children\nAda,1\nBo,0\n"
  expect report(rules, homes, "--to 2000") == """
    Ada: 2 drops for 0 <= earnings <= 2,000
      Worse off than on lower earnings: 400 < earnings < 1,000
      Worse off than on lower earnings: 1,500 <= earnings < 1,550

      Slope as earnings go from 400 to 700, losing 1 for each extra 1
        Total income falls by 300, from 1,050 to 750.
        aid costs 600: it goes from 650 to 50.
        Income recovers when earnings reach 1,000.

      Cliff when earnings reach 1,500
        Total income falls by 50, from 1,550 to 1,500.
        aid costs 50: it goes from 50 to 0.
        Income recovers when earnings reach 1,550.

    Bo: 1 drop for 0 <= earnings <= 2,000
      Worse off than on lower earnings: 1,500 <= earnings < 1,550

      Cliff when earnings reach 1,500
        Total income falls by 50, from 1,550 to 1,500.
        aid costs 50: it goes from 50 to 0.
        Income recovers when earnings reach 1,550.

    """
}

test "a rule may be switched off, apply to nobody, or be a measure that nothing uses" {
  rules = """
    benefit aid  # Switched off
      add 0
    tax fee
      add 900 if children > 5
      cap 100
    measure unused
      add 1 if earnings >= 600
    """
  expect report(rules, ada, "--to 2000") == "Ada: 0 drops for 0 <= earnings <= 2,000\n"
}
