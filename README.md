# Benefit Cliff Finder

`cliffs` combines a household's benefit and tax rules, and finds the exact earnings at which earning
more leaves it with less. It lists each drop in total income, the rules responsible and the earnings
needed to recover. Total income is earnings plus benefits, less taxes. Rules are applied exactly, and
nothing is rounded while it's worked out. `--cents` rounds what the text report shows.

Building it needs Python 3.11 or later and a C compiler. Ship the whole of out/.

    stet release -o out/cliffs
    out/cliffs examples/rules.txt examples/households.csv --to 60000

Part of what that prints:

    Parent of two: 3 drops for 0 <= earnings <= 60,000
      Worse off than on lower earnings: 20,000 < earnings < 30,606 2/33
      Worse off than on lower earnings: 32,000 <= earnings < 33,555 5/9
      ...
      Cliff when earnings reach 32,000
        Total income falls by 1,400, from 31,400 to 30,000.
        school_meals costs 1,400: it goes from 1,400 to 0, and depends on food_aid.
        Income recovers when earnings reach 33,555 5/9.

A drop is a *cliff*, where income falls at once, or a *slope*, where it falls steadily. The range runs
from `--from` (0 by default) to `--to`, and includes both. `--segments` also lists the straight-line
segments of total income, and `--json` writes everything for a program to read.

- A drop's recovery is the first return to the income just before it, though a later drop may lose that
  again. It's only looked for inside the range, and a drop that hasn't recovered by the end says so.
- A fall is listed in parts wherever any rule changes, even a measure that nothing uses, and each part has
  its own recovery. The "worse off" range gives the whole of it.

The exit code is 0 whether or not there are drops, 1 if the rules or households are refused, 2 for a
wrong option or a file that can't be read, 3 if output was lost, and 4 if Python gave an error or a wrong
answer. If Python's process is killed, it's 101.

Rules are meant to be short formulas. The time for each household grows with the square of the number of
thresholds. A few dozen take a fraction of a second, and a table of 1,000 bands takes over ten seconds.

## Households
A CSV file. Its first column, `household`, has their names. Every other column is a number that the
rules can use by the column's name, such as `children` or `rent`.

## A household's own raise
`--current COLUMN` names the households' column with their present earnings, and `--offer COLUMN`, which needs
it, the one with their earnings after a raise. Rules may still use both. Each adds a paragraph ahead of the drops:

      Now earning 900, with a total income of 1,500
        Worse off than now: 1,000 <= earnings < 1,500
        Every raise up to 2,000 is safe once earnings reach 1,500.

      Offer of 1,200
        Total income falls by 300, from 1,500 to 1,200.
        aid costs 600: it goes from 600 to 0.
        Income recovers when earnings reach 1,500.
        Best up to the offer: 1,600, when earnings are just below 1,000.

- "Worse off than now" gives each range of higher earnings, up to `--to`, with less total income than now.
  Equal income is no loss.
- An offer lists the benefits and taxes whose amounts differ between the two earnings, whatever happens in
  between. If it loses, its recovery is the first return to the present income above it.
- "Best" is the highest total income from the present earnings to the offer, and is only shown if it beats the
  offer's. At an exclusive edge, it's the amount approached. A tie goes to the lowest earnings, and there to
  `at`, then `just below`, then `just above`.

A household is refused if either amount is outside the range, or its offer is below its present earnings. A
name that isn't one of the numeric columns is a wrong option.

## Whole cents
`--cents` shows the text report's earnings, incomes, losses, gains and rules' amounts in whole cents:

      Cliff when earnings reach 32,000
        Total income falls by 1,400, from 31,400 to 30,000.
        school_meals costs 1,400: it goes from 1,400 to 0, and depends on food_aid.
        Income recovers when earnings reach 33,555.56.

- Everything is still worked out exactly, and the same drops and rules are listed, in the same order. Each figure
  is rounded from its own exact amount, so **those in a paragraph may miss adding up by a few cents.**
- An amount goes to the nearest cent, and half a cent goes away from zero. A whole amount has no decimals, and any
  other has two. A loss or a gain that would round to 0 reads `less than 0.01`.
- A cliff's threshold, a recovery or an end of a range goes to the other cent beside it, if the nearest would mislead
  someone who is paid in whole cents. Income that recovers at 30,606.0606 hasn't recovered at 30,606.06, so that
  reads 30,606.07.
- So do the present earnings, the offer and the earnings that the best is "at", if income jumps on the way to the
  nearest. With a cliff at 1,000, an offer of 999.996 reads 999.99. With a jump on both sides, they stay exact.
- A best that's "just below" some earnings rounds up, and one that's "just above" down. If income jumps between the
  best and the first whole cent on that side, or on both sides of a best "at" some earnings, they stay exact, and the
  line ends `, but not at the next whole cent.`
- If income is short again at the first whole cent that meets a recovery, the figure stays exact, and the line ends
  that way too. A recovery at 999.996 does, if there's another cliff at 1,000. If that cent is past `--to`, the
  figure stays exact, with no such ending.
- If the first safe whole cent is past `--to`, both figures in "Every raise up to" stay exact.
- A slope's loss "for each extra 1", the table of segments and error messages stay exact. With `--json`, `--cents`
  changes nothing.

## Rules
    benefit food_aid  # This is a comment.
      only if earnings + cash_aid <= 130% of poverty_line
      add 2400 * (adults + children)
      withdraw 24% of (earnings + cash_aid) above 2000

A rule begins with `benefit`, `tax` or `measure`, and its name. A measure isn't paid or charged, and is
there for other rules to use, so a file with no benefit and no tax is refused. Rules may come in any
order, but are refused if they depend on each other in a circle. A rule's amount starts at 0, and its
steps change it from top to bottom.

| Line | What it does |
|-|-|
| `add AMOUNT` | Adds to the rule's amount. |
| `withdraw AMOUNT` | Takes from it, but not below 0, and never raises it. |
| `cap AMOUNT` | Limits what it has come to so far. |
| any of those, then `if CONDITION` | Takes that step only where the condition holds. |
| `only if CONDITION` | Makes the whole rule 0 unless the condition holds, wherever it's written. Its place only matters for a guard (below). |

A rule with no `add` is refused, and so is a `withdraw` or a `cap` before its rule's first `add`. An `add`
with an `if` counts, even if nobody meets its condition. To switch a rule off on purpose, give it just
`add 0`.

- An **amount** is made of numbers (`1200`, `0.35`, `7.65%`), `earnings`, the households' columns and
  other rules, with `+ - * /` and parentheses. Or it's `RATE of X`, or `RATE of X above THRESHOLD`,
  where each of the three is a number, a name or an amount in parentheses. It can't multiply two
  things that depend on earnings, or divide by one.
- A **condition** compares amounts with `<`, `<=`, `=`, `>=` or `>`. Join several with `and` and `or`,
  of which `and` binds tighter.
- A division by zero is refused. A **guard** is a condition on the households' columns that avoids one, as
  in `add rent / children if children > 0`. It must come before the division, in the same rule, in the
  order that things are tried: the `only if` lines from top to bottom, and then the steps, each with its
  `if` first. A condition is tried from left to right. So `only if children > 0` guards all of its rule's
  steps, but not an `only if` above it, or a measure that the rule uses.

### Bands have to meet
Tables are often published with a cent between their bands, as in `earnings <= 9999.99` and then `earnings >= 10000`.
Neither covers 9,999.995, which would give a cliff that nobody who is paid in whole cents can meet. Write
`earnings < 10000` for the lower band.

Whatever the options, a household is refused if, within the range, its total income jumps just above a whole cent,
and jumps the opposite way on reaching the next. Bands that overlap by that cent are refused too. **Any other gap is
taken as written,** such as that between `<= 9999` and `>= 10000`, and its cliff is reported.

## JSON
The output is `{"households": [...]}`. Each number is an exact string, such as `"1200.5"` or
`"130/3"`, and each bound is like `{"earnings": "32000", "inclusive": true}`. A household has its name
in `household`, and these lists:
- `worse_off`: the ranges, `from` one bound `to` another, where lower earnings would leave it with more.
- `drops`: each has a `shape`, the bound it starts `from`, the earnings it reaches its `bottom_at`,
  `income_before`, `income_after`, `loss`, and the bound of its `recovery`, or null. `responsible` and
  `offsetting` list each `rule` with its amount `before` and `after`, its `gain` to income, and the
  changing rules that it `depends_on`.
- `segments`: each has `from`, `to`, and an `intercept` and a `slope` for `income` and each of the `rules`.

`--current` and `--offer` each add an object after those:
- `current`: its `earnings`, its `income`, the ranges that are `worse_off` than now, and the bound that raises
  are `safe_from`. That's the present earnings if no raise loses, and null if a raise to `--to` does.
- `offer`: its `earnings`, its `income`, its `gain` (negative for a loss), `responsible` and `offsetting` as for
  a drop, its `recovery` (null unless it loses and recovers), and the `best`. That's null, or has `earnings`, a
  `side` (`at`, `below` or `above`) and `income`.

## What's proved, and what's tested
The proofs begin with the rules and households once they've been parsed, and end with each household's exact
results, before they're rounded or written out. src/meaning.stet says what the rules mean, and
`Analysis.is_right_for` in src/analysis.stet gathers what's proved of the results. The proofs rely on the claims
of Stet's `big` and `graph` libraries.

These are **proved** of the exact results of every run that gives any, for every rational amount of earnings:
- Each household has its own results, over just the range that was asked for. Any earnings in that range
  are in exactly one segment, and no others are in any.
- A segment's amount for each rule is what that rule, as written, gives from the earnings, the
  household's facts and the segment's amounts for the other rules. That includes earnings exactly at an
  inclusive or exclusive threshold. Its total income is the earnings plus the benefits, less the taxes.
- Each downward jump and each falling segment is listed once as a drop, in order, and nothing else is. A
  raise that passes none never lowers income.
- Each drop has its own start, bottom, and incomes before and after. Its loss is their difference, and is
  more than 0.
- From a drop until its recovery, or the end of the range if there's none, income is below what it was
  before the drop. At the recovery it's back.
- The "worse off" ranges have just those earnings at which some lower earnings in the range give more.
- The rules responsible for a drop are just those that lower income across it, and the offsetting ones
  just those that raise it. Each is listed once, with its own amounts and its own cost or gain.
- A household's raise is judged at the earnings in its own row and the columns that were named, with the
  total incomes that the rules give there.
- The ranges that are worse than now have just the higher earnings that give less than now. They're in order,
  and no two touch. Raises are called safe from the end of the last one, unless a raise to `--to` loses, and
  no raise that's called safe loses.
- An offer lists just the benefits and taxes that differ, each once, with its own amounts and its own cost or
  gain. Income changes by exactly the raise, plus what they make up, less what they cost.
- Only a losing offer has a recovery. Income is lower than now from the offer until then, or the end of the
  range if there's none, and at the recovery it's back.
- No earnings from now to the offer give more than the best, or than the offer if there's no best. A best beats
  the offer, and its income is really reached or approached where it says, between the two.
- Rules that depend on each other in a circle are never accepted.
- Nor is a rule with no `add`, a `withdraw` or a `cap` before its rule's first `add`, or a file with no
  benefit and no tax.
- The check for a cent between bands refuses a household just when its income has such a pair of jumps. That every
  household is checked is only tested.

Less is proved of the figures that `--cents` shows. These are **proved** of the functions that round them, in
src/precision.stet:
- No figure is a cent or more away from the exact one, and without `--cents` nothing is rounded.
- An amount goes to the nearest cent, and half a cent goes away from zero.
- Cliffs' thresholds and the ends of the listed ranges become whole cents.
- Earnings in whole cents are on the same side of a threshold, an end of a range or a recovery as before rounding.
- A recovery is marked as missed just when the first whole cent that meets it is in the range, and is short. It's
  only rounded if that cent is in the range, and is enough.
- The safe raises either stay exact, or have the same whole cents as before, and at least one.
- The present earnings and the offer are either exact, or whole cents on the same side of every jump in income.
- The best is either exact and marked as missed, or points to a whole cent on its own side of every jump.

Those last four hold because each figure is **checked each time** that it's rounded, and stays exact if it fails. A
figure that's marked as missed is one whose line ends `, but not at the next whole cent.`

Python's `fractions` module locates the crossings, in a sandbox. Nothing is proved about it. Its answers
are **checked on every run**, and if they don't hold up, nothing is reported.

These are **only tested**:
- Reading the command line, the rules and the households.
- That good input gives results at all, without a refusal or a crash, and that Python's answers pass.
- That neighboring segments are joined where no rule changes, so that a slope isn't listed in more parts
  than it needs, and which segment has a threshold if the amounts on both sides meet there.
- The line and the message that a refusal gives.
- Refusing an unknown name or a division by zero, to which the proofs give the value 0.
- That the costliest rule comes first, that a drop's effects add up to its loss, the rules that a blamed
  one "depends on", and a slope's loss for each extra 1.
- Which earnings are given for the best in a tie.
- With `--cents`, that the report uses the right kind of rounding for each figure, and gives a missed one its ending.
  Also that pay, the best, a recovery and the safe raises are rounded whenever they can be, that pay and a best "at"
  some earnings go to the nearer cent if both would do, and that the best lies within the raise that's shown.
- Writing the reports, and the exit codes. Turning one edge into a JSON bound, or one line into an intercept
  and a slope, is proved, but not that each goes in the right field, or how its numbers are written.

The tests generate rules, households and ranges, with every kind of step, amount and condition. They
compare the results and the JSON with a separate, plain way of applying the rules, and read the report in cents
back against the exact one. Other generated rules have thresholds a quarter of a cent apart, for the refusal of a cent
between bands, and for pay, the best, recoveries and safe raises in cents. test/large.py checks the built program's
income, drops, recoveries and raises on large inputs, and its recoveries in cents.
