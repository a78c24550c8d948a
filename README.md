# Benefit Cliff Finder

A raise can leave a household with less, if it costs more in benefits and taxes than it brings in. `cliffs` finds the
exact earnings at which that happens. You give it benefit and tax rules and some households, and it lists each drop in
total income, the rules responsible and the earnings needed to recover. Total income is earnings plus benefits, less
taxes.

## A first example
Build the program with this command, which needs Python 3.11 or later and a C compiler. To ship it, copy the whole
of out/.

    stet release -o out/cliffs

These rules pay 300 for each child until earnings reach 1,000, and tax earnings at 10%.

    $ cat examples/small/rules.txt
    benefit aid
      add 300 * children
      only if earnings < 1000

    tax income_tax
      add 10% of earnings

There's one household, with two children. Its columns `now` and `new` are for the next example.

    $ cat examples/small/households.csv
    household,children,now,new
    Ada,2,900,1200

This command looks at all earnings from 0 to 2,000.

    $ out/cliffs examples/small/rules.txt examples/small/households.csv --to 2000
    Ada: 1 drop for 0 <= earnings <= 2,000
      Worse off than on lower earnings: 1,000 <= earnings < 1,666 2/3

      Cliff when earnings reach 1,000
        Total income falls by 600, from 1,500 to 900.
        aid costs 600: it goes from 600 to 0.
        Income recovers when earnings reach 1,666 2/3.

So Ada loses 600 on reaching 1,000, and has to earn 1,666 2/3 to get it back. A drop like that, where income falls at
once, is a *cliff*. One where it falls steadily is a *slope*. For a larger example, run examples/rules.txt and
examples/households.csv with `--to 60000`.

## Judging a raise
`--current` names the column with each household's present earnings, and `--offer` the one with its earnings after a
raise. Each adds a paragraph ahead of the drops. Ada earns 900, and has been offered 1,200.

    $ out/cliffs examples/small/rules.txt examples/small/households.csv --to 2000 --current now --offer new
    Ada: 1 drop for 0 <= earnings <= 2,000
      Worse off than on lower earnings: 1,000 <= earnings < 1,666 2/3

      Now earning 900, with a total income of 1,410
        Worse off than now: 1,000 <= earnings < 1,566 2/3
        Every raise up to 2,000 is safe once earnings reach 1,566 2/3.

      Offer of 1,200
        Total income falls by 330, from 1,410 to 1,080.
        aid costs 600: it goes from 600 to 0.
        income_tax costs 30: it goes from 90 to 120.
        Income recovers when earnings reach 1,566 2/3.
        Best up to the offer: 1,500, when earnings are just below 1,000.

      Cliff when earnings reach 1,000
        Total income falls by 600, from 1,500 to 900.
        aid costs 600: it goes from 600 to 0.
        Income recovers when earnings reach 1,666 2/3.

## Showing whole cents
Every figure is exact, so it may be a fraction such as 1,666 2/3. `--cents` shows the report in whole cents.

    $ out/cliffs examples/small/rules.txt examples/small/households.csv --to 2000 --cents
    Ada: 1 drop for 0 <= earnings <= 2,000
      Worse off than on lower earnings: 1,000 <= earnings < 1,666.67

      Cliff when earnings reach 1,000
        Total income falls by 600, from 1,500 to 900.
        aid costs 600: it goes from 600 to 0.
        Income recovers when earnings reach 1,666.67.

## Options
| Option | What it does |
|-|-|
| `--to EARNINGS` | Gives the highest earnings to look at. It's required. |
| `--from EARNINGS` | Gives the lowest, which is 0 by default. The range includes both ends. |
| `--current COLUMN` | Lists the raises that would leave each household with less than it has now. |
| `--offer COLUMN` | Says what one raise would gain or lose. It needs `--current`. |
| `--cents` | Rounds the text report to whole cents. |
| `--segments` | Also lists the straight-line segments of total income. |
| `--json` | Writes everything for a program to read. |

The exit code is 0 whether or not there are drops, 1 if the rules or households are refused, 2 for a wrong option or a
file that can't be read, 3 if output was lost, and 4 if Python gave an error or a wrong answer. If Python's process is
killed, it's 101.

## Households
The households are in a CSV file. Its first column, `household`, has their names. Every other column is a number that
the rules can use by the column's name, such as `children` or `rent`.

## Rules
A rule can use the earnings, the households' columns and other rules:

    benefit food_aid  # This is a comment.
      only if earnings + cash_aid <= 130% of poverty_line
      add 2400 * (adults + children)
      withdraw 24% of (earnings + cash_aid) above 2000

A rule begins with `benefit`, `tax` or `measure`, and its name. A measure isn't paid or charged, and is
there for other rules to use, so a file with no benefit and no tax is refused. Rules may come in any
order, but are refused if they depend on each other in a circle. A rule's amount starts at 0, and its
steps change it from top to bottom.

| Line | What it does |
|-|-|
| `add AMOUNT` | Adds to the rule's amount. |
| `withdraw AMOUNT` | Takes from it, but not below 0, and never raises it. |
| `cap AMOUNT` | Limits what it has come to so far. |
| any of those, then `if CONDITION` | Takes that step only where the condition holds. |
| `only if CONDITION` | Makes the whole rule 0 unless the condition holds, wherever it's written. Its place only matters for a guard (below). |

A rule with no `add` is refused, and so is a `withdraw` or a `cap` before its rule's first `add`. An `add`
with an `if` counts, even if nobody meets its condition. To switch a rule off on purpose, give it just
`add 0`.

- An **amount** is made of numbers (`1200`, `0.35`, `7.65%`), `earnings`, the households' columns and
  other rules, with `+ - * /` and parentheses. Or it's `RATE of X`, or `RATE of X above THRESHOLD`,
  where each of the three is a number, a name or an amount in parentheses. It can't multiply two
  things that depend on earnings, or divide by one.
- A **condition** compares amounts with `<`, `<=`, `=`, `>=` or `>`. Join several with `and` and `or`,
  of which `and` binds tighter.
- A division by zero is refused. A **guard** is a condition on the households' columns that avoids one, as
  in `add rent / children if children > 0`. It must come before the division, in the same rule, in the
  order that things are tried: the `only if` lines from top to bottom, and then the steps, each with its
  `if` first. A condition is tried from left to right. So `only if children > 0` guards all of its rule's
  steps, but not an `only if` above it, or a measure that the rule uses.

### Bands have to meet
Tables are often published with a cent between their bands, as in `earnings <= 9999.99` and then `earnings >= 10000`.
Neither covers 9,999.995, which would give a cliff that nobody who is paid in whole cents can meet. Write
`earnings < 10000` for the lower band.

Whatever the options, a household is refused if, within the range, its total income jumps just above a whole cent,
and jumps the opposite way on reaching the next. Bands that overlap by that cent are refused too. **Any other gap is
taken as written,** such as that between `<= 9999` and `>= 10000`, and its cliff is reported.

## Fine points
### Drops
- The rules responsible for a drop are the benefits and taxes that lower income across it, with the costliest first.
  Those that make up part of it come after them.
- A drop's recovery is the first return to the income just before it, though a later drop may lose that again. It's
  only looked for inside the range, and a drop that hasn't recovered by the end says so.
- A fall is listed in parts wherever any rule changes, even a measure that nothing uses, and each part has its own
  recovery. The "worse off" range gives the whole of it.

### Raises
- "Worse off than now" gives each range of higher earnings, up to `--to`, with less total income than now. Equal
  income is no loss, and ranges that touch are joined.
- An offer lists the benefits and taxes whose amounts differ between the two earnings, whatever happens in between.
  If it loses, its recovery is the first return to the present income above it.
- "Best" is the highest total income from the present earnings to the offer, and is only shown if it beats the
  offer's. At an exclusive edge, it's the amount approached. A tie goes to the lowest earnings, and there to `at`,
  then `just below`, then `just above`.
- A household is refused if either amount is outside the range, or its offer is below its present earnings. A name
  that isn't one of the numeric columns is a wrong option. Rules may still use both columns.

### Whole cents
With `--cents`, everything is still worked out exactly, and the same drops and rules are listed, in the same order.
Each figure is rounded from its own exact amount, so **those in a paragraph may miss adding up by a few cents.** A
whole amount has no decimals, and any other has two. A loss or a gain that would round to 0 reads `less than 0.01`.

Amounts and a slope's two ends go to the nearest cent, and half a cent goes away from zero. Other earnings do too,
unless that would mislead someone who is paid in whole cents. They then go to the other cent beside them:
- A cliff's threshold, a recovery and an end of a range keep every whole cent on its own side. Income that recovers
  at 30,606.0606 hasn't recovered at 30,606.06, so that reads 30,606.07.
- The present earnings, the offer and the earnings that the best is "at" don't cross a jump in income. With a cliff
  at 1,000, an offer of 999.996 reads 999.99.
- A best that's "just below" some earnings rounds up, and one that's "just above" rounds down.

Some figures stay exact:
- The present earnings and the offer do if income jumps on the way to both cents beside them.
- The best's earnings do if income jumps between them and the first whole cent on the best's side, or on both sides
  of a best "at" some earnings. The line then ends `, but not at the next whole cent.`
- A recovery does if income is short again at the first whole cent that meets it, and its line ends that way too.
  That happens to a recovery at 999.996 if there's another cliff at 1,000. If that cent is past `--to`, the figure
  stays exact with no such ending.
- Both figures in "Every raise up to" do if the first safe whole cent is past `--to`.
- A slope's loss "for each extra 1", the table of segments, error messages and JSON are never rounded.

### Speed
Rules are meant to be short formulas. The time for each household grows with the square of the number of thresholds.
A few dozen take a fraction of a second, and a table of 1,000 bands takes over ten seconds.

## JSON
The output is `{"households": [...]}`. Each number is an exact string, such as `"1200.5"` or
`"130/3"`, and each bound is like `{"earnings": "32000", "inclusive": true}`. A household has its name
in `household`, and these lists:
- `worse_off`: the ranges, `from` one bound `to` another, where lower earnings would leave it with more.
- `drops`: each has a `shape`, the bound it starts `from`, the earnings it reaches its `bottom_at`,
  `income_before`, `income_after`, `loss`, and the bound of its `recovery`, or null. `responsible` and
  `offsetting` list each `rule` with its amount `before` and `after`, its `gain` to income, and the
  changing rules that it `depends_on`.
- `segments`: each has `from`, `to`, and an `intercept` and a `slope` for `income` and each of the `rules`.

`--current` and `--offer` each add an object after those:
- `current`: its `earnings`, its `income`, the ranges that are `worse_off` than now, and the bound that raises
  are `safe_from`. That's the present earnings if no raise loses, and null if a raise to `--to` does.
- `offer`: its `earnings`, its `income`, its `gain` (negative for a loss), `responsible` and `offsetting` as for
  a drop, its `recovery` (null unless it loses and recovers), and the `best`. That's null, or has `earnings`, a
  `side` (`at`, `below` or `above`) and `income`.

## What's proved, and what's tested
The proofs begin with the rules and households once they've been parsed, and end with each household's exact results.
They rely on the claims of Stet's `big` and `graph` libraries. src/meaning.stet says what the rules mean, and
`Analysis.is_right_for` in src/analysis.stet gathers what's proved of the results.

This is **proved** of every run that gives results, for each household and every rational amount of earnings:
- Any earnings in the range are in exactly one segment. It gives the amounts and the total income that the rules do
  as they're written, even exactly at a threshold.
- Each downward jump and each falling segment is listed once as a drop, in order, with its own earnings, incomes and
  loss. Nothing else is listed.
- Income is below what it was before a drop until the recovery, where it's back, or to the end of the range if
  there's none. The same holds of a losing offer and the present income.
- The "worse off" ranges have just the earnings at which some lower earnings in the range give more. Those that are
  worse than now have just the raises that lose, and no raise that's called safe loses.
- A drop or an offer lists just the rules that lower or raise income across it, each with its own amounts. An offer
  changes income by exactly the raise, plus what they make up, less what they cost.
- No earnings from now to the offer give more than the best, or than the offer if there's no best. A best is really
  reached or approached where it says.
- Rules are never accepted if they depend on each other in a circle or are all measures, or if one has no `add`, or
  withdraws or caps before its first.
- The check for a cent between bands fails just when a household's income has such a pair of jumps.

This is **proved** of the functions that round for `--cents`, in src/precision.stet:
- No figure is a cent or more away from the exact one, and an amount goes to the nearest cent. Without `--cents`
  they round nothing.
- Every whole cent stays on its own side of a cliff's threshold, an end of a range or a recovery.

This is proved too, but only because each figure is **checked each time**, and stays exact if it fails:
- A recovery is only rounded if the first whole cent that meets it is in the range and is enough, and the safe raises
  only if they have a whole cent.
- The present earnings, the offer and the best are only rounded on their own side of every jump in income.

Nothing is proved about Python's `fractions` module, which locates the crossings in a sandbox. Its answers are
**checked on every run**, and if they don't hold up, nothing is reported.

The rest is **only tested**, including these:
- The command line, the rules and the households are read rightly, and the reports and exit codes are written
  rightly.
- Good input gives results at all, without a refusal or a crash.
- An unknown name or a division by zero is refused, though the proofs give it the value 0. Every household is checked
  for a cent between bands, and each refusal has the right line and message.
- Segments are joined where no rule changes, and a threshold at which both sides agree goes to the side that its rule
  states.
- The costliest rule comes first, a drop's effects add up to its loss, and a tie for the best is settled as above.
  The rules that one "depends on", and a slope's loss for each extra 1, are right.
- With `--cents`, the report uses the right rounding and ending for each figure, and rounds one whenever it can. Pay
  and the best go to the nearer cent if both would do, and the best lies within the raise that's shown.

`stet prove` proves the claims, and `stet test --scripts` runs the tests. Many tests generate rules, households and
ranges, some with thresholds a quarter of a cent apart, and compare the results with a separate, plain way of applying
the rules. Those in src/command/ run the whole command, with a file for each subject. The scripts in test/ run the
built program on large inputs and on this page's examples.
