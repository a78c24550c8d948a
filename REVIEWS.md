# Reviews

## 2027-01-07, at 9e84300

### What I tried
- 1,200 random rule files with 6 households each, in JSON, exact text and `--cents`, against a separate evaluator
  of the rules: at and beside each edge, and at the whole cents around it. It checked segments, ranges, recoveries,
  the best, the order of blame and that effects add up. Only bug 1 turned up, and no exact figure was wrong.
- Odd numbers, rules and CSV (a BOM, lone CRs, short rows, open quotes, control characters, look-alike syntax),
  circles, a range of one point, negative earnings, a 5,001-digit `--to`, pipes, links and a full disk. All were
  read rightly or refused.
- Size: 10,000 households (95 s), 100 benefits that each depend on the last (under 1 s), a chain of 20,000 rules
  (under 1 s), and the long tables below.

### Bugs
Both are in the line "Best up to the offer", with `--cents`, and need a threshold that isn't a whole cent. Without
`--cents` the line is right. Run each with `--to 2000 --current now --offer offer --cents`.

**1. A best that's "just above" or "just below" can be shown on the wrong side of a cliff.**

    benefit low
      add 600 if earnings < 666.67
    benefit high
      add 500 if earnings > 2000 / 3
      withdraw earnings - 600

    household,now,offer
    A,600,700

- It printed `Best up to the offer: 1,700, when earnings are just above 666.67.`
- That's false by 600. At 666.67, and from there to the offer, income is 1,100, which is less than the 1,200 that A
  has now. The same report says `Cliff when earnings reach 666.67`, so someone who aims for the best goes over it.
- The right answer keeps the best short of that cliff. It's exactly "just above 666 2/3", and no whole cent gives
  it, so README.md's "Whole cents" would leave it exact, as it does for a best that's "at" such earnings. README.md
  also gave "the best stays on its side of a jump" as a tested rule.
- "Just below" does the same. With one benefit, `add 600 if earnings >= 333.33 and earnings < 1000 / 3`, and
  `A,300,400`, it printed `933.33, when earnings are just below 333.33`. Below 333.33 there's no benefit, and income
  is under 333.33. The 933.33 is at 333.33.

**2. The best can be shown as just below the present earnings, or just above the offer.** NOTES.md says that it
never is. One threshold is enough, for a household that earns the last whole cent before it.

    benefit aid
      add 600 if earnings < 1000 / 3

    household,now,offer
    A,333.33,400

- It printed `Now earning 333.33, with a total income of 933.33`, and then `Best up to the offer: 933.33, when
  earnings are just below 333.33.` That reads as advice to take a pay cut, which would give less.
- The right answer is between the present earnings and the offer. In whole cents the best is 333.33 itself, just
  below the cliff that the report puts at 333.34.
- At the other end, take one benefit with `only if earnings > 2000 / 3`, `add 600` and `withdraw 200% of earnings
  above 600`, and `A,600,666.67`. It printed `Offer of 666.67`, and `Best up to the offer: 1,133.33, when earnings
  are just above 666.67.` That's past the offer, where income is falling.

### For the owner to decide
These are gaps that README.md or NOTES.md names, and that could hurt a user.
- **Long tables are slow.** One household took 28 s with a tax table of 1,000 bands of 50, and over 100 s with
  2,000, which covers earnings up to 100,000. A benefit that's withdrawn in 400 steps took 8 s. That's for each
  household, so 100 of them would take about three hours on the 2,000 bands. Will the portal have such tables?
- **With `--cents`, a recovery may be one that no whole cent gives, and nothing says so.** With two benefits,
  `add 600 if earnings < 100` and `add 600 if earnings > 200 and earnings < 200.005`, the cliff at 100 says `Income
  recovers when earnings go above 200.` At 200.01 income is about 500 short, and no whole cent recovers until 700.
  This is the second open question in NOTES.md, but here the exact figure looks like any rounded one.
- **With `--cents`, the portal can still get a figure that isn't in cents.** With `add 99.996 if earnings < 900`
  and `add 500 if earnings < 1000`, it gets `Income recovers when earnings reach 999.996.` It's the same question.

## 2027-01-07, second review, at 9ab43bc
The code is as it was for the review above, so its two bugs are still open.

### What I tried
- 3,000 random rule files with 5 households each, all written in whole cents, against a separate evaluator. It
  checked "depends on" for cliffs, slopes and offers, ties for the best, that segments are joined, and that the
  order of the rules changes no figure. It also judged the ranges, safe raises, recoveries and bests of `--cents`
  at every cent of the range. No exact result was wrong.
- Tables written with a cent between their bands, pay that isn't a whole cent, guards in each position, 999
  nested parentheses, a sum of 100,000 terms, and more odd numbers, options and encodings.
- The released program: moved, run through a link, with no environment or hostile Python settings, with each
  standard stream closed, 24 at once, paused, killed, and with its Python killed. Each gave the same report, or
  none and an exit code that wasn't 0.
- Size: 48 benefits that each count all the earlier ones (713 drops, 1.3 s), 1,000 rules for 50 states with 100
  households (8 s), and 16,000 columns (under 1 s).

### Bug
**3. With `--cents`, an offer or the present earnings can be shown on the wrong side of a cliff.** It needs pay
that's within half a cent of a threshold, as a script's or a spreadsheet's arithmetic can give. Run this with
`--to 2000 --current now --offer offer --cents`.

    benefit aid
      add 600 if earnings < 1000

    household,now,offer
    A,900,999.996
    B,999.9999999999999,1200

- For A it printed `Offer of 1,000`, and `Total income rises by 100, from 1,500 to 1,600.` An offer of 1,000 loses
  500, and the paragraph before says so: `Worse off than now: 1,000 <= earnings < 1,500`.
- For B it printed `Now earning 1,000, with a total income of 1,600`. At 1,000, income is 1,000.
- It goes the other way too. With `<=` in the rule and `A,1000.004,1200`, it printed `Now earning 1,000` and `No
  raise up to 2,000 loses money`, and then a cliff of 600 `when earnings go above 1,000`.
- The right answer doesn't show earnings from one side of a cliff with the income from the other. The ticket does
  ask for the nearest cent, but NOTES.md puts rules 3 and 9 ahead of that, and says that they hold of the earnings
  that are shown. Here 999.99 is on the right side, and less than a cent off.

### For the owner to decide
The program does each of these as the ticket, README.md or NOTES.md says, but they could hurt a user.
- **A table with a cent between its bands gives a large cliff that nobody can meet.** This is the one that I'd
  settle first, since tables are often published that way.

      tax income_tax
        add 10% of earnings if earnings <= 9999.99
        add 1000 + 0.2 * (earnings - 10000) if earnings >= 10000

  Every extra cent raises income here. But there's no tax at 9,999.995, so with `--to 20000 --cents` it printed a
  cliff of 1,000 and `Worse off than on lower earnings: 10,000 <= earnings < 11,250`. For a raise from 9,000 to
  10,500 it added `Best up to the offer: 10,000, when earnings are just below 10,000`, though 9,999.99 gives
  8,999.99. A real cliff gets the wrong size too: `add 600 if earnings <= 999.99` with `add 500 if earnings >= 1000`
  is said to cost 600, and not 100. The ticket asks for the same drops with `--cents`, but it also says that only
  whole cents matter, and NOTES.md says that rule 4 holds for them. Should such a gap be refused or warned of?
  Writing `< 10000` avoids it, but README.md doesn't say so.
- **A measure that nothing uses can add a drop with a lower recovery.** A benefit of `add 1000` and `withdraw 200%
  of earnings above 1000` has one drop, which recovers at 2,000. With an unused measure of `add 1 if earnings >
  1400` it has two, and the second "recovers" at 1,600, which is 400 short of the income before the fall.
- **A benefit can go below 0 with no warning.** `add rent - 0.3 * earnings`, with a rent of 900, charges the
  household from 3,000 on. That moved the recovery from another benefit's cliff of 600 at 5,000, from 5,600 to
  5,857.15, and the report never named the rule.
- **"Depends on" can name a rule that has no effect on the household.** With `only if earnings < 1000`, `add 600`
  and `add cash if children > 5`, a household with one child is told that the lost 600 `depends on cash`, if cash
  is being withdrawn there.
