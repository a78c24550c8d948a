# Reviews

## 2027-01-07, at 9e84300

### What I tried
- 1,200 random rule files with 6 households each, in JSON, exact text and `--cents`, against a separate evaluator
  of the rules: at and beside each edge, and at the whole cents around it. It checked segments, ranges, recoveries,
  the best, the order of blame and that effects add up. Only bug 1 turned up, and no exact figure was wrong.
- Odd numbers, rules and CSV (a BOM, lone CRs, short rows, open quotes, control characters, look-alike syntax),
  circles, a range of one point, negative earnings, a 5,001-digit `--to`, pipes, links and a full disk. All were
  read rightly or refused.
- Size: 10,000 households (95 s), 100 benefits that each depend on the last (under 1 s), a chain of 20,000 rules
  (under 1 s), and the long tables below.

### Bugs
Both are in the line "Best up to the offer", with `--cents`, and need a threshold that isn't a whole cent. Without
`--cents` the line is right. Run each with `--to 2000 --current now --offer offer --cents`.

**1. A best that's "just above" or "just below" can be shown on the wrong side of a cliff.**

    benefit low
      add 600 if earnings < 666.67
    benefit high
      add 500 if earnings > 2000 / 3
      withdraw earnings - 600

    household,now,offer
    A,600,700

- It printed `Best up to the offer: 1,700, when earnings are just above 666.67.`
- That's false by 600. At 666.67, and from there to the offer, income is 1,100, which is less than the 1,200 that A
  has now. The same report says `Cliff when earnings reach 666.67`, so someone who aims for the best goes over it.
- The right answer keeps the best short of that cliff. It's exactly "just above 666 2/3", and no whole cent gives
  it, so README.md's "Whole cents" would leave it exact, as it does for a best that's "at" such earnings. README.md
  also gave "the best stays on its side of a jump" as a tested rule.
- "Just below" does the same. With one benefit, `add 600 if earnings >= 333.33 and earnings < 1000 / 3`, and
  `A,300,400`, it printed `933.33, when earnings are just below 333.33`. Below 333.33 there's no benefit, and income
  is under 333.33. The 933.33 is at 333.33.

**2. The best can be shown as just below the present earnings, or just above the offer.** NOTES.md says that it
never is. One threshold is enough, for a household that earns the last whole cent before it.

    benefit aid
      add 600 if earnings < 1000 / 3

    household,now,offer
    A,333.33,400

- It printed `Now earning 333.33, with a total income of 933.33`, and then `Best up to the offer: 933.33, when
  earnings are just below 333.33.` That reads as advice to take a pay cut, which would give less.
- The right answer is between the present earnings and the offer. In whole cents the best is 333.33 itself, just
  below the cliff that the report puts at 333.34.
- At the other end, take one benefit with `only if earnings > 2000 / 3`, `add 600` and `withdraw 200% of earnings
  above 600`, and `A,600,666.67`. It printed `Offer of 666.67`, and `Best up to the offer: 1,133.33, when earnings
  are just above 666.67.` That's past the offer, where income is falling.

### For the owner to decide
These are gaps that README.md or NOTES.md names, and that could hurt a user.
- **Long tables are slow.** One household took 28 s with a tax table of 1,000 bands of 50, and over 100 s with
  2,000, which covers earnings up to 100,000. A benefit that's withdrawn in 400 steps took 8 s. That's for each
  household, so 100 of them would take about three hours on the 2,000 bands. Will the portal have such tables?
- **With `--cents`, a recovery may be one that no whole cent gives, and nothing says so.** With two benefits,
  `add 600 if earnings < 100` and `add 600 if earnings > 200 and earnings < 200.005`, the cliff at 100 says `Income
  recovers when earnings go above 200.` At 200.01 income is about 500 short, and no whole cent recovers until 700.
  This is the second open question in NOTES.md, but here the exact figure looks like any rounded one.
- **With `--cents`, the portal can still get a figure that isn't in cents.** With `add 99.996 if earnings < 900`
  and `add 500 if earnings < 1000`, it gets `Income recovers when earnings reach 999.996.` It's the same question.
