# Notes

## Open questions about the spec
None.

## Rules that must always hold
1. Any earnings in the range that I asked for are in exactly one segment, which gives exactly the amounts that I'd
   get by applying the rules at those earnings.
2. Someone who earns exactly a threshold is on the side of it that the rule states. With `--cents`, every whole cent
   stays on its own side of a cliff. My pay, my offer and the best are never shown across a jump from where they
   really are, unless the line says so.
3. If earning more would leave me with less, I'm warned, and I'm never warned of a loss that isn't real. Higher
   earnings in the range are listed as worse than now exactly when the rules leave me with less there than I have
   now. With `--cents`, all that holds of earnings in whole cents.
4. At the earnings that I'm told I need to recover, I have recovered, and at no lower earnings after the drop. With
   `--cents`, that holds of the first whole cent in the range that meets the recovery, unless its line says that it
   doesn't.
5. The rules that are blamed for a drop are the ones that cost me money there. Before any rounding, an offer's gain
   or loss is exactly the raise, plus what the listed rules make up, less what they cost.
6. No earnings from mine to the offer give more than the best that I'm shown, or than the offer if I'm shown none.
   With `--cents`, that holds of incomes that are rounded alike, so a best of 100.004 is shown as 100.
7. Only the text report with `--cents` is rounded, and no figure in it is a cent or more away from the exact one.
8. I'm told the line, and get no report, if my rules depend on each other in a circle or are all measures, or if one
   has no `add`, or withdraws or caps before its first.
9. I'm told where, and get no report, if my income jumps just above a whole cent, and the opposite way at the next,
   both within the range.

## Other rules
### Drops
- A slope that ends in a cliff is listed as two drops.
- Income that stays level isn't a drop, and nor is a loss that another rule makes up at the same point.
- At an exclusive edge, the income before or after a drop is the amount that it comes ever closer to.
- A cliff just above `--to` isn't listed, since no raise within the range meets it.
- If income recovers with a jump and falls at once from there, two ranges that are worse off than on lower earnings
  meet, and aren't joined.
- A rule is said to depend on those that it names, directly or through others, that change along the slope, or at
  the cliff or on either side of it. For an offer, a rule changes if its amounts at the two earnings differ. The
  rules in between have to change too. None need be the cause, and a name in a skipped step counts.

### Raises
- `--current` and `--offer` may name the same column.
- The best is never just below the present earnings, or just above the offer. On a level stretch that starts at an
  exclusive edge, it's "just above" that edge.

### With `--cents`
- An edge keeps its words or its sign. It goes up to a whole cent for "reach", `X <= earnings` and `earnings < X`,
  and down for "go above", `X < earnings` and `earnings <= X`. `--from` and `--to` are edges too, but `--to` stays
  exact in "Income is lower than now at" if income isn't lower at the last whole cent.
- A range that has no whole cent is still listed, between the two cents around it, as in `33.33 < earnings < 33.34`.
- A jump on the way from my pay, my offer or the best to a whole cent counts even if it's outside the range. With a
  cliff at 1,000 and `--to 999.996`, an offer of 999.996 reads 999.99.

### Input
- Amounts and earnings may be negative. Only `withdraw` stops at 0.
- A step that a household's facts rule out is skipped, so nothing in its amount is worked out. A circle through
  such a step is still refused.
- A name is ASCII letters, digits and `_`, doesn't start with a digit, and isn't `earnings`, `if`, `and`, `or`, `of`
  or `above`. Two rules, two households, or a rule and a column can't share one.
- A file with no rules or no households is refused, and so is a blank cell.
- Lines end in LF or CR LF. A file with a CR alone is refused, since a comment would hide what follows it. So is a
  comment with any other of Unicode's line breaks, such as U+2028.
- Parentheses nest at most 999 deep, so that the parser can't run out of stack.

### Which refusal is given
- One refused household stops the whole run.
- A wrong column for `--current` or `--offer` is reported ahead of any household's amounts, and those ahead of an
  unknown name or a division by zero in the rules.
- A cent between bands is reported after every other mistake, for the first household that meets one, and at its
  lowest. The two jumps needn't be the same size or come from the same rule, and there may be others between them.
- A file with no benefit and no tax is refused at line 1, and a rule with no `add` at the line that begins it,
  whatever other steps it has. A rule that has one is refused at the first `withdraw` or `cap` that comes too early.
  A message about a rule's steps names the rule.
