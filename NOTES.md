# Notes

## Open questions about the spec
None.

## Rules that must always hold
1. Any earnings in the range that I asked for are in exactly one segment.
2. A segment gives exactly the amounts that I'd get by applying the rules at those earnings.
3. Someone who earns exactly a threshold is on the side of it that the rule states.
4. If earning more would leave me with less, I'm warned, and I'm never warned of a loss that isn't real.
5. At the earnings that I'm told I need to recover, I have recovered, and at no lower earnings after the drop.
6. The rules that are blamed for a drop are the ones that cost me money there.
7. Rules that depend on each other in a circle are refused.
8. If a rule has no `add`, or withdraws or caps before its first one, or my file has only measures, I'm told
   the line, and get no report.
9. Higher earnings in the range are listed as worse than now exactly when applying the rules there leaves me
   with less than I have now.
10. An offer's gain or loss is exactly the raise, plus what the listed rules make up, less what they cost.
11. No earnings from mine to the offer give more than the best that I'm shown, or than the offer if I'm shown
    none.
12. With `--cents`, no figure that I'm shown is a cent or more away from the exact one.
13. Without `--cents`, and in JSON, nothing is rounded.
14. If my income jumps just above a whole cent, and the opposite way at the next, both within the range, I'm told
    where, and get no report.
15. With `--cents`, my pay, my offer and the best are never shown across a jump from where they really are, unless
    the line says so.
16. With `--cents`, if I earn the first whole cent in the range that meets a recovery, I have recovered, or its line
    says that I haven't.

With `--cents`, what these say of the earnings that I'm shown holds for whole cents. Rule 10 holds of the exact
amounts, and the rounded ones may miss by a few cents. Rule 11 holds of incomes that are rounded alike, so a best
of 100.004 is shown as 100. Rule 16 is the one exception to rule 5.

## Other rules
- A slope that ends in a cliff is listed as two drops.
- Income that stays level isn't a drop, and nor is a loss that another rule makes up at the same point.
- At an exclusive edge, the income before or after a drop is the amount that it comes ever closer to.
- If income recovers with a jump and falls at once from there, the two worse-off ranges meet, and aren't joined.
  Ranges that are worse than now are joined wherever they touch.
- A cliff just above `--to` isn't listed, since no raise within the range meets it.
- The rules responsible are those that lower income across the drop, with the costliest first. A measure
  is never one.
- A rule is said to depend on those that it names, directly or through others, that change along the slope,
  or at the cliff or on either side of it. They needn't be its cause, and a name in a skipped step counts.
  For an offer, a rule changes if its amounts at the two earnings differ. Either way, the rules in between
  have to change too.
- The best up to an offer is never just below the present earnings, or just above the offer. On a level
  stretch that starts at an exclusive edge, it's "just above" that edge.
- `--current` and `--offer` may name the same column, but not `household`. A wrong column is reported ahead
  of any household's amounts, and those ahead of an unknown name or a division by zero in the rules.
- Where no threshold says which segment a shared point is in, as at a cap, both give the same amounts.
- A circle is refused even if it runs through a step that applies to no household.
- A step that a household's facts rule out is skipped, so nothing in its amount is worked out.
- Amounts and earnings may be negative. Only `withdraw` stops at 0.
- A name is ASCII letters, digits and `_`, doesn't start with a digit, and isn't `earnings`, `if`, `and`,
  `or`, `of` or `above`. Two rules, two households, or a rule and a column can't share one.
- A file with no rules or no households is refused, and so is a blank cell. One refused household stops the
  whole run.
- A rule with no `add` is refused at the line that begins it, whatever other steps it has. Otherwise it's
  refused at the first `withdraw` or `cap` that comes too early. Both messages name the rule.
- A cent between bands is refused after every other mistake, at the first household that meets one, and its lowest.
  The two jumps needn't be the same size or come from the same rule, and there may be others between them.
- A file with no benefit and no tax is refused at line 1. A measure that nothing uses is accepted.
- Lines end in LF or CR LF. A file with a CR alone is refused, since a comment would hide what follows it.
  So is a comment with any other of Unicode's line breaks, such as U+2028.
- Parentheses nest at most 999 deep, so that the parser can't run out of stack.
- With `--cents`, an edge keeps its words or its sign, and goes to the cent that leaves every whole cent on its
  own side. That's up for "reach", `X <= earnings` and `earnings < X`, and down for "go above", `X < earnings`
  and `earnings <= X`. `--from` and `--to` are edges too. The two ends of a slope go to the nearest cent.
- With `--cents`, a range that has no whole cent is still listed, between the two cents around it, as in
  `33.33 < earnings < 33.34`.
- With `--cents`, a jump on the way from my pay, my offer or the best to a whole cent counts even if it's outside
  the range. With a cliff at 1,000 and `--to 999.996`, an offer of 999.996 still reads 999.99.
- With `--cents`, `--to` stays exact in "Income is lower than now at", if it isn't lower at the last whole cent.
