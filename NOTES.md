# Notes

## Open questions about the spec
None.

## Rules that must always hold
1. Any earnings in the range that I asked for are in exactly one segment.
2. A segment gives exactly the amounts that I'd get by applying the rules at those earnings.
3. Someone who earns exactly a threshold is on the side of it that the rule states.
4. If earning more would leave me with less, I'm warned, and I'm never warned of a loss that isn't real.
5. At the earnings that I'm told I need to recover, I have recovered, and at no lower earnings after the drop.
6. The rules that are blamed for a drop are the ones that cost me money there.
7. Rules that depend on each other in a circle are refused.
8. If a rule has no `add`, or withdraws or caps before its first one, or my file has only measures, I'm told
   the line, and get no report.

## Other rules
- A slope that ends in a cliff is listed as two drops.
- Income that stays level isn't a drop, and nor is a loss that another rule makes up at the same point.
- At an exclusive edge, the income before or after a drop is the amount that it comes ever closer to.
- If income recovers with a jump and falls at once from there, the two worse-off ranges meet, and aren't joined.
- A cliff just above `--to` isn't listed, since no raise within the range meets it.
- The rules responsible are those that lower income across the drop, with the costliest first. A measure
  is never one.
- A rule is said to depend on those that it names, directly or through others, that change along the slope,
  or at the cliff or on either side of it. They needn't be its cause, and a name in a skipped step counts.
- Where no threshold says which segment a shared point is in, as at a cap, both give the same amounts.
- A circle is refused even if it runs through a step that applies to no household.
- A step that a household's facts rule out is skipped, so nothing in its amount is worked out.
- Amounts and earnings may be negative. Only `withdraw` stops at 0.
- A name is ASCII letters, digits and `_`, doesn't start with a digit, and isn't `earnings`, `if`, `and`,
  `or`, `of` or `above`. Two rules, two households, or a rule and a column can't share one.
- A file with no rules or no households is refused, and so is a blank cell. One refused household stops the
  whole run.
- A rule with no `add` is refused at the line that begins it, whatever other steps it has. Otherwise it's
  refused at the first `withdraw` or `cap` that comes too early. Both messages name the rule.
- A file with no benefit and no tax is refused at line 1. A measure that nothing uses is accepted.
- Lines end in LF or CR LF. A file with a CR alone is refused, since a comment would hide what follows it.
  So is a comment with any other of Unicode's line breaks, such as U+2028.
- Parentheses nest at most 999 deep, so that the parser can't run out of stack.
