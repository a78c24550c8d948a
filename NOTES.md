# Notes

## Open questions about the spec
- **Should recovery be looked for beyond the requested range?** It isn't, since the rules may not
  have been written for those earnings. A drop that hasn't recovered by the end of the range says so.
- **What counts as recovering?** It's taken to be the first earnings at which total income is back
  to what it was just before the drop. A later drop may take it below that again, and is listed too.
- **Do the rules round, as to whole cents?** No. Earnings and amounts are exact fractions throughout.

## Rules that must always hold
1. Any earnings in the range that I asked for are in exactly one segment.
2. A segment gives exactly the amounts that I'd get by applying the rules at those earnings.
3. Someone who earns exactly a threshold is on the side of it that the rule states.
4. If earning more would leave me with less, I'm warned, and I'm never warned of a loss that isn't real.
5. At the earnings that I'm told I need to recover, I have recovered, and at no lower earnings after the drop.
6. The rules that are blamed for a drop are the ones that cost me money there.
7. Rules that depend on each other in a circle are refused.
