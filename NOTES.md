# Notes

## Open questions
- **Who sets the order in which details are given up?** The spec says only "a set order". Each template
  does, since a region is optional in Britain and required in the United States.
- **What makes a country foreign?** The caller names the club's home country. Any other is foreign.
- **What if a paste names no country?** It's inferred from the postal code and flagged as a guess. If
  several countries fit equally well and none is home, the paste is refused.

## Rules that must always hold
1. No label has more lines, or a wider line, than I asked for. If that can't be done, I get a refusal.
2. Mail going abroad has the country's name, whole and alone, on its last line.
3. A house number, an apartment number or a postal code is never shortened, split or dropped.
4. Nothing that I pasted vanishes from the record. What can't be classified is flagged, and printed.
5. Only optional details are given up, in the set order, only when needed, and I'm told which.
6. A country is never guessed silently.
