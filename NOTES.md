# Notes

## Open questions about the spec
- **What if the starting roster breaks leave or rest?** No safe roster may score as well as it does,
  so the spec's promises can't both be kept. It's refused, and each shift at fault is named.
- **Is a night shift that ends on the first morning of leave "during leave"?** It's taken to be.
  Leave runs from midnight to midnight, and no minute of a shift may fall in it.
- **What about the nights when the clocks change?** Days are numbered, not dated, and each has 24
  hours. In the spring, the manager has to allow for the lost hour in the rest rule.

## Rules that must always hold
1. Nobody is scheduled during their leave.
2. Nobody is scheduled without the rest that the ward requires.
3. Every shift that's short of staff is listed, and so is every unmet wish.
4. The printed score is what I'd get by counting the printed roster afresh.
5. The roster that I get back never scores worse than the one that I started with.
