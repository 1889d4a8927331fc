# Notes

## Rules that must always hold
1. I'm only told to mount a dish at a position that I said is free.
2. Every listed pair keeps the beam's clear zone above every surveyed point and its trees, at their grown heights, and has the signal margin that I asked for, in every one of my atmospheric cases. Rounding never makes a blocked beam look clear.
3. I'm shown just the lowest pairs. None could be replaced by a passing pair that's lower at one end and no higher at the other, and a pair that passes is listed, or else one that's no higher at either end is.
4. A survey with a large gap is never approved, and nor is one that stops short of a tower. Whatever my link file says, a gap of more than 500 m, or more than a twentieth of the path, is large.
5. No line of my survey is ever read as part of another row.
6. A listed pair's limiting obstacle stands between the towers, and no row between them, in any case, has a smaller share of its zone to spare.
7. An obstructed case always names a row that has too little room, and no row in that case lacks more.
8. Allowing for growth never makes a pair pass that fails without it.
9. If I make a plan's cuts in my survey and run again, the link is approved, and the plan's pair is listed.
10. With or without growth, a plan never cuts below a row's `keep_m`, or more than it must. Its total is the metres that come off my survey's trees, and no allowed cuts let any free pair pass with fewer. So leave out any cut, or stop it at a higher allowed height, and its pair fails.
11. I'm told that cutting isn't enough only if no allowed cuts let any free pair pass. Just the rows that would still lack room, once cut as low as allowed and grown again, are then listed.

## Other rules
### The files
- A tower with no free mount, a link with no cases, a `tree_growth_m` of `null` and an unknown field in the link file are bad input.
- Mounts may be given in any order, and a repeated one counts once.
- The link file may have 3 decimal places for metres, 2 for decibels and 6 for the rest.
- A survey row that repeats a distance, or has a blank `ground_m` or `trees_m`, is bad input. So are two columns with the same name, even if they'd be ignored.
- A number outside its range is bad input: paths are 1 m to 1,000 km, ground −500 to 9,000 m, trees and mounts 0 to 1,000 m, frequency 0.3 to 300 GHz, k 0.01 to 1,000,000 and the zone fraction 0 to 10. Powers and gains are within ±1,000, and losses and needed margins 0 to 1,000. `max_gap_m` is only out of range if it's negative, or too large to hold (about 9 × 10¹⁵ m).
- With `--cuts`, `keep_m` has the same range and rounding as `trees_m`, and a bad cell is bad input whatever the verdict would be.

### Rounding
- Survey figures may have any number of decimal places. Trees and ground are rounded up to the millimetre, except that the ground under a tower is rounded down.
- A row whose distance falls between two millimetres has to be clear wherever it might stand between them. For the rows' order, the gaps and the report, its distance is the nearest millimetre. If that's a tower's, the row is that tower's own and stands exactly there.
- A clearance, a margin or a gap that exactly equals its limit, once rounded, is accepted.

### Trees
- Trees in a tower's own row count, so a dish has to be at least as high as they are.
- Growth may take a tree over 1,000 m.
- `keep_m` limits the height that a row is cut to, before it grows again. The tenths of a metre above it are counted from the ground, so a `keep_m` of 13.911 allows 13.911, 14, 14.1 and so on.

### The report
- Pairs are listed from the lowest on tower A.
- A survey with a large gap gets no pairs at all, even provisional ones.
- A case whose line of sight is blocked shows "blocked" in place of a margin.
- A row with no name is called "trees", or "ground" if it has none or has been cut to 0.
- A plan's count of cuts has no thousands separator, as in "2500 cuts".
