# Microwave Dish Heights
This command finds the lowest workable heights for the two dishes of a radio link. Seeing the far tower isn't enough, since the beam also needs a clear zone around it, above the terrain, the trees and the earth's curve.

You give it each tower's free mounts, the radio, the atmospheric cases to check and a survey of the path. It lists the lowest pairs of mounts that pass every case, each with its signal margins and the obstacle that limits it. If no pair passes, it can also say which trees to cut.

## Running it
It needs Linux with the GNU C library, whose `hypot`, `sqrt` and `log10` it calls, and Stet and a C compiler to build. If you move the program, keep the folder main.foreign beside it.

It takes two files, the link and then the survey. From the top of this project, run:

    stet build
    tmp/main example/link.json example/survey.csv

The example's figures are made up. [Its report](example/report.txt) begins:

    Moniya to Ijaye: 12000 m at 7.5 GHz
    Survey: 25 points, largest gap 500 m, limit 500 m

    APPROVED: 3 choices of lowest heights.

    Moniya 30 m, Ijaye 42 m
      Limiting obstacle: teak plantation at 3000 m, with 0.176 m to spare (standard)
      Free-space loss: 131.54 dB
      Case             Margin     Needs  Clearance    Needs  Over                       Result
      standard       33.83 dB  30.00 dB    9.660 m  9.484 m  teak plantation at 3000 m  passes
      subrefraction  33.83 dB  20.00 dB    7.012 m  5.691 m  teak plantation at 3000 m  passes
      heavy rain     15.95 dB  10.00 dB    9.660 m  5.691 m  teak plantation at 3000 m  passes

*Margin* is how far the received signal is above the radio's threshold. *Clearance* runs from the top of that case's obstacle up to the centre of the beam.

The exit code is 0 if the link is approved, 1 if it isn't, 2 for bad input and 3 if the report couldn't be written. A refusal lists the survey's large gaps, or else shows how the highest pair fails.

## What you supply
**The link** is JSON, like [example/link.json](example/link.json). Every field but `max_gap_m` and `tree_growth_m` is required.

| In | Field | Meaning |
|-|-|-|
| the file | `length_m` | Distance on the map from tower A to tower B |
| | `max_gap_m` | Longest stretch allowed between survey rows. The default is 100 m. Its ceiling is 500 m, or a twentieth of the path rounded down to the millimetre if that's less. The ceiling is used in place of any limit above it. If that limit was yours, the report adds "(the most allowed on this path)" |
| | `tree_growth_m` | Growth to allow for, from 0 to 100 m with at most three decimal places. The default is 0. Every row whose `trees_m` is above 0 is taken to be this much taller, even a building or a tower's own row. Bare ground doesn't grow. If it's above 0, the report adds a line such as "Tree growth: 2.5 m allowed for" |
| `tower_a`, `tower_b` | `name` | What the report calls the tower |
| | `free_mounts_m` | Heights above the ground where a dish's centre can go |
| | `dish_gain_dbi` | The dish's gain |
| | `fixed_loss_db` | Loss that doesn't depend on height, as in connectors and radomes |
| | `feeder_db_per_m` | Feeder loss for each metre of height, or 0 if the radio is on the dish |
| `radio` | `frequency_ghz`, `transmit_dbm`, `threshold_dbm` | Used for both directions. If they differ, run each one |
| each of `cases` | `name` | What the report calls this state of the atmosphere |
| | `k_factor` | Effective earth radius factor, such as 1.333 |
| | `zone_fraction` | Share of the first Fresnel zone's radius to keep clear, such as 0.6 |
| | `air_db_per_km` | Loss to rain and gases, averaged over the whole path |
| | `min_margin_db` | Margin needed after all losses |

**The survey** is CSV, like [example/survey.csv](example/survey.csv), with the columns `distance_m` (from tower A), `ground_m` (above sea level), `trees_m` (above the ground) and, if you like, `name`. Other columns are ignored. Rows go in order from 0 to `length_m`, or else the survey is bad input, and the first and last give the ground at the towers. Clearance is checked at the rows alone, so give every crest and tall tree a row. The zone widens fastest near a dish, so rows need to be closer there when trees or ground come near the dish's height. Count buildings in `trees_m`. Give heights as they stand now, since `tree_growth_m` adds the growth.

For `--cuts`, the survey may also have `keep_m`, as [example/wooded.csv](example/wooded.csv) does. It's the height that must stay, for a building or trees that you have no leave to fell. A row whose `keep_m` is at or above its trees can't be cut. A blank cell or a missing column means 0, so a building with no `keep_m` may be cut like a tree. Without `--cuts` the column is ignored.

The heading `keep_m` may have plain spaces or tabs around it. With `--cuts`, it's bad input if it has capitals, or any other white space at either end, such as a no-break space. A heading that differs in some other way, such as `keep`, is taken for another column's, and ignored.

Each row has to be on one line. A cell or a heading that holds a line feed or a carriage return is bad input, even in quotes, since ditto marks could otherwise swallow a row. The message gives the line where that cell begins.

A survey needn't end with a line break, so a file that's cut off inside its last row may be read as it stands.

## Which trees to cut
Add `--cuts` to ask what would have to be cut for the link to be approved. This survey has taller trees on the same path:

    tmp/main example/link.json example/wooded.csv --cuts

[Its report](example/wooded-report.txt) refuses the link, and then gives a plan that begins:

    CUTTING PLAN: 2 cuts, 6.9 m in all.
      teak plantation at 3000 m: from 30 m to 27.4 m
      iroko tree at 9500 m: from 42 m to 37.7 m

With `--cuts`, the report is followed by a blank line and one of four answers. The exit code stays the same, since a plan isn't an approval.
- `No cutting is needed.` The link is approved.
- `No cutting plan until the gaps are filled in.` The survey has a large gap.
- `CUTTING PLAN`, if allowed cuts would let some pair of free mounts pass every case. It's for the pair with the fewest metres cut in all, which needn't be the highest. A tie goes to the lowest on tower A, and then on tower B. The cuts are followed by that pair's block for the cut survey.
- `CUTTING ISN'T ENOUGH`, otherwise. It shows the highest pair with every row cut as low as it may be, and lists each row that still lacks room, with the case in which it lacks most. There are none if only the signal is weak.

A row can be cut to its `keep_m`, or to any whole tenth of a metre above that. The ground is never lowered. A plan leaves each row as high as it can, for both room and signal, since a tree with room can still cost too much by diffraction.

With `tree_growth_m`, "from", "to", the total and the choice of the least cutting all go by your survey's own heights. So the height after "to" is the one to cut to now, and to write in your survey. Room and signal count the growth on whatever is left standing, and none on a row that's cut to 0. So if the growth is above 0 and a plan has such a cut, its last cut is followed by the line `Rows cut to 0 m must be kept bare.`

**A plan covers the surveyed rows alone, not the trees between or beside them.**

## What's proved, and what's only tested
### Proved
These promises hold for any link and survey that have been read, with the trees at their grown heights. They use the formulas under "How it's worked out", and **cover the surveyed rows alone, not what lies between them.**

1. **Every listed pair works.** Its mounts are free, and in every case it has the margin that you asked for and keeps its clear zone above every row. The zone is clear for your survey's unrounded figures and the formula's exact radius, so rounding never makes a blocked beam look clear. Allowing for growth never makes a pair pass that fails without it.
2. **You see just the lowest pairs.** No listed pair could be replaced by a passing pair that's lower at one end and no higher at the other. Unless the survey has a large gap, each passing pair of free mounts is listed, or else one that's no higher at either end is.
3. **A survey with a large gap is never approved.** With distances taken to the millimetre, it has to reach both towers, and have no gap over your limit, over 500 m or over a twentieth of the path. No line of it is read as part of another row.
4. **The right obstacles and gaps are picked.** Obstacles follow the rule under "Which obstacle is named". A refusal has exactly the large gaps, in order, or else the highest free mount on each tower.
5. **A cutting plan works, and cuts as little as it can.** It lists just the rows that it lowers, in order, each to its `keep_m` or a whole tenth of a metre above that. Once they're cut, the link is approved and the plan's pair is listed, even after they've grown again. Its total is the metres that come off your survey's trees, on heights that have been rounded up to the millimetre. No allowed cuts let any free pair pass with fewer, or with as few on a pair that would win the tie.
6. **Cutting is said not to be enough only if no allowed cuts let any free pair pass.** With the highest pair, and every row cut as low as it may be, just the rows that still lack room are listed, in order, each with a case in which it lacks most.
7. **A script can rely on the exit code.** Once a link has been judged, it's 0 just when the link was approved and the report was written.

Some of the figures are proved too. The largest gap is the greatest distance between two neighbouring rows. The margin and the feeder, air and diffraction losses are those of their formulas, on the rounded lengths and with each loss rounded up. Once the survey's figures and the zone's radius have been rounded, a row's clearance and its room to spare are never overstated, and are short by less than 3 mm. So a row with 3 mm to spare is never said to lack room, though it may still cost too much signal.

### Checked on every call
Nothing is proved about the C library. Its `sqrt` and `hypot` are checked in exact arithmetic, so that each zone's radius and each distance between dishes is the right one, rounded up to the millimetre. The loss that comes from its `log10` is only checked to be in range. If a check fails, the program stops with no report.

### Only tested
- **The free-space loss** is tested, and so is its rounding up. The proofs about margins take it as given.
- **The formulas** are compared with handbook figures and a separate model (src/model.tests).
- **The rest of reading the files** is tested: good ones are accepted, each figure comes from its own row and column, and bad ones are refused with the right line. A survey's figure is proved to lie between the millimetres that are kept for it, but splitting its cell into a sign, digits and an exponent is only tested, as is choosing the nearer millimetre. So is refusing a heading that's nearly `keep_m`, since the proofs about that column begin once it has been found.
- **The report's text** is tested, including that it prints each figure and obstacle in the right place, and says when rows must be kept bare. So are the other exit codes. With growth, the report is compared with that of a survey that's raised by hand, apart from what `--cuts` adds (src/report.tests).
- **Writing a plan's printed cuts into the survey file,** and running again, is tested to give the same result as the cut survey that the proofs are about. Plans are also compared with a slow model that tries every allowed height (src/cuts.tests). A test checks that a row that still lacks room is given the earliest of the cases that tie.
- **Speed** is tested: a plan for 5,000 rows, 30 mounts a tower and three cases takes under ten seconds (test/cuts.sh).

## Limits
- A `keep_m` above a row's trees only forbids cutting, and adds no height. A building is only an obstacle if its height is in `trees_m`.
- Any `trees_m` above 0 grows, however small, even a mapping tool's 2.8e-14. Write 0 for bare ground.
- `--cuts` tries every pair of free mounts, so it may be slow on towers with hundreds of them.

## How it's worked out
For a point that's d1 from one tower and d2 from the other, at wavelength λ:

| | |
|-|-|
| Earth's bulge | d1 d2 / (2 k × 6371 km) |
| First Fresnel zone's radius, F | sqrt(λ d1 d2 / (d1 + d2)) |
| Free-space loss | 20 log10(4π hypot(length, difference in altitude) / λ) dB |
| Diffraction loss | 10 − 20 clearance / F dB at the worst point, if that's positive |

d1 and d2 are distances on the map, and clearance is measured straight up. That understates the zone on a steep path, by under 1% for a beam that climbs 1 in 10 and by 8% for 1 in 3. The first and last rows are taken to stand exactly at the towers.

The margin is the transmitted power and both dishes' gains, less the threshold, both towers' losses, the free-space loss, the air's loss and the worst diffraction at any row. Each loss is rounded up to 0.01 dB.

The diffraction loss is ITU-R P.530's rough estimate for average terrain. Reflections and multipath fading aren't modelled, so allow for them in `min_margin_db`.

### Which obstacle is named
One rule picks a case's obstacle, from that case's rows, and the pair's *limiting obstacle*, from all rows in all cases:
- If any row has too little room, it's the one that lacks the most metres. That may be a tower's own row.
- Otherwise it's the row between the towers whose room to spare is the smallest share of the first Fresnel zone's whole radius there.

Shares are compared exactly, on lengths that are rounded to the millimetre. A tie goes to the earliest case, and then to the obstacle nearest tower A.

## Changing the program
[NOTES.md](NOTES.md) has the rules that must always hold, and the finer ones that aren't given here. `stet prove --thorough` checks the proofs, and `stet test --thorough --scripts` runs the tests. Each file's tests are beside it in src/. Those that run the whole command are in src/command/, with a file for each subject, and the scripts in test/ run the built program.
