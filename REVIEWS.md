# Reviews

## 2027-01-08, at 766ced3
**No bug found.**

### Tried
- 6,000 random links with `--cuts`, most with growth, against a separate model of README.md's rules that tries every allowed height. Every pair, figure, obstacle, plan and exit code agreed.
- 1,500 links at the ends of every range, with rows a millimetre from a tower and control characters in a case's name. None panicked.
- Odd files: a byte-order mark, CRLF, lone CRs, UTF-16, ditto marks, ragged rows, repeated columns and fields, a file given twice over, huge exponents and 100,000 decimal places. Also the edges of `tree_growth_m`, pipes, a symbolic link, and a full or closed output.
- Large inputs: a million rows with 15 mounts a tower and `--cuts` took 5 s, and 20,000 rows with 1,000 mounts a tower took 11 s without it.

### For the owner to decide
None of these breaks a written rule, but each could hurt a user. They're worst first, and start from the files in example/.

1. **With growth, "cutting isn't enough" can leave out a building that blocks the beam.** Set `tree_growth_m` to 2.5 and heavy rain's `min_margin_db` to 20. Make the row at 3000 m a church, with `trees_m` and `keep_m` both 26. The report says that the church has "1.074 m too little room". The advice under it lists no row, as if only the signal were weak, and says that the same church has "1.426 m to spare", though it can't be cut. Someone who then buys a stronger radio is still refused. It's what a hand-raised survey gives, as the ticket asked. It isn't rare: of 2,491 random answers of this kind with growth, 2,021 differed from the answer in the survey's own heights, and 305 of those left out rows. Should these rows be shown grown?
2. **With growth, a plan doesn't say which heights it's in.** With 2.5 m of growth, the row `3000,263.3,16` gets "from 16 m to 0 m", and `3000,263.4,16` gets "from 18.5 m to 0 m". With 0.01 m of growth and `3000,236,30`, the plan promises 0.026 m to spare, and the next run finds 0.016 m. A yes to the open question in NOTES.md would settle both this and the first.
3. **Most plans with growth aren't the hand-raised survey's,** though the ticket asks for its answers. With 2.5 m and `3000,236,30`, the plan is "from 30 m to 24.9 m", and by hand it's "from 32.5 m to 27.4 m". This is deliberate, and keeps rule 9, but you haven't yet agreed to it.
4. **Ditto marks can still swallow a row that's a cell short.** Replace the row at 3000 m with the two lines `3000,236,16,"` and `3100,280,"`. The second is taken as part of a name, and the link is APPROVED. Spelled out, that row has 32.796 m too little room. Should every cell that runs over a line be refused?
5. **`--cuts` is slow on a fine survey with hundreds of mounts.** A 50 km path with a row every metre, 201 mounts a tower, growth and one tree in the way took 77 s, against 0.3 s without `--cuts`. A wooded one of 30 km with 200 mounts was stopped after 100 s. The size that you asked for takes 0.5 s. Do you have links this large?

You've already accepted these three, and each still gives no warning:
- Under the heading `Keep_m`, a row that must stay is put in the plan to be cut.
- With no `name` column, a last row of `12000,225,45` is refused. Cut off at `12000,225,4`, it's approved.
- Level forest of 20 m, with dishes at 21 m and 120 m, is approved with a row every 500 m, and refused once there's a row at 150 m.

## 2027-01-08, a second review, at fd30751
**No bug found.** The five questions above are still open.

### Tried
- 4,000 random links with `--cuts`, on nearly level ground, with many ties and rows between millimetres. Swapping the towers kept the verdict, the listed pairs and the plan's total. Shifting all the ground, even below sea level, reordering the columns and repeating the mounts left the output the same.
- Their 1,879 plans, written into the survey as printed. Each was approved with its pair listed, and refused with a random one of its cuts left out.
- The free-space loss of 1,000 links, from 0.3 to 300 GHz and on steep paths, against 28-digit arithmetic. All agreed.
- The C library's folder missing, its file cut short, and its process killed at several moments. Each run gave a whole report, or else an error and no report.
- Signals, a pause and resume, 60 runs at once, closed streams, an empty environment, odd arguments, and the program moved or run through a link. If you rename the program, it asks for main.foreign to be renamed too.
- About 30 ways to write a number in the survey, odd `keep_m` cells and headings, strings, nulls and misplaced fields in the link file, and row names with Yoruba accents, wide letters or line breaks.
- Many cases, without `--cuts`: 1,000 on 501 rows with 30 mounts a tower took 4 s, and 12 on 50,001 rows with 201 mounts took 5 s.

### For the owner to decide
None of these breaks a written rule. They're worst first, and start from the files in example/.

6. **A building whose height is only in `keep_m` isn't an obstacle.** Add that column, and write `3000,236,16,church,30`, for a 30 m church among 16 m trees. With `--cuts` the link is APPROVED, and "No cutting is needed." With 30 in `trees_m` too, it lacks 2.574 m. README.md does say to count buildings in `trees_m`. Should a `keep_m` above the trees get a warning?
7. **With growth, a plan can fell a tree where cutting grass would do.** Set `tree_growth_m` to 2.5, the mounts to `[30, 45]` and `[27, 42]`, Ijaye's `feeder_db_per_m` to 0.05 and the standard case's `min_margin_db` to 31.5. Change four rows to `3000,252.1,5`, `10500,246.9,0.1`, `11000,247.3,0.1` and `11500,248.3,0.1`. The plan fells the 5 m teak. Cutting the other three to 0, which is 0.3 m in all, also gets the link approved, but it's counted as 7.8 m. That's the hand-raised survey's answer, and README.md names the gap. So the open question in NOTES.md decides which trees are cut, and not just how they're printed.
8. **A row with a trace of trees gets all the growth, and a felled one gets none.** With 2.5 m of growth, `8500,257,0` is approved. `8500,257,2.8e-14`, as a mapping tool's subtraction might give, is refused, with a plan to cut the granite outcrop "from 0.001 m to 0 m". With 12 m of growth, `3000,252,16` is told to fell the teak and is then approved, under "12 m allowed for", though a 0.1 m stump has it refused again. Should a plan say that a row cut to 0 has to be kept bare?

Two known gaps have a form that's hard to see in an editor:
- A no-break space after the heading `keep_m` hides the column, as `Keep_m` does, and a 30 m church is cut to 27.4 m. A plain space or a tab there is fine.
- As in 4, ditto marks swallow even the full row in `3000,236,16,"` and `3100,280,0,"` if a lone CR parts the two, and the link is APPROVED. A lone CR outside quotes is refused, so this takes a file with mixed line endings.

## The owner's answers
All eight questions are settled. The ticket "Five faults in the cutting advice and in reading a survey" mended 1 to 4, 7, the warning in 8 and the nearly right heading. The owner accepts 5, 6 and the rest of 8, which README.md gives as limits.
