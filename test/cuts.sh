#!/bin/sh
# Runs the built program, $PROGRAM, with --cuts on 5,001 rows, half of them in the way, with 30 free
# mounts on each tower and three cases. The answer is wanted within ten seconds.
set -eu
. "$(dirname "$0")/helpers.sh"

awk 'BEGIN {
  print "distance_m,ground_m,trees_m,keep_m"
  for (i = 0; i <= 5000; i++) print 2 * i ",100," (i % 2 ? 70 + i % 13 : 3) ",2.25"
}' > survey.csv

mounts=$(seq -s, 31 60)
cat > link.json <<END
{
  "length_m": 10000,
  "tower_a": $(tower West "$mounts" 0.05), "tower_b": $(tower East "$mounts" 0.05),
  "radio": {"frequency_ghz": 11, "transmit_dbm": 30, "threshold_dbm": -75},
  "cases": [
    {"name": "standard", "k_factor": 1.333, "zone_fraction": 1, "air_db_per_km": 0, "min_margin_db": 30},
    {"name": "low k", "k_factor": 0.5, "zone_fraction": 0.6, "air_db_per_km": 0, "min_margin_db": 20},
    {"name": "rain", "k_factor": 1.333, "zone_fraction": 0.3, "air_db_per_km": 3, "min_margin_db": 10}
  ]
}
END

# Takes a survey that's refused, and saves the output in the file out.
advise() {
  expect_exit 1 timeout 10 "$PROGRAM" link.json "$1" --cuts
}

# Cutting would let any of the 900 pairs pass.
advise survey.csv
expect_match out '^CUTTING PLAN: 2500 cuts, '
test "$(grep '^West [0-9]' out | tail -n 1)" = 'West 60 m, East 60 m'

# Make the printed cuts in the survey. The link is then approved, with the block that the plan gave.
carry_out() {
  awk '
    NR == FNR { if ($5 == "from") cut[$3] = $9; next }
    $1 in cut { $3 = cut[$1] }
    { print }
  ' out FS=, OFS=, survey.csv > cut.csv
  planned=$(tail -n 7 out)
  expect_exit 0 "$PROGRAM" link.json cut.csv
  test "$(tail -n 7 out)" = "$planned"
}

carry_out

# No pair is found to be hopeless until the very last row.
sed '$s/.*/10000,100,61,61/' survey.csv > walled.csv
advise walled.csv
expect_match out '^  trees at 10000 m: 1.000 m too little room (standard)$'

# With growth, the plan has to leave room for the cut trees to grow again.
sed -i 's/"length_m"/"tree_growth_m": 2.5, &/' link.json
advise survey.csv
expect_match out '^Tree growth: 2.5 m allowed for$'
expect_match out '^CUTTING PLAN: 2500 cuts, '
carry_out
