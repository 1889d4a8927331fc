#!/bin/sh
# Runs the built program, $PROGRAM, on links where tens of thousands of pairs fail. The path is
# 50 km, surveyed at every metre, and each tower has 201 free mounts.
# A run takes well under a second, or minutes if each pair is taken over the whole survey.
set -eu
. "$(dirname "$0")/helpers.sh"

awk 'BEGIN {
  print "distance_m,ground_m,trees_m"
  for (d = 0; d <= 50000; d++) print d ",100,0"
}' > survey.csv

# Takes the last case's k, zone fraction, air loss and needed margin, and then the exit code and
# some text that the run should give. Every pair passes the first case, with a margin of 35.74 dB.
check() {
  cat > link.json <<END
{
  "length_m": 50000,
  "tower_a": $(tower West "$mounts" 0), "tower_b": $(tower East "$mounts" 0),
  "radio": {"frequency_ghz": 11, "transmit_dbm": 30, "threshold_dbm": -75},
  "cases": [
    {"name": "first", "k_factor": 1.333, "zone_fraction": 1, "air_db_per_km": 0, "min_margin_db": 30},
    {"name": "last", "k_factor": $1, "zone_fraction": $2, "air_db_per_km": $3, "min_margin_db": $4}
  ]
}
END
  echo "trying $*"
  expect_exit "$5" timeout 20 "$PROGRAM" link.json survey.csv
  expect_match out "$6"
}

mounts=$(LC_ALL=C seq -s, 100 0.5 200)

# Rain takes 50 dB from every pair.
check 1.333 0.6 1 10 1 ' weak signal$'

# The earth bulges by 245 m, and blocks every pair.
check 0.2 0.6 0 0 1 ' obstructed, weak signal$'

# The bulge and the zone need 199.73 m halfway, so only the very highest pairs pass.
check 0.26 0.6 0 0 0 '^APPROVED: 2 choices'

# Every pair is above the bulge of 98.1 m, but loses over 3 dB by diffraction.
mounts=$(LC_ALL=C seq -s, 100 0.02 104)
check 0.5 0 0 35 1 '0.000 m  ground at .* m  weak signal$'
