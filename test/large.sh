#!/bin/sh
# Runs the built program, $PROGRAM, on a path of 50 km that's surveyed at every metre, with 40 free
# mounts on each tower.
set -eu
. "$(dirname "$0")/helpers.sh"

awk 'BEGIN {
  print "distance_m,ground_m,trees_m"
  for (d = 0; d <= 50000; d++) print d ",100," (d == 25000 ? 60 : 0)
}' > survey.csv

mounts=$(seq -s, 3 3 120)
cat > link.json <<END
{
  "length_m": 50000,
  "tower_a": $(tower West "$mounts" 0), "tower_b": $(tower East "$mounts" 0),
  "radio": {"frequency_ghz": 11, "transmit_dbm": 30, "threshold_dbm": -75},
  "cases": [
    {"name": "low k", "k_factor": 1, "zone_fraction": 0.3, "air_db_per_km": 0, "min_margin_db": 10},
    {"name": "standard", "k_factor": 1.333, "zone_fraction": 1, "air_db_per_km": 0, "min_margin_db": 30}
  ]
}
END

expect_exit 0 "$PROGRAM" link.json survey.csv

# Halfway, the beam needs 60 m for the tree, 36.80 m for the bulge and 18.46 m for the zone, so the
# heights have to add up to 230.52 m.
grep '^West [0-9]' out > pairs
diff - pairs <<END
West 111 m, East 120 m
West 114 m, East 117 m
West 117 m, East 114 m
West 120 m, East 111 m
END
test "$(grep -c 'Limiting obstacle: trees at 25000 m' out)" = 4
