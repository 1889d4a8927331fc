#!/bin/sh
# Tests the output and exit codes of the built program, $PROGRAM. It runs in an empty folder.
set -eu
. "$(dirname "$0")/helpers.sh"

example=$(dirname "$0")/../example

expect_exit 0 "$PROGRAM" "$example/link.json" "$example/survey.csv"
diff "$example/report.txt" out

expect_exit 1 "$PROGRAM" "$example/link.json" "$example/wooded.csv" --cuts
diff "$example/wooded-report.txt" out

grep -v '^9000,' "$example/survey.csv" > gap.csv
expect_exit 1 "$PROGRAM" "$example/link.json" gap.csv
expect_match out '8500 m to 9500 m'

expect_exit 2 "$PROGRAM" missing.json missing.csv
expect_match err 'no such file or folder'

expect_exit 0 "$PROGRAM" --help
expect_match out usage
