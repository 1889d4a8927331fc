# What the scripts in this folder share. It has no #! line, so it isn't run as a test.

# Runs a command, saves what it prints in the files out and err, and checks its exit code.
expect_exit() {
  expected_code=$1
  shift
  code=0
  "$@" > out 2> err || code=$?
  if [ "$code" != "$expected_code" ]; then
    echo "$*: expected exit code $expected_code, but got $code (124 is a timeout)"
    head -n 12 out err
    exit 1
  fi
}

# Checks that a file has a line that matches a pattern.
expect_match() {
  grep -q -- "$2" "$1" || { echo "expected '$2' in $1, which begins: $(head -n 12 "$1")"; exit 1; }
}

# Prints a tower's JSON, given its name, its free mounts and its feeder's loss for each metre.
tower() {
  echo "{\"name\": \"$1\", \"free_mounts_m\": [$2],
    \"dish_gain_dbi\": 40, \"fixed_loss_db\": 1, \"feeder_db_per_m\": $3}"
}
