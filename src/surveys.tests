// The tests are beside their parts, in surveys/.

// Reads these rows as the survey of a path that's 300 m long.
fn read_rows(rows: Str) -> Survey { Survey.read("distance_m,ground_m,trees_m\n{rows}", 300) }
