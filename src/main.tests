// These tests run the real main on a simulated machine.
import server/scenarios { CommandResult, run_command, start_command }
import ./samples

fn with_files(link: Str, survey: Str, scene: fn()) {
  scenarios.run(main, autostart: false, files: [("link.json", link), ("survey.csv", survey)], scene)
}

fn refused(message: Str) -> CommandResult {
  CommandResult { exit_code: 2, stderr: "dish-heights: {message}\n" }
}

const example_report: [u8] = embed "../example/report.txt"

test "the example is approved" with scenarios {
  with_files(samples.link_json(), samples.survey_csv(), () => {
    expect run_command("link.json survey.csv")
      == CommandResult { stdout: example_report.utf8_lossy() }
  })
}

test "a survey with a row left out gets no pairs" with scenarios {
  with_files(samples.link_json(), samples.survey_csv().replace("9000,228,5,\n", ""), () => {
    stdout = """
      Moniya to Ijaye: 12000 m at 7.5 GHz
      Survey: 24 points, largest gap 1000 m, limit 500 m

      NOT APPROVED: the survey has 1 large gap to fill in.
        8500 m to 9500 m (1000 m)

      """
    expect run_command("link.json survey.csv") == CommandResult { exit_code: 1, stdout }
  })
}

test "a hill that no pair clears isn't approved" with scenarios {
  with_files(samples.link_json(), samples.survey_csv().replace("8500,241", "8500,266"), () => {
    ran = run_command("link.json survey.csv")
    expect ran.exit_code == 1 and ran.stdout.contains("NOT APPROVED: no pair of free mounts passes")
  })
}

test "a dish isn't approved a fraction of a millimetre below the trees" with scenarios {
  survey = samples.survey_csv().replace("0,232,0,", "0,232,30.0004,")
  with_files(samples.link_json(), survey, () => {
    ran = run_command("link.json survey.csv")
    expect ran.stdout.contains("APPROVED: 2 choices") and not ran.stdout.contains("Moniya 30 m")
  })
}

test "a report that nobody got doesn't count as approval" with scenarios {
  with_files(samples.link_json(), samples.survey_csv(), () => {
    process = start_command("link.json survey.csv")
    process.close_output()
    expect process.wait_for_exit(1m) == 3
  })
}

test "a file that's missing or wrong is named" with scenarios {
  with_files("\{}", samples.survey_csv(), () => {
    expect run_command("lost.json survey.csv") == refused("lost.json: no such file or folder")
    expect run_command("link.json survey.csv") == refused(`link.json: "length_m": is needed`)
  })
}

test "a survey that was cut short is refused" with scenarios {
  with_files(samples.link_json(), samples.survey_csv().replace("12000,225,0,\n", ""), () => {
    expect run_command("link.json survey.csv")
      == refused("survey.csv: needs a row at 12000 m, where a tower stands")
  })
}

test "a bad row is refused with its line" with scenarios {
  (row, message) = each(
    ("0,226,6,", "line 3: distance_m must be greater than in the row before"),
    ("0.0004,226,6,", "line 3: distance_m must be greater than in the row before"),
    ("12000.001,226,6,", "line 3: distance_m is greater than the link's length_m"),
    ("500,226,,", "trees_m: is empty, but must be a number, on line 3"),
    ("500,226,?,", "trees_m: must be a number, on line 3"),
    ("500,-999,6,", "ground_m: must be -500.0 to 9000.0, on line 3"),
    ("500,226", "a row has a different number of cells than the header, on line 3"),
  )
  with_files(samples.link_json(), samples.survey_csv().replace("500,226,6,", row), () => {
    expect run_command("link.json survey.csv") == refused("survey.csv: {message}")
  })
}

fn runaway_quote(line: Int) -> CommandResult {
  refused(
    "survey.csv: line {line}: a quote runs on over what may be other rows (spell out a ditto mark, or keep the cell on one line)"
  )
}

// Without the row at 3020 m, the survey still has no large gap.
test "ditto marks don't hide the row of a tall tree" with scenarios {
  survey = samples.survey_csv().replace("3500,", "3010,236,15,\"\n3020,236,45,\"\n3500,")
  with_files(samples.link_json(), survey, () => {
    expect run_command("link.json survey.csv") == runaway_quote(line: 9)
  })
}

test "ditto marks don't hide a hill whose row is short, or follows a lone CR" with scenarios {
  rows = each("3000,236,16,\"\n3100,280,\"", "3000,236,16,\"\r3100,280,0,\"")
  survey = samples.survey_csv().replace("3000,236,16,teak plantation", rows)
  with_files(samples.link_json(), survey, () => {
    expect run_command("link.json survey.csv") == runaway_quote(line: 8)
  })
}

test "a wrong command line isn't taken for a verdict" with scenarios {
  with_files(samples.link_json(), samples.survey_csv(), () => {
    ran = run_command("link.json")
    expect ran.exit_code == 2 and ran.stdout == ""
  })
}

fn case_json(name: Str, k_factor: Str = "1.333", zone_fraction: Str = "1") -> Text {
  """
    \{"name": "{name}", "k_factor": {k_factor}, "zone_fraction": {zone_fraction},
     "air_db_per_km": 0.01, "min_margin_db": 20}
    """
}

fn tower_json(name: Str, mounts: [Int]) -> Text {
  """
    \{"name": "{name}", "free_mounts_m": {mounts},
     "dish_gain_dbi": 40, "fixed_loss_db": 1, "feeder_db_per_m": 0}
    """
}

fn west_to_east(path_fields: Str, west: [Int], east: [Int], cases: [Text]) -> Text {
  """
    \{{path_fields}, "tower_a": {tower_json("West", west)}, "tower_b": {tower_json("East", east)},
     "radio": \{"frequency_ghz": 7.5, "transmit_dbm": 24, "threshold_dbm": -75},
     "cases": [{cases.join(", ")}]}
    """
}

// Bare ground with a row at each step, apart from the given rows.
fn level_survey(length: Int, step: Int, ground: Int, rows: [Str]) -> Text {
  level = List.filled_by(length / step + 1, i => "{i * step},{ground},0,")
  samples.header + samples.overlay(level.join("\n"), rows.join("\n"))
}

fn expect_report(link: Str, survey: Str, exit_code: u8, stdout: Str) {
  with_files(link, survey, () => {
    expect run_command("link.json survey.csv") == CommandResult { exit_code, stdout }
  })
}

test "50 km of sea isn't approved on the rows at its towers alone" with scenarios {
  link = west_to_east(`"length_m": 50000, "max_gap_m": 50000`, [10], [10], [case_json("standard")])
  expect_report(link, level_survey(50_000, step: 50_000, ground: 0, rows: []), 1, """
    West to East: 50000 m at 7.5 GHz
    Survey: 2 points, largest gap 50000 m, limit 500 m (the most allowed on this path)

    NOT APPROVED: the survey has 1 large gap to fill in.
      0 m to 50000 m (50000 m)

    """)
}

test "a gap that's a millimetre over a twentieth of the path is refused" with scenarios {
  link = west_to_east(`"length_m": 2000.019, "max_gap_m": 300`, [30], [30], [case_json("standard")])
  survey = level_survey(2000, step: 100, ground: 50, rows: ["2000.019,50,0,"])
  expect_report(link, survey.replace("1000,", "1000.001,"), 1, """
    West to East: 2000.019 m at 7.5 GHz
    Survey: 22 points, largest gap 100.001 m, limit 100 m (the most allowed on this path)

    NOT APPROVED: the survey has 1 large gap to fill in.
      900 m to 1000.001 m (100.001 m)

    """)
}

test "a low dish on a hilltop is limited by the ridge, and not by its own foot" with scenarios {
  cases = [case_json("standard"), case_json("subrefraction", "0.5", "0.6")]
  link = west_to_east(`"length_m": 12000, "max_gap_m": 500`, [3], [18, 30, 42], cases)
  rows = ["0,300,0,", "7000,266,0,ridge", "12000,240,0,"]
  expect_report(link, level_survey(12_000, step: 500, ground: 200, rows: rows), 0, """
    West to East: 12000 m at 7.5 GHz
    Survey: 25 points, largest gap 500 m, limit 500 m

    APPROVED: 1 choice of lowest heights.

    West 3 m, East 30 m
      Limiting obstacle: ridge at 7000 m, with 4.891 m to spare (standard)
      Free-space loss: 131.54 dB
      Case             Margin     Needs  Clearance     Needs  Over             Result
      standard       45.33 dB  20.00 dB   15.689 m  10.798 m  ridge at 7000 m  passes
      subrefraction  45.33 dB  20.00 dB   12.256 m   6.479 m  ridge at 7000 m  passes

    """)
}

test "a tree near a dish has fewer metres to spare, but the ridge has less of its zone"
    with scenarios {
  cases = [case_json("standard"), case_json("subrefraction", "0.5", "0.6")]
  link = west_to_east(`"length_m": 12000, "max_gap_m": 600`, [30], [30], cases)
  rows = ["100,200,26.9,mango", "6000,214,0,ridge"]
  expect_report(link, level_survey(12_000, step: 500, ground: 200, rows: rows), 0, """
    West to East: 12000 m at 7.5 GHz
    Survey: 26 points, largest gap 500 m, limit 500 m (the most allowed on this path)

    APPROVED: 1 choice of lowest heights.

    West 30 m, East 30 m
      Limiting obstacle: ridge at 6000 m, with 2.929 m to spare (standard)
      Free-space loss: 131.54 dB
      Case             Margin     Needs  Clearance     Needs  Over             Result
      standard       45.34 dB  20.00 dB   13.880 m  10.951 m  ridge at 6000 m  passes
      subrefraction  45.34 dB  20.00 dB   10.349 m   6.571 m  ridge at 6000 m  passes

    """)
}

test "the limiting obstacle may be that of a later case" with scenarios {
  cases = [case_json("standard"), case_json("subrefraction", "0.4", "0.6")]
  link = west_to_east(`"length_m": 12000, "max_gap_m": 450`, [30], [30], cases)
  rows = ["100,200,27.6,mango", "6000,215.5,0,ridge"]
  expect_report(link, level_survey(12_000, step: 400, ground: 200, rows: rows), 0, """
    West to East: 12000 m at 7.5 GHz
    Survey: 32 points, largest gap 400 m, limit 450 m

    APPROVED: 1 choice of lowest heights.

    West 30 m, East 30 m
      Limiting obstacle: ridge at 6000 m, with 0.865 m to spare (subrefraction)
      Free-space loss: 131.54 dB
      Case             Margin     Needs  Clearance     Needs  Over             Result
      standard       45.34 dB  20.00 dB   12.380 m  10.951 m  ridge at 6000 m  passes
      subrefraction  45.34 dB  20.00 dB    7.436 m   6.571 m  ridge at 6000 m  passes

    """)
}

test "an obstructed case goes by metres, while a clear one goes by share" with scenarios {
  cases = [case_json("standard"), case_json("grazing", "1.333", "0")]
  link = west_to_east(`"length_m": 2000`, [20], [20], cases)
  rows = ["20,50,19.9,mango", "1000,68,0,ridge"]
  expect_report(link, level_survey(2000, step: 100, ground: 50, rows: rows), 1, """
    West to East: 2000 m at 7.5 GHz
    Survey: 22 points, largest gap 100 m, limit 100 m

    NOT APPROVED: no pair of free mounts passes every case. The highest fails like this:

    West 20 m, East 20 m
      Limiting obstacle: ridge at 1000 m, with 2.530 m too little room (standard)
      Free-space loss: 115.97 dB
      Case        Margin     Needs  Clearance    Needs  Over             Result
      standard  53.18 dB  20.00 dB    1.941 m  4.471 m  ridge at 1000 m  obstructed
      grazing   53.18 dB  20.00 dB    0.097 m  0.000 m  mango at 20 m    passes

    """)
}

test "a tree that stands above a dish is named, though it's in the tower's row" with scenarios {
  cases = [case_json("standard")]
  link = west_to_east(`"length_m": 2000`, [20], [20], cases)
  rows = ["1000,65,0,ridge", "2000,50,20.001,iroko"]
  expect_report(link, level_survey(2000, step: 100, ground: 50, rows: rows), 1, """
    West to East: 2000 m at 7.5 GHz
    Survey: 21 points, largest gap 100 m, limit 100 m

    NOT APPROVED: no pair of free mounts passes every case. The highest fails like this:

    West 20 m, East 20 m
      Limiting obstacle: iroko at 2000 m, with 0.001 m too little room (standard)
      Free-space loss: 115.97 dB
      Case       Margin     Needs  Clearance    Needs  Over             Result
      standard  blocked  20.00 dB   -0.001 m  0.000 m  iroko at 2000 m  obstructed

    """)
}

test "a tree that's level with a dish isn't named, and ties go to the first" with scenarios {
  cases = [case_json("morning"), case_json("evening")]
  link = west_to_east(`"length_m": 2000`, [20], [20], cases)
  rows = ["0,50,20,iroko", "500,65,0,west ridge", "1500,65,0,east ridge"]
  expect_report(link, level_survey(2000, step: 100, ground: 50, rows: rows), 0, """
    West to East: 2000 m at 7.5 GHz
    Survey: 21 points, largest gap 100 m, limit 100 m

    APPROVED: 1 choice of lowest heights.

    West 20 m, East 20 m
      Limiting obstacle: west ridge at 500 m, with 1.083 m to spare (morning)
      Free-space loss: 115.97 dB
      Case       Margin     Needs  Clearance    Needs  Over                 Result
      morning  61.01 dB  20.00 dB    4.955 m  3.872 m  west ridge at 500 m  passes
      evening  61.01 dB  20.00 dB    4.955 m  3.872 m  west ridge at 500 m  passes

    """)
}

// With --cuts, the output is the usual report, a blank line and the answer.
fn expect_answer(link: Str, survey: Str, exit_code: u8, answer: Str) {
  with_files(link, survey, () => {
    usual = run_command("link.json survey.csv")
    expect usual.exit_code == exit_code
    expect run_command("link.json survey.csv --cuts")
      == CommandResult { exit_code, stdout: "{usual.stdout}\n{answer}" }
  })
}

// The example's link, with no mount above 30 m at Moniya and these at Ijaye.
fn low_link(ijaye: [Int]) -> Text {
  samples.link_json()
    .replace("[18, 24, 30, 36, 45]", "[18, 24, 30]")
    .replace("[15, 21, 27, 33, 42]", "{ijaye}")
}

// The example's survey, apart from the given rows.
fn survey_with(rows: [Str]) -> Text {
  samples.header
    + samples.overlay(samples.survey_csv().trim_prefix(samples.header), rows.join("\n"))
}

// The same with a last column, keep_m, that's blank in the other rows.
fn survey_keeping(rows: [Str]) -> Text {
  others = samples.survey_csv().trim_prefix(samples.header).replace("\n", ",\n")
  samples.header.replace("\n", ",keep_m\n") + samples.overlay(others, rows.join("\n"))
}

test "an approved link needs no cutting" with scenarios {
  expect_answer(samples.link_json(), samples.survey_csv(), 0, "No cutting is needed.\n")
}

fn wooded_survey() -> Text {
  survey_with([
    "2500,231,24,",
    "3000,236,22.45,teak plantation",
    "3500,229,23,",
    "9500,221,38,iroko tree",
  ])
}

test "a survey with a large gap gets no cutting plan" with scenarios {
  survey = wooded_survey().replace("5000,208,10,\n", "")
  expect_answer(
    low_link([15, 21, 27, 33]),
    survey,
    1,
    "No cutting plan until the gaps are filled in.\n",
  )
}

test "a wooded path gets all of its cuts at once, but isn't approved" with scenarios {
  expect_answer(low_link([15, 21, 27, 33]), wooded_survey(), 1, """
    CUTTING PLAN: 4 cuts, 26.15 m in all.
      trees at 2500 m: from 24 m to 19.8 m
      teak plantation at 3000 m: from 22.45 m to 13.9 m
      trees at 3500 m: from 23 m to 20.1 m
      iroko tree at 9500 m: from 38 m to 27.5 m

    Moniya 30 m, Ijaye 33 m
      Limiting obstacle: trees at 3500 m, with 0.026 m to spare (standard)
      Free-space loss: 131.54 dB
      Case             Margin     Needs  Clearance    Needs  Over             Result
      standard       33.83 dB  30.00 dB    9.981 m  9.955 m  trees at 3500 m  passes
      subrefraction  33.83 dB  20.00 dB    7.063 m  5.973 m  trees at 3500 m  passes
      heavy rain     15.95 dB  10.00 dB    9.981 m  5.973 m  trees at 3500 m  passes

    """)
}

test "a cut stops at the height to keep, if that's enough" with scenarios {
  survey = survey_keeping([
    "2500,231,24,,10",
    "3000,236,22.45,teak plantation,13.9101",
    "3500,229,23,,0",
    "6000,207,18,school,25",
    "9500,221,38,iroko tree,",
  ])
  expect_answer(low_link([15, 21, 27, 33]), survey, 1, """
    CUTTING PLAN: 4 cuts, 26.139 m in all.
      trees at 2500 m: from 24 m to 19.8 m
      teak plantation at 3000 m: from 22.45 m to 13.911 m
      trees at 3500 m: from 23 m to 20.1 m
      iroko tree at 9500 m: from 38 m to 27.5 m

    Moniya 30 m, Ijaye 33 m
      Limiting obstacle: teak plantation at 3000 m, with 0.015 m to spare (standard)
      Free-space loss: 131.54 dB
      Case             Margin     Needs  Clearance    Needs  Over                       Result
      standard       33.83 dB  30.00 dB    9.499 m  9.484 m  teak plantation at 3000 m  passes
      subrefraction  33.83 dB  20.00 dB    7.063 m  5.973 m  trees at 3500 m            passes
      heavy rain     15.95 dB  10.00 dB    9.499 m  5.691 m  teak plantation at 3000 m  passes

    """)
}

test "a tree at a tower is cut for the lowest of the pairs that tie" with scenarios {
  expect_answer(samples.link_json(), survey_keeping(["0,232,47.5,silk-cotton tree,"]), 1, """
    CUTTING PLAN: 1 cut, 2.5 m in all.
      silk-cotton tree at 0 m: from 47.5 m to 45 m

    Moniya 45 m, Ijaye 21 m
      Limiting obstacle: granite outcrop at 8500 m, with 2.334 m to spare (standard)
      Free-space loss: 131.54 dB
      Case             Margin     Needs  Clearance    Needs  Over                       Result
      standard       33.08 dB  30.00 dB   12.289 m  9.955 m  granite outcrop at 8500 m  passes
      subrefraction  33.08 dB  20.00 dB    9.371 m  5.973 m  granite outcrop at 8500 m  passes
      heavy rain     15.20 dB  10.00 dB   12.289 m  5.973 m  granite outcrop at 8500 m  passes

    """)
}

test "a tree with room is cut for signal, and not for the highest pair" with scenarios {
  case = """
    \{"name": "standard", "k_factor": 1.333, "zone_fraction": 0.3,
     "air_db_per_km": 0.01, "min_margin_db": 25}
    """
  (equipment, _) = samples.link_json().replace("0.05", "0.3").cut_text(`"cases"`)
  link = "{equipment}\"cases\": [{case}]}"
  expect_answer(link, survey_with(["3000,236,22.5,teak plantation"]), 1, """
    CUTTING PLAN: 1 cut, 1 m in all.
      teak plantation at 3000 m: from 22.5 m to 21.5 m

    Moniya 30 m, Ijaye 42 m
      Limiting obstacle: teak plantation at 3000 m, with 1.314 m to spare (standard)
      Free-space loss: 131.54 dB
      Case        Margin     Needs  Clearance    Needs  Over                       Result
      standard  25.10 dB  25.00 dB    4.160 m  2.846 m  teak plantation at 3000 m  passes

    """)
}

test "a church and a hill are listed when cutting isn't enough" with scenarios {
  survey = survey_keeping(["3000,236,22,teak plantation,", "7500,224,24,church,24", "8500,241,4,,"])
  expect_answer(low_link([15, 21]), survey, 1, """
    CUTTING ISN'T ENOUGH: with every allowed cut, the highest pair still fails.
      church at 7500 m: 8.591 m too little room (standard)
      ground at 8500 m: 2.041 m too little room (standard)

    Moniya 30 m, Ijaye 21 m
      Limiting obstacle: church at 7500 m, with 8.591 m too little room (standard)
      Free-space loss: 131.54 dB
      Case             Margin     Needs  Clearance     Needs  Over              Result
      standard       27.62 dB  30.00 dB    2.012 m  10.603 m  church at 7500 m  obstructed, weak signal
      subrefraction   blocked  20.00 dB   -1.298 m   6.362 m  church at 7500 m  obstructed
      heavy rain      9.74 dB  10.00 dB    2.012 m   6.362 m  church at 7500 m  obstructed, weak signal

    """)
}

test "a bad keep_m is refused with --cuts, and ignored without it" with scenarios {
  with_files(samples.link_json(), survey_keeping(["6000,207,18,school,yes"]), () => {
    expect run_command("link.json survey.csv --cuts")
      == refused("survey.csv: keep_m: must be a number, on line 14")
    expect run_command("link.json survey.csv")
      == CommandResult { stdout: example_report.utf8_lossy() }
  })
}

test "a nearly right heading doesn't put a church in the plan" with scenarios {
  row = each("3000,236,30,church,30", "3000,236,16,chapel,16")  // The chapel isn't in the way.
  survey = survey_keeping([row]).replace("keep_m", each("Keep_m", "keep_m\u{a0}"))
  with_files(samples.link_json(), survey, () => {
    expect run_command("link.json survey.csv --cuts") == refused(
      "survey.csv: line 1: a heading is nearly keep_m (write it with no capitals, and no white space around it)"
    )
  })
}

test "without --cuts that heading is ignored, and a quoted name on one line is read"
    with scenarios {
  survey = survey_keeping([`3000,236,16,"teak, ""old"", tall, dense, wet",16`])
  with_files(samples.link_json(), survey.replace("keep_m", "Keep_m"), () => {
    ran = run_command("link.json survey.csv")
    expected =
      example_report.utf8_lossy().replace("teak plantation", `teak, "old", tall, dense, wet`)
    expect ran.exit_code == 0 and ran.stdout.words().list() == expected.words().list()
  })
}

fn growing(link: Str, metres: Str) -> Text {
  link.replace(`"max_gap_m"`, `"tree_growth_m": ` + metres + `, "max_gap_m"`)
}

test "growth takes away the lowest pairs" with scenarios {
  expect_report(growing(samples.link_json(), "2.5"), samples.survey_csv(), 0, """
    Moniya to Ijaye: 12000 m at 7.5 GHz
    Survey: 25 points, largest gap 500 m, limit 500 m
    Tree growth: 2.5 m allowed for

    APPROVED: 2 choices of lowest heights.

    Moniya 36 m, Ijaye 42 m
      Limiting obstacle: teak plantation at 3000 m, with 2.176 m to spare (standard)
      Free-space loss: 131.54 dB
      Case             Margin     Needs  Clearance    Needs  Over                       Result
      standard       33.53 dB  30.00 dB   11.660 m  9.484 m  teak plantation at 3000 m  passes
      subrefraction  33.53 dB  20.00 dB    9.012 m  5.691 m  teak plantation at 3000 m  passes
      heavy rain     15.65 dB  10.00 dB   11.660 m  5.691 m  teak plantation at 3000 m  passes

    Moniya 45 m, Ijaye 27 m
      Limiting obstacle: iroko tree at 9500 m, with 4.414 m to spare (standard)
      Free-space loss: 131.54 dB
      Case             Margin     Needs  Clearance    Needs  Over                  Result
      standard       33.08 dB  30.00 dB   13.309 m  8.895 m  iroko tree at 9500 m  passes
      subrefraction  33.08 dB  20.00 dB   10.980 m  5.337 m  iroko tree at 9500 m  passes
      heavy rain     15.20 dB  10.00 dB   13.309 m  5.337 m  iroko tree at 9500 m  passes

    """)
}

test "growth may use up all the room to spare, and leaves bare rock alone" with scenarios {
  expect_report(growing(samples.link_json(), "0.176"), samples.survey_csv(), 0, """
    Moniya to Ijaye: 12000 m at 7.5 GHz
    Survey: 25 points, largest gap 500 m, limit 500 m
    Tree growth: 0.176 m allowed for

    APPROVED: 3 choices of lowest heights.

    Moniya 30 m, Ijaye 42 m
      Limiting obstacle: teak plantation at 3000 m, with 0.000 m to spare (standard)
      Free-space loss: 131.54 dB
      Case             Margin     Needs  Clearance    Needs  Over                       Result
      standard       33.83 dB  30.00 dB    9.484 m  9.484 m  teak plantation at 3000 m  passes
      subrefraction  33.83 dB  20.00 dB    6.836 m  5.691 m  teak plantation at 3000 m  passes
      heavy rain     15.95 dB  10.00 dB    9.484 m  5.691 m  teak plantation at 3000 m  passes

    Moniya 36 m, Ijaye 27 m
      Limiting obstacle: teak plantation at 3000 m, with 0.750 m to spare (standard)
      Free-space loss: 131.54 dB
      Case             Margin     Needs  Clearance    Needs  Over                       Result
      standard       33.53 dB  30.00 dB   10.234 m  9.484 m  teak plantation at 3000 m  passes
      subrefraction  33.53 dB  20.00 dB    7.586 m  5.691 m  teak plantation at 3000 m  passes
      heavy rain     15.65 dB  10.00 dB   10.234 m  5.691 m  teak plantation at 3000 m  passes

    Moniya 45 m, Ijaye 21 m
      Limiting obstacle: iroko tree at 9500 m, with 1.988 m to spare (standard)
      Free-space loss: 131.54 dB
      Case             Margin     Needs  Clearance    Needs  Over                       Result
      standard       33.08 dB  30.00 dB   10.883 m  8.895 m  iroko tree at 9500 m       passes
      subrefraction  33.08 dB  20.00 dB    9.371 m  5.973 m  granite outcrop at 8500 m  passes
      heavy rain     15.20 dB  10.00 dB   10.883 m  5.337 m  iroko tree at 9500 m       passes

    """)
}

test "growth can leave no pair that passes" with scenarios {
  expect_report(growing(samples.link_json(), "12"), samples.survey_csv(), 1, """
    Moniya to Ijaye: 12000 m at 7.5 GHz
    Survey: 25 points, largest gap 500 m, limit 500 m
    Tree growth: 12 m allowed for

    NOT APPROVED: no pair of free mounts passes every case. The highest fails like this:

    Moniya 45 m, Ijaye 42 m
      Limiting obstacle: teak plantation at 3000 m, with 0.574 m too little room (standard)
      Free-space loss: 131.54 dB
      Case             Margin     Needs  Clearance    Needs  Over                       Result
      standard       33.08 dB  30.00 dB    8.910 m  9.484 m  teak plantation at 3000 m  obstructed
      subrefraction  33.08 dB  20.00 dB    6.262 m  5.691 m  teak plantation at 3000 m  passes
      heavy rain     15.20 dB  10.00 dB    8.910 m  5.691 m  teak plantation at 3000 m  passes

    """)
}

test "a tree in a tower's own row grows above a dish" with scenarios {
  expect_report(growing(samples.link_json(), "2.001"), survey_with(["12000,225,25,"]), 0, """
    Moniya to Ijaye: 12000 m at 7.5 GHz
    Survey: 25 points, largest gap 500 m, limit 500 m
    Tree growth: 2.001 m allowed for

    APPROVED: 1 choice of lowest heights.

    Moniya 36 m, Ijaye 33 m
      Limiting obstacle: teak plantation at 3000 m, with 0.425 m to spare (standard)
      Free-space loss: 131.54 dB
      Case             Margin     Needs  Clearance    Needs  Over                       Result
      standard       33.53 dB  30.00 dB    9.909 m  9.484 m  teak plantation at 3000 m  passes
      subrefraction  33.53 dB  20.00 dB    7.261 m  5.691 m  teak plantation at 3000 m  passes
      heavy rain     15.65 dB  10.00 dB    9.909 m  5.691 m  teak plantation at 3000 m  passes

    """)
}

test "a report of large gaps gives the growth too" with scenarios {
  expect_report(
    growing(samples.link_json(), "3"),
    samples.survey_csv().replace("2000,224,12,\n", ""),
    1,
    """
      Moniya to Ijaye: 12000 m at 7.5 GHz
      Survey: 24 points, largest gap 1000 m, limit 500 m
      Tree growth: 3 m allowed for

      NOT APPROVED: the survey has 1 large gap to fill in.
        1500 m to 2500 m (1000 m)

      """,
  )
}

test "a growth of 0 changes nothing" with scenarios {
  expect_report(
    growing(samples.link_json(), "0"),
    samples.survey_csv(),
    0,
    example_report.utf8_lossy(),
  )
}

test "a growth that's out of range is bad input" with scenarios {
  with_files(growing(samples.link_json(), each("-1", "100.001")), samples.survey_csv(), () => {
    expect run_command("link.json survey.csv")
      == refused(`link.json: "tree_growth_m": must be 0 to 100`)
  })
}

test "a plan leaves room for growth, and is approved once it's written into the survey"
    with scenarios {
  link = growing(low_link([15, 21, 27, 33]), "2.5")
  block = """
    Moniya 30 m, Ijaye 33 m
      Limiting obstacle: trees at 3500 m, with 0.026 m to spare (standard)
      Free-space loss: 131.54 dB
      Case             Margin     Needs  Clearance    Needs  Over             Result
      standard       33.83 dB  30.00 dB    9.981 m  9.955 m  trees at 3500 m  passes
      subrefraction  33.83 dB  20.00 dB    7.063 m  5.973 m  trees at 3500 m  passes
      heavy rain     15.95 dB  10.00 dB    9.981 m  5.973 m  trees at 3500 m  passes

    """
  expect_answer(link, wooded_survey(), 1, """
    CUTTING PLAN: 4 cuts, 36.15 m in all.
      trees at 2500 m: from 24 m to 17.3 m
      teak plantation at 3000 m: from 22.45 m to 11.4 m
      trees at 3500 m: from 23 m to 17.6 m
      iroko tree at 9500 m: from 38 m to 25 m

    {block}
    """)
  cut = survey_with([
    "2500,231,17.3,",
    "3000,236,11.4,teak plantation",
    "3500,229,17.6,",
    "9500,221,25,iroko tree",
  ])
  with_files(link, cut, () => {
    ran = run_command("link.json survey.csv")
    expect ran.exit_code == 0 and ran.stdout.ends_with(block)
  })
}

// Cut to its keep_m, the tree would have 1 m of room at first, or else lack 1 m.
test "growth is shown on top of keep_m" with scenarios {
  (keep, lack) = each(("44", "1.500"), ("46", "3.500"))
  with_files(
    growing(samples.link_json(), "2.5"),
    survey_keeping(["0,232,47.5,silk-cotton tree,{keep}"]),
    () => {
      ran = run_command("link.json survey.csv --cuts")
      expect ran.exit_code == 1
        and ran.stdout.contains(
          "still fails.\n  silk-cotton tree at 0 m: {lack} m too little room (standard)\n\n"
        )
    },
  )
}

test "a church that grows into the beam is listed, though the signal is weak too" with scenarios {
  link = growing(samples.link_json(), "2.5").replace(`"min_margin_db": 10`, `"min_margin_db": 20`)
  expect_answer(link, survey_keeping(["3000,236,26,church,26"]), 1, """
    CUTTING ISN'T ENOUGH: with every allowed cut, the highest pair still fails.
      church at 3000 m: 1.074 m too little room (standard)

    Moniya 45 m, Ijaye 42 m
      Limiting obstacle: church at 3000 m, with 1.074 m too little room (standard)
      Free-space loss: 131.54 dB
      Case             Margin     Needs  Clearance    Needs  Over              Result
      standard       33.08 dB  30.00 dB    8.410 m  9.484 m  church at 3000 m  obstructed
      subrefraction  33.08 dB  20.00 dB    5.762 m  5.691 m  church at 3000 m  passes
      heavy rain     15.20 dB  20.00 dB    8.410 m  5.691 m  church at 3000 m  weak signal

    """)
}

test "a felled row is counted at its surveyed height" with scenarios {
  survey = survey_with(["3000,263.4,16,teak plantation"])
  expect_answer(growing(samples.link_json(), "2.5"), survey, 1, """
    CUTTING PLAN: 1 cut, 16 m in all.
      teak plantation at 3000 m: from 16 m to 0 m
    Rows cut to 0 m must be kept bare.

    Moniya 45 m, Ijaye 42 m
      Limiting obstacle: teak plantation at 3000 m, with 0.026 m to spare (standard)
      Free-space loss: 131.54 dB
      Case             Margin     Needs  Clearance    Needs  Over                       Result
      standard       33.08 dB  30.00 dB    9.510 m  9.484 m  teak plantation at 3000 m  passes
      subrefraction  33.08 dB  20.00 dB    6.862 m  5.691 m  teak plantation at 3000 m  passes
      heavy rain     15.20 dB  10.00 dB    9.510 m  5.691 m  teak plantation at 3000 m  passes

    """)
}

test "a tree isn't felled where cutting less grass would do" with scenarios {
  link = growing(samples.link_json(), "2.5")
    .replace("[18, 24, 30, 36, 45]", "[30, 45]")
    .replace("[15, 21, 27, 33, 42]", "[27, 42]")
    .replace("\"feeder_db_per_m\": 0\n", "\"feeder_db_per_m\": 0.05\n")
    .replace(`"min_margin_db": 30`, `"min_margin_db": 31.5`)
  survey = survey_with([
    "3000,252.1,5,teak plantation",
    "10500,246.9,0.1,grass",
    "11000,247.3,0.1,grass",
    "11500,248.3,0.1,grass",
  ])
  expect_answer(link, survey, 1, """
    CUTTING PLAN: 3 cuts, 0.3 m in all.
      grass at 10500 m: from 0.1 m to 0 m
      grass at 11000 m: from 0.1 m to 0 m
      grass at 11500 m: from 0.1 m to 0 m
    Rows cut to 0 m must be kept bare.

    Moniya 45 m, Ijaye 27 m
      Limiting obstacle: grass at 11500 m, with 0.025 m to spare (standard)
      Free-space loss: 131.54 dB
      Case             Margin     Needs  Clearance    Needs  Over                       Result
      standard       31.73 dB  31.50 dB    4.402 m  4.377 m  grass at 11500 m           passes
      subrefraction  31.73 dB  20.00 dB    6.912 m  5.691 m  teak plantation at 3000 m  passes
      heavy rain     13.85 dB  10.00 dB    4.402 m  2.627 m  grass at 11500 m           passes

    """)
}

test "a plan's room to spare counts even a little growth" with scenarios {
  survey = survey_with(["3000,236,30,teak plantation"])
  expect_answer(growing(samples.link_json(), "0.01"), survey, 1, """
    CUTTING PLAN: 1 cut, 2.6 m in all.
      teak plantation at 3000 m: from 30 m to 27.4 m

    Moniya 45 m, Ijaye 42 m
      Limiting obstacle: teak plantation at 3000 m, with 0.016 m to spare (standard)
      Free-space loss: 131.54 dB
      Case             Margin     Needs  Clearance    Needs  Over                       Result
      standard       33.08 dB  30.00 dB    9.500 m  9.484 m  teak plantation at 3000 m  passes
      subrefraction  33.08 dB  20.00 dB    6.852 m  5.691 m  teak plantation at 3000 m  passes
      heavy rain     15.20 dB  10.00 dB    9.500 m  5.691 m  teak plantation at 3000 m  passes

    """)
}

test "a plan says to keep a row bare, where a stump would have the link refused" with scenarios {
  link = growing(samples.link_json(), "12")
  with_files(link, survey_with(["3000,252,16,teak"]), () => {
    expect run_command("link.json survey.csv --cuts").stdout
      .contains("\n  teak at 3000 m: from 16 m to 0 m\nRows cut to 0 m must be kept bare.\n\n")
    (left, exit_code) = each(("0", 0), ("0.1", 1))
    scenarios.write_file("survey.csv", survey_with(["3000,252,{left},teak"]))
    expect run_command("link.json survey.csv").exit_code == exit_code
  })
}
