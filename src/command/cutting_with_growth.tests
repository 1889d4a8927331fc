// What --cuts answers when the trees that it leaves will grow again.
import server/scenarios { run_command }
import ../main { expect_answer, expect_report, with_files }
import ../samples { growing }
import ./cutting { wooded_pair }
import ./inputs { low_link, survey_keeping, survey_with, wooded_survey }

test "a plan leaves room for growth, and is approved once it's written into the survey"
    with scenarios {
  link = growing(low_link([15, 21, 27, 33]), "2.5")
  expect_answer(link, wooded_survey(), 1, """
    CUTTING PLAN: 4 cuts, 36.15 m in all.
      trees at 2500 m: from 24 m to 17.3 m
      teak plantation at 3000 m: from 22.45 m to 11.4 m
      trees at 3500 m: from 23 m to 17.6 m
      iroko tree at 9500 m: from 38 m to 25 m

    {wooded_pair}
    """)
  cut = survey_with([
    "2500,231,17.3,",
    "3000,236,11.4,teak plantation",
    "3500,229,17.6,",
    "9500,221,25,iroko tree",
  ])
  with_files(link, cut, () => {
    ran = run_command("link.json survey.csv")
    expect ran.exit_code == 0 and ran.stdout.ends_with(wooded_pair)
  })
}

test "a plan's room to spare counts even a little growth" with scenarios {
  survey = survey_with(["3000,236,30,teak plantation"])
  expect_answer(growing(samples.link_json(), "0.01"), survey, 1, """
    CUTTING PLAN: 1 cut, 2.6 m in all.
      teak plantation at 3000 m: from 30 m to 27.4 m

    Moniya 45 m, Ijaye 42 m
      Limiting obstacle: teak plantation at 3000 m, with 0.016 m to spare (standard)
      Free-space loss: 131.54 dB
      Case             Margin     Needs  Clearance    Needs  Over                       Result
      standard       33.08 dB  30.00 dB    9.500 m  9.484 m  teak plantation at 3000 m  passes
      subrefraction  33.08 dB  20.00 dB    6.852 m  5.691 m  teak plantation at 3000 m  passes
      heavy rain     15.20 dB  10.00 dB    9.500 m  5.691 m  teak plantation at 3000 m  passes

    """)
}

test "a felled row is counted at its surveyed height" with scenarios {
  survey = survey_with(["3000,263.4,16,teak plantation"])
  expect_answer(growing(samples.link_json(), "2.5"), survey, 1, """
    CUTTING PLAN: 1 cut, 16 m in all.
      teak plantation at 3000 m: from 16 m to 0 m
    Rows cut to 0 m must be kept bare.

    Moniya 45 m, Ijaye 42 m
      Limiting obstacle: teak plantation at 3000 m, with 0.026 m to spare (standard)
      Free-space loss: 131.54 dB
      Case             Margin     Needs  Clearance    Needs  Over                       Result
      standard       33.08 dB  30.00 dB    9.510 m  9.484 m  teak plantation at 3000 m  passes
      subrefraction  33.08 dB  20.00 dB    6.862 m  5.691 m  teak plantation at 3000 m  passes
      heavy rain     15.20 dB  10.00 dB    9.510 m  5.691 m  teak plantation at 3000 m  passes

    """)
}

test "a tree isn't felled where cutting less grass would do" with scenarios {
  link = growing(samples.link_json(), "2.5")
    .replace("[18, 24, 30, 36, 45]", "[30, 45]")
    .replace("[15, 21, 27, 33, 42]", "[27, 42]")
    .replace("\"feeder_db_per_m\": 0\n", "\"feeder_db_per_m\": 0.05\n")
    .replace(`"min_margin_db": 30`, `"min_margin_db": 31.5`)
  survey = survey_with([
    "3000,252.1,5,teak plantation",
    "10500,246.9,0.1,grass",
    "11000,247.3,0.1,grass",
    "11500,248.3,0.1,grass",
  ])
  expect_answer(link, survey, 1, """
    CUTTING PLAN: 3 cuts, 0.3 m in all.
      grass at 10500 m: from 0.1 m to 0 m
      grass at 11000 m: from 0.1 m to 0 m
      grass at 11500 m: from 0.1 m to 0 m
    Rows cut to 0 m must be kept bare.

    Moniya 45 m, Ijaye 27 m
      Limiting obstacle: grass at 11500 m, with 0.025 m to spare (standard)
      Free-space loss: 131.54 dB
      Case             Margin     Needs  Clearance    Needs  Over                       Result
      standard       31.73 dB  31.50 dB    4.402 m  4.377 m  grass at 11500 m           passes
      subrefraction  31.73 dB  20.00 dB    6.912 m  5.691 m  teak plantation at 3000 m  passes
      heavy rain     13.85 dB  10.00 dB    4.402 m  2.627 m  grass at 11500 m           passes

    """)
}

test "a plan says to keep a row bare, where a stump would have the link refused" with scenarios {
  link = growing(samples.link_json(), "12")
  with_files(link, survey_with(["3000,252,16,teak"]), () => {
    expect run_command("link.json survey.csv --cuts").stdout
      .contains("\n  teak at 3000 m: from 16 m to 0 m\nRows cut to 0 m must be kept bare.\n\n")
    (left, exit_code) = each(("0", 0), ("0.1", 1))
    scenarios.write_file("survey.csv", survey_with(["3000,252,{left},teak"]))
    expect run_command("link.json survey.csv").exit_code == exit_code
  })
}

test "a cut stops at keep_m, and a keep_m above the trees adds no height" with scenarios {
  link = growing(samples.link_json(), "2.5")
  rows = ["3000,236,30,teak plantation,24.92", "6000,207,18,,60"]
  survey = survey_keeping(rows).replace("keep_m", " keep_m\t")
  expect_report(link, survey, 1, """
    Moniya to Ijaye: 12000 m at 7.5 GHz
    Survey: 25 points, largest gap 500 m, limit 500 m
    Tree growth: 2.5 m allowed for

    NOT APPROVED: no pair of free mounts passes every case. The highest fails like this:

    Moniya 45 m, Ijaye 42 m
      Limiting obstacle: teak plantation at 3000 m, with 5.074 m too little room (standard)
      Free-space loss: 131.54 dB
      Case             Margin     Needs  Clearance    Needs  Over                       Result
      standard       32.37 dB  30.00 dB    4.410 m  9.484 m  teak plantation at 3000 m  obstructed
      subrefraction  26.79 dB  20.00 dB    1.762 m  5.691 m  teak plantation at 3000 m  obstructed
      heavy rain     14.49 dB  10.00 dB    4.410 m  5.691 m  teak plantation at 3000 m  obstructed

    """)
  expect_answer(link, survey, 1, """
    CUTTING PLAN: 1 cut, 5.08 m in all.
      teak plantation at 3000 m: from 30 m to 24.92 m

    Moniya 45 m, Ijaye 42 m
      Limiting obstacle: teak plantation at 3000 m, with 0.006 m to spare (standard)
      Free-space loss: 131.54 dB
      Case             Margin     Needs  Clearance    Needs  Over                       Result
      standard       33.08 dB  30.00 dB    9.490 m  9.484 m  teak plantation at 3000 m  passes
      subrefraction  33.08 dB  20.00 dB    6.842 m  5.691 m  teak plantation at 3000 m  passes
      heavy rain     15.20 dB  10.00 dB    9.490 m  5.691 m  teak plantation at 3000 m  passes

    """)
}

// Cut to its keep_m, the tree would have 1 m of room at first, or else lack 1 m.
test "growth is shown on top of keep_m" with scenarios {
  (keep, lack) = each(("44", "1.500"), ("46", "3.500"))
  with_files(
    growing(samples.link_json(), "2.5"),
    survey_keeping(["0,232,47.5,silk-cotton tree,{keep}"]),
    () => {
      ran = run_command("link.json survey.csv --cuts")
      expect ran.exit_code == 1
        and ran.stdout.contains(
          "still fails.\n  silk-cotton tree at 0 m: {lack} m too little room (standard)\n\n"
        )
    },
  )
}

test "a church that grows into the beam is listed, though the signal is weak too" with scenarios {
  link = growing(samples.link_json(), "2.5").replace(`"min_margin_db": 10`, `"min_margin_db": 20`)
  expect_answer(link, survey_keeping(["3000,236,26,church,26"]), 1, """
    CUTTING ISN'T ENOUGH: with every allowed cut, the highest pair still fails.
      church at 3000 m: 1.074 m too little room (standard)

    Moniya 45 m, Ijaye 42 m
      Limiting obstacle: church at 3000 m, with 1.074 m too little room (standard)
      Free-space loss: 131.54 dB
      Case             Margin     Needs  Clearance    Needs  Over              Result
      standard       33.08 dB  30.00 dB    8.410 m  9.484 m  church at 3000 m  obstructed
      subrefraction  33.08 dB  20.00 dB    5.762 m  5.691 m  church at 3000 m  passes
      heavy rain     15.20 dB  20.00 dB    8.410 m  5.691 m  church at 3000 m  weak signal

    """)
}
