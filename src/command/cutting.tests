// The four answers of --cuts, when trees don't grow.
import server/scenarios
import ../main { expect_answer, expect_report }
import ../samples
import ./inputs { low_link, survey_keeping, survey_with, wooded_survey }

test "an approved link needs no cutting" with scenarios {
  expect_answer(samples.link_json(), samples.survey_csv(), 0, "No cutting is needed.\n")
}

test "a survey with a large gap gets no cutting plan" with scenarios {
  survey = wooded_survey().replace("5000,208,10,\n", "")
  expect_answer(
    low_link([15, 21, 27, 33]),
    survey,
    1,
    "No cutting plan until the gaps are filled in.\n",
  )
}

// The plan's pair over the wooded survey. It's the same with growth, which the cuts make up for.
pub const wooded_pair = """
  Moniya 30 m, Ijaye 33 m
    Limiting obstacle: trees at 3500 m, with 0.026 m to spare (standard)
    Free-space loss: 131.54 dB
    Case             Margin     Needs  Clearance    Needs  Over             Result
    standard       33.83 dB  30.00 dB    9.981 m  9.955 m  trees at 3500 m  passes
    subrefraction  33.83 dB  20.00 dB    7.063 m  5.973 m  trees at 3500 m  passes
    heavy rain     15.95 dB  10.00 dB    9.981 m  5.973 m  trees at 3500 m  passes

  """

test "a wooded path gets all of its cuts at once, but isn't approved" with scenarios {
  expect_answer(low_link([15, 21, 27, 33]), wooded_survey(), 1, """
    CUTTING PLAN: 4 cuts, 26.15 m in all.
      trees at 2500 m: from 24 m to 19.8 m
      teak plantation at 3000 m: from 22.45 m to 13.9 m
      trees at 3500 m: from 23 m to 20.1 m
      iroko tree at 9500 m: from 38 m to 27.5 m

    {wooded_pair}
    """)
}

test "a cut stops at the height to keep, if that's enough" with scenarios {
  survey = survey_keeping([
    "2500,231,24,,10",
    "3000,236,22.45,teak plantation,13.9101",
    "3500,229,23,,0",
    "6000,207,18,school,25",
    "9500,221,38,iroko tree,",
  ])
  expect_answer(low_link([15, 21, 27, 33]), survey, 1, """
    CUTTING PLAN: 4 cuts, 26.139 m in all.
      trees at 2500 m: from 24 m to 19.8 m
      teak plantation at 3000 m: from 22.45 m to 13.911 m
      trees at 3500 m: from 23 m to 20.1 m
      iroko tree at 9500 m: from 38 m to 27.5 m

    Moniya 30 m, Ijaye 33 m
      Limiting obstacle: teak plantation at 3000 m, with 0.015 m to spare (standard)
      Free-space loss: 131.54 dB
      Case             Margin     Needs  Clearance    Needs  Over                       Result
      standard       33.83 dB  30.00 dB    9.499 m  9.484 m  teak plantation at 3000 m  passes
      subrefraction  33.83 dB  20.00 dB    7.063 m  5.973 m  trees at 3500 m            passes
      heavy rain     15.95 dB  10.00 dB    9.499 m  5.691 m  teak plantation at 3000 m  passes

    """)
}

test "a tree at a tower is cut for the lowest of the pairs that tie" with scenarios {
  expect_answer(samples.link_json(), survey_keeping(["0,232,47.5,silk-cotton tree,"]), 1, """
    CUTTING PLAN: 1 cut, 2.5 m in all.
      silk-cotton tree at 0 m: from 47.5 m to 45 m

    Moniya 45 m, Ijaye 21 m
      Limiting obstacle: granite outcrop at 8500 m, with 2.334 m to spare (standard)
      Free-space loss: 131.54 dB
      Case             Margin     Needs  Clearance    Needs  Over                       Result
      standard       33.08 dB  30.00 dB   12.289 m  9.955 m  granite outcrop at 8500 m  passes
      subrefraction  33.08 dB  20.00 dB    9.371 m  5.973 m  granite outcrop at 8500 m  passes
      heavy rain     15.20 dB  10.00 dB   12.289 m  5.973 m  granite outcrop at 8500 m  passes

    """)
}

test "a tree with room is cut for signal, and not for the highest pair" with scenarios {
  case = """
    \{"name": "standard", "k_factor": 1.333, "zone_fraction": 0.3,
     "air_db_per_km": 0.01, "min_margin_db": 25}
    """
  (equipment, _) = samples.link_json().replace("0.05", "0.3").cut_text(`"cases"`)
  link = "{equipment}\"cases\": [{case}]}"
  expect_answer(link, survey_with(["3000,236,22.5,teak plantation"]), 1, """
    CUTTING PLAN: 1 cut, 1 m in all.
      teak plantation at 3000 m: from 22.5 m to 21.5 m

    Moniya 30 m, Ijaye 42 m
      Limiting obstacle: teak plantation at 3000 m, with 1.314 m to spare (standard)
      Free-space loss: 131.54 dB
      Case        Margin     Needs  Clearance    Needs  Over                       Result
      standard  25.10 dB  25.00 dB    4.160 m  2.846 m  teak plantation at 3000 m  passes

    """)
}

test "a felled row becomes ground, with no warning to keep it bare" with scenarios {
  survey = survey_with(["3000,263.4,16,"])
  expect_report(samples.link_json(), survey, 1, """
    Moniya to Ijaye: 12000 m at 7.5 GHz
    Survey: 25 points, largest gap 500 m, limit 500 m

    NOT APPROVED: no pair of free mounts passes every case. The highest fails like this:

    Moniya 45 m, Ijaye 42 m
      Limiting obstacle: trees at 3000 m, with 15.974 m too little room (standard)
      Free-space loss: 131.54 dB
      Case            Margin     Needs  Clearance    Needs  Over             Result
      standard       blocked  30.00 dB   -6.490 m  9.484 m  trees at 3000 m  obstructed, weak signal
      subrefraction  blocked  20.00 dB   -9.138 m  5.691 m  trees at 3000 m  obstructed, weak signal
      heavy rain     blocked  10.00 dB   -6.490 m  5.691 m  trees at 3000 m  obstructed, weak signal

    """)
  expect_answer(samples.link_json(), survey, 1, """
    CUTTING PLAN: 1 cut, 16 m in all.
      trees at 3000 m: from 16 m to 0 m

    Moniya 45 m, Ijaye 42 m
      Limiting obstacle: ground at 3000 m, with 0.026 m to spare (standard)
      Free-space loss: 131.54 dB
      Case             Margin     Needs  Clearance    Needs  Over              Result
      standard       33.08 dB  30.00 dB    9.510 m  9.484 m  ground at 3000 m  passes
      subrefraction  33.08 dB  20.00 dB    6.862 m  5.691 m  ground at 3000 m  passes
      heavy rain     15.20 dB  10.00 dB    9.510 m  5.691 m  ground at 3000 m  passes

    """)
}

test "a church and a hill are listed when cutting isn't enough" with scenarios {
  survey = survey_keeping(["3000,236,22,teak plantation,", "7500,224,24,church,24", "8500,241,4,,"])
  expect_answer(low_link([15, 21]), survey, 1, """
    CUTTING ISN'T ENOUGH: with every allowed cut, the highest pair still fails.
      church at 7500 m: 8.591 m too little room (standard)
      ground at 8500 m: 2.041 m too little room (standard)

    Moniya 30 m, Ijaye 21 m
      Limiting obstacle: church at 7500 m, with 8.591 m too little room (standard)
      Free-space loss: 131.54 dB
      Case             Margin     Needs  Clearance     Needs  Over              Result
      standard       27.62 dB  30.00 dB    2.012 m  10.603 m  church at 7500 m  obstructed, weak signal
      subrefraction   blocked  20.00 dB   -1.298 m   6.362 m  church at 7500 m  obstructed
      heavy rain      9.74 dB  10.00 dB    2.012 m   6.362 m  church at 7500 m  obstructed, weak signal

    """)
}

test "no row is listed when no cut could make up for a weak signal" with scenarios {
  link = samples.link_json().replace(`"min_margin_db": 10`, `"min_margin_db": 20`)
  survey = samples.survey_csv()
  expect_report(link, survey, 1, """
    Moniya to Ijaye: 12000 m at 7.5 GHz
    Survey: 25 points, largest gap 500 m, limit 500 m

    NOT APPROVED: no pair of free mounts passes every case. The highest fails like this:

    Moniya 45 m, Ijaye 42 m
      Limiting obstacle: teak plantation at 3000 m, with 11.426 m to spare (standard)
      Free-space loss: 131.54 dB
      Case             Margin     Needs  Clearance    Needs  Over                       Result
      standard       33.08 dB  30.00 dB   20.910 m  9.484 m  teak plantation at 3000 m  passes
      subrefraction  33.08 dB  20.00 dB   18.262 m  5.691 m  teak plantation at 3000 m  passes
      heavy rain     15.20 dB  20.00 dB   20.910 m  5.691 m  teak plantation at 3000 m  weak signal

    """)
  expect_answer(link, survey, 1, """
    CUTTING ISN'T ENOUGH: with every allowed cut, the highest pair still fails.

    Moniya 45 m, Ijaye 42 m
      Limiting obstacle: granite outcrop at 8500 m, with 17.209 m to spare (standard)
      Free-space loss: 131.54 dB
      Case             Margin     Needs  Clearance    Needs  Over                       Result
      standard       33.08 dB  30.00 dB   27.164 m  9.955 m  granite outcrop at 8500 m  passes
      subrefraction  33.08 dB  20.00 dB   24.246 m  5.973 m  granite outcrop at 8500 m  passes
      heavy rain     15.20 dB  20.00 dB   27.164 m  5.973 m  granite outcrop at 8500 m  weak signal

    """)
}
