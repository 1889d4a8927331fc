// What tree_growth_m does to the report.
import server/scenarios { run_command }
import ../main { expect_report, refused, with_files }
import ../samples { growing }
import ./inputs { survey_with }

test "growth takes away the lowest pairs" with scenarios {
  expect_report(growing(samples.link_json(), "2.5"), samples.survey_csv(), 0, """
    Moniya to Ijaye: 12000 m at 7.5 GHz
    Survey: 25 points, largest gap 500 m, limit 500 m
    Tree growth: 2.5 m allowed for

    APPROVED: 2 choices of lowest heights.

    Moniya 36 m, Ijaye 42 m
      Limiting obstacle: teak plantation at 3000 m, with 2.176 m to spare (standard)
      Free-space loss: 131.54 dB
      Case             Margin     Needs  Clearance    Needs  Over                       Result
      standard       33.53 dB  30.00 dB   11.660 m  9.484 m  teak plantation at 3000 m  passes
      subrefraction  33.53 dB  20.00 dB    9.012 m  5.691 m  teak plantation at 3000 m  passes
      heavy rain     15.65 dB  10.00 dB   11.660 m  5.691 m  teak plantation at 3000 m  passes

    Moniya 45 m, Ijaye 27 m
      Limiting obstacle: iroko tree at 9500 m, with 4.414 m to spare (standard)
      Free-space loss: 131.54 dB
      Case             Margin     Needs  Clearance    Needs  Over                  Result
      standard       33.08 dB  30.00 dB   13.309 m  8.895 m  iroko tree at 9500 m  passes
      subrefraction  33.08 dB  20.00 dB   10.980 m  5.337 m  iroko tree at 9500 m  passes
      heavy rain     15.20 dB  10.00 dB   13.309 m  5.337 m  iroko tree at 9500 m  passes

    """)
}

test "growth may use up all the room to spare, and leaves bare rock alone" with scenarios {
  expect_report(growing(samples.link_json(), "0.176"), samples.survey_csv(), 0, """
    Moniya to Ijaye: 12000 m at 7.5 GHz
    Survey: 25 points, largest gap 500 m, limit 500 m
    Tree growth: 0.176 m allowed for

    APPROVED: 3 choices of lowest heights.

    Moniya 30 m, Ijaye 42 m
      Limiting obstacle: teak plantation at 3000 m, with 0.000 m to spare (standard)
      Free-space loss: 131.54 dB
      Case             Margin     Needs  Clearance    Needs  Over                       Result
      standard       33.83 dB  30.00 dB    9.484 m  9.484 m  teak plantation at 3000 m  passes
      subrefraction  33.83 dB  20.00 dB    6.836 m  5.691 m  teak plantation at 3000 m  passes
      heavy rain     15.95 dB  10.00 dB    9.484 m  5.691 m  teak plantation at 3000 m  passes

    Moniya 36 m, Ijaye 27 m
      Limiting obstacle: teak plantation at 3000 m, with 0.750 m to spare (standard)
      Free-space loss: 131.54 dB
      Case             Margin     Needs  Clearance    Needs  Over                       Result
      standard       33.53 dB  30.00 dB   10.234 m  9.484 m  teak plantation at 3000 m  passes
      subrefraction  33.53 dB  20.00 dB    7.586 m  5.691 m  teak plantation at 3000 m  passes
      heavy rain     15.65 dB  10.00 dB   10.234 m  5.691 m  teak plantation at 3000 m  passes

    Moniya 45 m, Ijaye 21 m
      Limiting obstacle: iroko tree at 9500 m, with 1.988 m to spare (standard)
      Free-space loss: 131.54 dB
      Case             Margin     Needs  Clearance    Needs  Over                       Result
      standard       33.08 dB  30.00 dB   10.883 m  8.895 m  iroko tree at 9500 m       passes
      subrefraction  33.08 dB  20.00 dB    9.371 m  5.973 m  granite outcrop at 8500 m  passes
      heavy rain     15.20 dB  10.00 dB   10.883 m  5.337 m  iroko tree at 9500 m       passes

    """)
}

test "growth can leave no pair that passes" with scenarios {
  expect_report(growing(samples.link_json(), "12"), samples.survey_csv(), 1, """
    Moniya to Ijaye: 12000 m at 7.5 GHz
    Survey: 25 points, largest gap 500 m, limit 500 m
    Tree growth: 12 m allowed for

    NOT APPROVED: no pair of free mounts passes every case. The highest fails like this:

    Moniya 45 m, Ijaye 42 m
      Limiting obstacle: teak plantation at 3000 m, with 0.574 m too little room (standard)
      Free-space loss: 131.54 dB
      Case             Margin     Needs  Clearance    Needs  Over                       Result
      standard       33.08 dB  30.00 dB    8.910 m  9.484 m  teak plantation at 3000 m  obstructed
      subrefraction  33.08 dB  20.00 dB    6.262 m  5.691 m  teak plantation at 3000 m  passes
      heavy rain     15.20 dB  10.00 dB    8.910 m  5.691 m  teak plantation at 3000 m  passes

    """)
}

test "a tree in a tower's own row grows above a dish" with scenarios {
  expect_report(growing(samples.link_json(), "2.001"), survey_with(["12000,225,25,"]), 0, """
    Moniya to Ijaye: 12000 m at 7.5 GHz
    Survey: 25 points, largest gap 500 m, limit 500 m
    Tree growth: 2.001 m allowed for

    APPROVED: 1 choice of lowest heights.

    Moniya 36 m, Ijaye 33 m
      Limiting obstacle: teak plantation at 3000 m, with 0.425 m to spare (standard)
      Free-space loss: 131.54 dB
      Case             Margin     Needs  Clearance    Needs  Over                       Result
      standard       33.53 dB  30.00 dB    9.909 m  9.484 m  teak plantation at 3000 m  passes
      subrefraction  33.53 dB  20.00 dB    7.261 m  5.691 m  teak plantation at 3000 m  passes
      heavy rain     15.65 dB  10.00 dB    9.909 m  5.691 m  teak plantation at 3000 m  passes

    """)
}

test "a report of large gaps gives the growth too" with scenarios {
  expect_report(
    growing(samples.link_json(), "3"),
    samples.survey_csv().replace("2000,224,12,\n", ""),
    1,
    """
      Moniya to Ijaye: 12000 m at 7.5 GHz
      Survey: 24 points, largest gap 1000 m, limit 500 m
      Tree growth: 3 m allowed for

      NOT APPROVED: the survey has 1 large gap to fill in.
        1500 m to 2500 m (1000 m)

      """,
  )
}

test "a growth of 0 changes nothing" with scenarios {
  expect_report(growing(samples.link_json(), "0"), samples.survey_csv(), 0, samples.report_text())
}

test "a growth that's out of range is bad input" with scenarios {
  with_files(growing(samples.link_json(), each("-1", "100.001")), samples.survey_csv(), () => {
    expect run_command("link.json survey.csv")
      == refused(`link.json: "tree_growth_m": must be 0 to 100`)
  })
}
