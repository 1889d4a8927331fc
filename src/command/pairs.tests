// Which pairs of mounts are listed.
import server/scenarios { run_command }
import ../main { expect_report, with_files }
import ../samples

test "a hill that no pair clears isn't approved" with scenarios {
  with_files(samples.link_json(), samples.survey_csv().replace("8500,241", "8500,266"), () => {
    ran = run_command("link.json survey.csv")
    expect ran.exit_code == 1 and ran.stdout.contains("NOT APPROVED: no pair of free mounts passes")
  })
}

test "a dish isn't approved a fraction of a millimetre below the trees" with scenarios {
  survey = samples.survey_csv().replace("0,232,0,", "0,232,30.0004,")
  expect_report(samples.link_json(), survey, 0, """
    Moniya to Ijaye: 12000 m at 7.5 GHz
    Survey: 25 points, largest gap 500 m, limit 500 m

    APPROVED: 2 choices of lowest heights.

    Moniya 36 m, Ijaye 27 m
      Limiting obstacle: teak plantation at 3000 m, with 0.926 m to spare (standard)
      Free-space loss: 131.54 dB
      Case             Margin     Needs  Clearance    Needs  Over                       Result
      standard       33.53 dB  30.00 dB   10.410 m  9.484 m  teak plantation at 3000 m  passes
      subrefraction  33.53 dB  20.00 dB    7.762 m  5.691 m  teak plantation at 3000 m  passes
      heavy rain     15.65 dB  10.00 dB   10.410 m  5.691 m  teak plantation at 3000 m  passes

    Moniya 45 m, Ijaye 21 m
      Limiting obstacle: granite outcrop at 8500 m, with 2.334 m to spare (standard)
      Free-space loss: 131.54 dB
      Case             Margin     Needs  Clearance    Needs  Over                       Result
      standard       33.08 dB  30.00 dB   12.289 m  9.955 m  granite outcrop at 8500 m  passes
      subrefraction  33.08 dB  20.00 dB    9.371 m  5.973 m  granite outcrop at 8500 m  passes
      heavy rain     15.20 dB  10.00 dB   12.289 m  5.973 m  granite outcrop at 8500 m  passes

    """)
}

test "repeated mounts, and the order of mounts and columns, don't change the pairs" with scenarios {
  link = samples.link_json()
    .replace("[18, 24, 30, 36, 45]", "[45, 30, 18, 36, 30, 24]")
    .replace("[15, 21, 27, 33, 42]", "[42, 42, 33, 27, 21, 15]")
  var survey = "\u{feff}trees_m,soil,distance_m,ground_m"
  for row in samples.survey_csv().trim_prefix(samples.header).lines() {
    [distance, ground, trees, _] = row.split(',').list() else panic("a row has four cells")
    survey.add("\r\n{trees},laterite,{distance},{ground}")
  }

  expect_report(link, survey, 0, """
    Moniya to Ijaye: 12000 m at 7.5 GHz
    Survey: 25 points, largest gap 500 m, limit 500 m

    APPROVED: 3 choices of lowest heights.

    Moniya 30 m, Ijaye 42 m
      Limiting obstacle: trees at 3000 m, with 0.176 m to spare (standard)
      Free-space loss: 131.54 dB
      Case             Margin     Needs  Clearance    Needs  Over             Result
      standard       33.83 dB  30.00 dB    9.660 m  9.484 m  trees at 3000 m  passes
      subrefraction  33.83 dB  20.00 dB    7.012 m  5.691 m  trees at 3000 m  passes
      heavy rain     15.95 dB  10.00 dB    9.660 m  5.691 m  trees at 3000 m  passes

    Moniya 36 m, Ijaye 27 m
      Limiting obstacle: trees at 3000 m, with 0.926 m to spare (standard)
      Free-space loss: 131.54 dB
      Case             Margin     Needs  Clearance    Needs  Over             Result
      standard       33.53 dB  30.00 dB   10.410 m  9.484 m  trees at 3000 m  passes
      subrefraction  33.53 dB  20.00 dB    7.762 m  5.691 m  trees at 3000 m  passes
      heavy rain     15.65 dB  10.00 dB   10.410 m  5.691 m  trees at 3000 m  passes

    Moniya 45 m, Ijaye 21 m
      Limiting obstacle: ground at 8500 m, with 2.334 m to spare (standard)
      Free-space loss: 131.54 dB
      Case             Margin     Needs  Clearance    Needs  Over              Result
      standard       33.08 dB  30.00 dB   12.289 m  9.955 m  ground at 8500 m  passes
      subrefraction  33.08 dB  20.00 dB    9.371 m  5.973 m  ground at 8500 m  passes
      heavy rain     15.20 dB  10.00 dB   12.289 m  5.973 m  ground at 8500 m  passes

    """)
}
