// A survey with a large gap isn't approved.
import server/scenarios { CommandResult, run_command }
import ../main { expect_report, with_files }
import ../samples
import ./inputs { case_json, level_survey, west_to_east }

test "a survey with a row left out gets no pairs" with scenarios {
  with_files(samples.link_json(), samples.survey_csv().replace("9000,228,5,\n", ""), () => {
    stdout = """
      Moniya to Ijaye: 12000 m at 7.5 GHz
      Survey: 24 points, largest gap 1000 m, limit 500 m

      NOT APPROVED: the survey has 1 large gap to fill in.
        8500 m to 9500 m (1000 m)

      """
    expect run_command("link.json survey.csv") == CommandResult { exit_code: 1, stdout }
  })
}

test "gaps at both towers and between them are all listed" with scenarios {
  left_out = ["500,", "6000,", "6500,", "11500,"]
  rows = samples.survey_csv().lines()
  survey = rows.filter(row => not left_out.any(start => row.starts_with(start))).join("\n")
  expect_report(samples.link_json(), survey, 1, """
    Moniya to Ijaye: 12000 m at 7.5 GHz
    Survey: 21 points, largest gap 1500 m, limit 500 m

    NOT APPROVED: the survey has 3 large gaps to fill in.
      0 m to 1000 m (1000 m)
      5500 m to 7000 m (1500 m)
      11000 m to 12000 m (1000 m)

    """)
}

test "50 km of sea isn't approved on the rows at its towers alone" with scenarios {
  link = west_to_east(`"length_m": 50000, "max_gap_m": 50000`, [10], [10], [case_json("standard")])
  expect_report(link, level_survey(50_000, step: 50_000, ground: 0, rows: []), 1, """
    West to East: 50000 m at 7.5 GHz
    Survey: 2 points, largest gap 50000 m, limit 500 m (the most allowed on this path)

    NOT APPROVED: the survey has 1 large gap to fill in.
      0 m to 50000 m (50000 m)

    """)
}

test "a gap that's a millimetre over a twentieth of the path is refused" with scenarios {
  link = west_to_east(`"length_m": 2000.019, "max_gap_m": 300`, [30], [30], [case_json("standard")])
  survey = level_survey(2000, step: 100, ground: 50, rows: ["2000.019,50,0,"])
  expect_report(link, survey.replace("1000,", "1000.001,"), 1, """
    West to East: 2000.019 m at 7.5 GHz
    Survey: 22 points, largest gap 100.001 m, limit 100 m (the most allowed on this path)

    NOT APPROVED: the survey has 1 large gap to fill in.
      900 m to 1000.001 m (100.001 m)

    """)
}
