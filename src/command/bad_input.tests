// Which files are refused, with what message, and which odd ones are read.
import server/scenarios { CommandResult, run_command }
import ../main { refused, with_files }
import ../samples
import ./inputs { survey_keeping }

test "a file that's missing or wrong is named" with scenarios {
  with_files("\{}", samples.survey_csv(), () => {
    expect run_command("lost.json survey.csv") == refused("lost.json: no such file or folder")
    expect run_command("link.json survey.csv") == refused(`link.json: "length_m": is needed`)
  })
}

test "a survey that was cut short is refused" with scenarios {
  with_files(samples.link_json(), samples.survey_csv().replace("12000,225,0,\n", ""), () => {
    expect run_command("link.json survey.csv")
      == refused("survey.csv: needs a row at 12000 m, where a tower stands")
  })
}

test "a bad row is refused with its line" with scenarios {
  (row, message) = each(
    ("0,226,6,", "line 3: distance_m must be greater than in the row before"),
    ("0.0004,226,6,", "line 3: distance_m must be greater than in the row before"),
    ("12000.001,226,6,", "line 3: distance_m is greater than the link's length_m"),
    ("500,226,,", "trees_m: is empty, but must be a number, on line 3"),
    ("500,226,?,", "trees_m: must be a number, on line 3"),
    ("500,-999,6,", "ground_m: must be -500.0 to 9000.0, on line 3"),
    ("500,226", "a row has a different number of cells than the header, on line 3"),
  )
  with_files(samples.link_json(), samples.survey_csv().replace("500,226,6,", row), () => {
    expect run_command("link.json survey.csv") == refused("survey.csv: {message}")
  })
}

fn runaway_quote(line: Int) -> CommandResult {
  refused(
    "survey.csv: line {line}: a quote runs on over what may be other rows (spell out a ditto mark, or keep the cell on one line)"
  )
}

// Without the row at 3020 m, the survey still has no large gap.
test "ditto marks don't hide the row of a tall tree" with scenarios {
  survey = samples.survey_csv().replace("3500,", "3010,236,15,\"\n3020,236,45,\"\n3500,")
  with_files(samples.link_json(), survey, () => {
    expect run_command("link.json survey.csv") == runaway_quote(line: 9)
  })
}

test "ditto marks don't hide a hill whose row is short, or follows a lone CR" with scenarios {
  rows = each("3000,236,16,\"\n3100,280,\"", "3000,236,16,\"\r3100,280,0,\"")
  survey = samples.survey_csv().replace("3000,236,16,teak plantation", rows)
  with_files(samples.link_json(), survey, () => {
    expect run_command("link.json survey.csv") == runaway_quote(line: 8)
  })
}

test "a heading that holds a line break is refused, though its column isn't read" with scenarios {
  survey = survey_keeping([]).replace("keep_m", "\"field\nnote\"")
  with_files(samples.link_json(), survey, () => {
    expect run_command("link.json survey.csv") == runaway_quote(line: 1)
  })
}

test "a bad keep_m is refused with --cuts, and ignored without it" with scenarios {
  with_files(samples.link_json(), survey_keeping(["6000,207,18,school,yes"]), () => {
    expect run_command("link.json survey.csv --cuts")
      == refused("survey.csv: keep_m: must be a number, on line 14")
    expect run_command("link.json survey.csv") == CommandResult { stdout: samples.report_text() }
  })
}

test "a nearly right heading doesn't put a church in the plan" with scenarios {
  row = each("3000,236,30,church,30", "3000,236,16,chapel,16")  // The chapel isn't in the way.
  survey = survey_keeping([row]).replace("keep_m", each("Keep_m", "keep_m\u{a0}"))
  with_files(samples.link_json(), survey, () => {
    expect run_command("link.json survey.csv --cuts") == refused(
      "survey.csv: line 1: a heading is nearly keep_m (write it with no capitals, and no white space around it)"
    )
  })
}

test "without --cuts that heading is ignored, and a quoted name on one line is read"
    with scenarios {
  survey = survey_keeping([`3000,236,16,"teak, ""old"", tall, dense, wet",16`])
  with_files(samples.link_json(), survey.replace("keep_m", "Keep_m"), () => {
    ran = run_command("link.json survey.csv")
    expected = samples.report_text().replace("teak plantation", `teak, "old", tall, dense, wet`)
    expect ran.exit_code == 0 and ran.stdout.words().list() == expected.words().list()
  })
}
