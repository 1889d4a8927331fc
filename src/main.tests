// These tests run the real main on a simulated machine.
import server/scenarios { CommandResult, run_command }
import ./samples

fn with_files(link: Str, survey: Str, scene: fn()) {
  scenarios.run(main, autostart: false, files: [("link.json", link), ("survey.csv", survey)], scene)
}

fn refused(message: Str) -> CommandResult {
  CommandResult { exit_code: 2, stderr: "dish-heights: {message}\n" }
}

test "the example is read" with scenarios {
  with_files(samples.link_json(), samples.survey_csv(), () => {
    expect run_command("link.json survey.csv")
      == CommandResult { stdout: "Moniya to Ijaye: 12000 m, 0 gaps\n" }
  })
}

test "a file that's missing or wrong is named" with scenarios {
  with_files("\{}", samples.survey_csv(), () => {
    expect run_command("lost.json survey.csv") == refused("lost.json: no such file or folder")
    expect run_command("link.json survey.csv") == refused(`link.json: "length_m": is needed`)
  })
}

test "a survey that was cut short is refused" with scenarios {
  with_files(samples.link_json(), samples.survey_csv().replace("12000,225,0,\n", ""), () => {
    expect run_command("link.json survey.csv")
      == refused("survey.csv: needs a row at 12000 m, where a tower stands")
  })
}
