// Runs the real main on a simulated machine. The tests here are of the command as a whole. Those of
// each rule are in command/, with a file for each subject, and use the helpers below.
import server/scenarios { CommandResult, run_command, start_command }
import ./samples

pub fn with_files(link: Str, survey: Str, scene: fn()) {
  scenarios.run(main, autostart: false, files: [("link.json", link), ("survey.csv", survey)], scene)
}

pub fn refused(message: Str) -> CommandResult {
  CommandResult { exit_code: 2, stderr: "dish-heights: {message}\n" }
}

pub fn expect_report(link: Str, survey: Str, exit_code: u8, stdout: Str) {
  with_files(link, survey, () => {
    expect run_command("link.json survey.csv") == CommandResult { exit_code, stdout }
  })
}

// With --cuts, the output is the usual report, a blank line and the answer.
pub fn expect_answer(link: Str, survey: Str, exit_code: u8, answer: Str) {
  with_files(link, survey, () => {
    usual = run_command("link.json survey.csv")
    expect usual.exit_code == exit_code
    expect run_command("link.json survey.csv --cuts")
      == CommandResult { exit_code, stdout: "{usual.stdout}\n{answer}" }
  })
}

test "the example is approved" with scenarios {
  with_files(samples.link_json(), samples.survey_csv(), () => {
    expect run_command("link.json survey.csv") == CommandResult { stdout: samples.report_text() }
  })
}

test "a report that nobody got doesn't count as approval" with scenarios {
  with_files(samples.link_json(), samples.survey_csv(), () => {
    process = start_command("link.json survey.csv")
    process.close_output()
    expect process.wait_for_exit(1m) == 3
  })
}

test "a wrong command line isn't taken for a verdict" with scenarios {
  with_files(samples.link_json(), samples.survey_csv(), () => {
    ran = run_command("link.json")
    expect ran.exit_code == 2 and ran.stdout == ""
  })
}
