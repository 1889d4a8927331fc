// Which pairs of mounts are listed.
import server/scenarios { run_command }
import ../main { with_files }
import ../samples

test "a hill that no pair clears isn't approved" with scenarios {
  with_files(samples.link_json(), samples.survey_csv().replace("8500,241", "8500,266"), () => {
    ran = run_command("link.json survey.csv")
    expect ran.exit_code == 1 and ran.stdout.contains("NOT APPROVED: no pair of free mounts passes")
  })
}

test "a dish isn't approved a fraction of a millimetre below the trees" with scenarios {
  survey = samples.survey_csv().replace("0,232,0,", "0,232,30.0004,")
  with_files(samples.link_json(), survey, () => {
    ran = run_command("link.json survey.csv")
    expect ran.stdout.contains("APPROVED: 2 choices") and not ran.stdout.contains("Moniya 30 m")
  })
}
