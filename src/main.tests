// These tests run the real main on a simulated machine.
import server/scenarios { CommandResult, run_command }
import ./samples

fn with_files(link: Str, scene: fn()) {
  scenarios.run(main, autostart: false, files: [("link.json", link)], scene)
}

fn refused(message: Str) -> CommandResult {
  CommandResult { exit_code: 2, stderr: "dish-heights: {message}\n" }
}

test "the example is read" with scenarios {
  with_files(samples.link_json(), () => {
    expect run_command("link.json") == CommandResult { stdout: "Moniya to Ijaye: 12000 m\n" }
  })
}

test "a file that's missing or wrong is named" with scenarios {
  with_files("\{}", () => {
    expect run_command("lost.json") == refused("lost.json: no such file or folder")
    expect run_command("link.json") == refused(`link.json: "length_m": is needed`)
  })
}
