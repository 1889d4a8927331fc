// dish-heights LINK SURVEY [--cuts]
//
// Exits with 0 if the link is approved, 1 if it isn't, 2 for bad input and 3 if the report was
// lost.
import cli
import csv
import io
import system
import ./cuts
import ./hops { Hop }
import ./links { Link }
import ./report
import ./surveys { Survey }
import ./verdicts

// Finds the lowest workable dish heights for a radio link between two towers.
data Options {
  link: cli.File,    // the towers, radio and atmospheric cases, as JSON
  survey: cli.File,  // the ground and trees along the path, as CSV
  cuts: Bool,        // also work out which trees to cut if the link is refused
}

Options is cli.Cli { link as "LINK", survey as "SURVEY" }

type Failure = bad_input(Text) | lost_output(Text)

fn read_text(file: cli.File) -> Text {
  io.read_text(file.path()) catch e { fail Failure.bad_input("{e.unquoted()}") }
}

fn read_link(file: cli.File) -> Link {
  source = read_text(file)
  Link.read(source) catch e { fail Failure.bad_input("{file}: {e}") }
}

fn read_survey(file: cli.File, link: Link, reads_keep: Bool) -> Survey {
  source = read_text(file)
  Survey.read(source, link.length_m, reads_keep) catch e {
    message = match e {
      surveys.Problem(problem) => problem.message()
      csv.ParseError(error) => "{error}"
      csv.RecordError(error) => "{error}"
    }

    fail Failure.bad_input("{file}: {message}")
  }
}

fn run(options: Options) -> u8 {
  claim succeeds == (io.write_stdout returned _)
  claim if succeeds { (result == 0) == (verdicts.decide returned :approved(_)) }

  link = read_link(options.link)
  survey = read_survey(options.survey, link, reads_keep: options.cuts)
  hop = Hop.measure(link, survey)
  verdict = verdicts.decide(hop)
  var text = report.text(hop, verdict)
  if options.cuts { text += report.advice_text(cuts.advise(hop, verdict)) }

  io.write_stdout(text) catch e { fail Failure.lost_output("the report is incomplete: {e}") }

  if verdict is :approved(_) { 0 } else { 1 }
}

fn report_error(exit_code: u8, message: Str) -> u8 {
  io.report(exit_code, "dish-heights: {system.unquoted_line(message)}")
}

fn main() -> u8 {
  // A script that reads only the exit code never takes a refusal or a lost report for approval.
  claim if verdicts.decide called {
    (result == 0) == (verdicts.decide returned :approved(_) and io.write_stdout returned _)
  }

  options = cli.read<Options>("dish-heights") catch e { return cli.report(e) }
  run(options) catch failure {
    match failure {
      :bad_input(message) => report_error(2, message)
      :lost_output(message) => report_error(3, message)
    }
  }
}
