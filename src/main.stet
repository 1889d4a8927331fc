// dish-heights LINK
import cli
import io
import system
import ./links { Link }
import ./units { metres_text }

// Finds the lowest workable dish heights for a radio link between two towers.
data Options {
  link: cli.File,  // the towers, radio and atmospheric cases, as JSON
}

Options is cli.Cli { link as "LINK" }

type Failure = bad_input(Text) | lost_output(Text)

fn read_text(file: cli.File) -> Text {
  io.read_text(file.path()) catch e { fail Failure.bad_input("{e.unquoted()}") }
}

fn run(options: Options) -> u8 {
  link_json = read_text(options.link)
  link = Link.read(link_json) catch e { fail Failure.bad_input("{options.link}: {e}") }
  text = "{link.tower_a.name} to {link.tower_b.name}: {metres_text(link.length_m)}\n"
  io.write_stdout(text) catch e { fail Failure.lost_output("the report is incomplete: {e}") }
  0
}

fn report_error(exit_code: u8, message: Str) -> u8 {
  io.report(exit_code, "dish-heights: {system.unquoted_line(message)}")
}

fn main() -> u8 {
  options = cli.read<Options>("dish-heights") catch e { return cli.report(e) }
  run(options) catch failure {
    match failure {
      :bad_input(message) => report_error(2, message)
      :lost_output(message) => report_error(3, message)
    }
  }
}
