// Which of a survey's columns are read, ignored or refused.
part of surveys

pub data Row {
  distance_m: DistanceFigure,
  ground_m: GroundFigure,
  trees_m: TreesFigure,
  keep_m: TreesFigure?,
  name: Text = "",
}

pub type DistanceFigure = Figure where it.is_within(0, 1_000_000), "must be 0.0 to 1000000.0"
pub type GroundFigure = Figure where it.is_within(-500, 9000), "must be -500.0 to 9000.0"
pub type TreesFigure = Figure where it.is_within(0, 1000), "must be 0.0 to 1000.0"

Row is csv.Csv

fn Row.read(reader: csv.Reader) -> Row {
  options = csv.RecordOptions { allow_missing: ["keep_m", "name"], trim_cells: true }
  reader.decode<Row>(options) catch e {
    if reader.get(e.column) is some(cell) and cell.is_blank() {
      fail csv.RecordError { ..e, message: "is empty, but must be a number" }
    }

    fail e
  }
}

// Such a heading would be ignored like any unknown one, and what must stay could then be cut.
fn is_nearly_keep(heading: Str) -> Bool {
  unicode.equals_no_case(unicode.trim(heading), "keep_m")
    and heading.trim_chars(ascii_set(" \t")) != "keep_m"
}

fn check_headings(source: Str, reads_keep: Bool) {
  var reader = csv.reader(source, ',')
  _ = next_row(edit reader)
  if reads_keep and reader.row.any(heading => is_nearly_keep(heading)) {
    fail Problem.nearly_keep(reader.line)
  }

  check_one_line(reader)
}
