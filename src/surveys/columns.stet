// Which of a survey's columns are read, ignored or refused:
// - A heading that names a field of Row is read, whatever spaces and tabs are around it.
// - But keep_m is ignored unless `reads_keep` is set, as it is for --cuts.
// - If it is set, a heading that's nearly keep_m is refused.
// - Any other heading is ignored.
part of surveys

pub data Row {
  distance_m: DistanceFigure,
  ground_m: GroundFigure,
  trees_m: TreesFigure,
  keep_m: TreesFigure?,
  name: Text = "",
}

pub type DistanceFigure = Figure where it.is_within(0, 1_000_000), "must be 0.0 to 1000000.0"
pub type GroundFigure = Figure where it.is_within(-500, 9000), "must be -500.0 to 9000.0"
pub type TreesFigure = Figure where it.is_within(0, 1000), "must be 0.0 to 1000.0"

Row is csv.Csv

const row_options = csv.RecordOptions { allow_missing: ["keep_m", "name"], trim_cells: true }

// What's done with a heading before it's matched to Row's fields. A blank one matches none.
type Treatment = unchanged | blanked | refused

fn treatment_of(heading: Str, reads_keep: Bool) -> Treatment {
  if reads_keep {
    // If a nearly right heading were ignored, what must stay could be cut.
    would_match = heading.trim_chars(ascii_set(" \t")) == "keep_m"
    is_meant = unicode.equals_no_case(unicode.trim(heading), "keep_m")
    if is_meant and not would_match { :refused } else { :unchanged }
  } else {
    // This trims form feeds too. That only shows in the message for a missing column, which lists
    // the ignored headings.
    if heading.trim() == "keep_m" { :blanked } else { :unchanged }
  }
}

// Returns a reader for the rows below the headings.
fn read_headings(source: Str, reads_keep: Bool) -> csv.Reader {
  // The headings are first read as a plain row. If named_reader met a repeated name or a stray
  // quote, it would fail without giving them or their line, and so hide the faults that come first.
  var headings = csv.reader(source, ',')
  _ = next_row(edit headings)
  if headings.row.any(heading => treatment_of(heading, reads_keep) is :refused) {
    fail Problem.nearly_keep(headings.line)
  }

  check_one_line(headings)

  var reader = csv.named_reader(source, ',')
  proof csv.table_splits_at_first_record(reader.names, csv.without_bom(source, true), ',')
  reader.rename_columns(name => if treatment_of(name, reads_keep) is :blanked { "" } else { name })
  reader
}

fn Row.read(reader: csv.Reader) -> Row {
  reader.decode<Row>(row_options) catch e {
    if reader.get(e.column) is some(cell) and cell.is_blank() {
      fail csv.RecordError { ..e, message: "is empty, but must be a number" }
    }

    fail e
  }
}
