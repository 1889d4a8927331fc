// Reads a survey from CSV, with one row to a line.
part of surveys

pub type Problem =
  | out_of_order(line: Size)
  | past_tower_b(line: Size)
  | runaway_quote(line: Size)
  | nearly_keep(line: Size)
  | no_row_at_tower(distance: Distance)

pub fn Problem.message(self) -> Text {
  match self {
    :out_of_order(line) => "line {line}: distance_m must be greater than in the row before"
    :past_tower_b(line) => "line {line}: distance_m is greater than the link's length_m"
    :runaway_quote(line) => "line {line}: a quote runs on over what may be other rows"
      + " (spell out a ditto mark, or keep the cell on one line)"
    :nearly_keep(line) => "line {line}: a heading is nearly keep_m"
      + " (write it with no capitals, and no white space around it)"
    :no_row_at_tower(distance) => "needs a row at {metres_text(distance)}, where a tower stands"
  }
}

// The length comes from the link file, so that a survey that was cut short can't pass for the whole
// of a shorter path.
pub fn Survey.read(source: Str, length: PathLength, reads_keep: Bool = false) -> Survey {
  claim if succeeds { result.length == length }

  // No line is read as part of another row, and each row below the headings gives a point.
  spec records = csv.table_of(csv.without_bom(source, true), ',')
  claim if succeeds {
    records.size == 1 + result.points.size and every cells in records { is_one_line(cells) }
  }

  var reader = read_headings(source, reads_keep), points = List<Point>()
  spec var rows = List<Row>()
  while next_row(edit reader) {
    invariant reader.separator_byte() == ',' and not reader.is_exact()
    invariant if records.is_empty() {
      points.is_empty() and reader.remaining() == ""
    } else {
      points.size < records.size
        and records[1 + points.size..] == csv.table_of(reader.remaining(), ',')
        and every i in 0..=points.size { is_one_line(records[i]) }
    }

    check_one_line(reader)
    row = Row.read(reader)
    spec rows += [row]
    point = row.point(length)
    if point.distance > length { fail Problem.past_tower_b(reader.line) }
    if points.last() is some(previous) and point.distance <= previous.distance {
      fail Problem.out_of_order(reader.line)
    }

    points.push(point)
  }

  if points.is_empty() or points[0].distance != 0 { fail Problem.no_row_at_tower(0) }
  if points[points.size - 1].distance != length { fail Problem.no_row_at_tower(length) }
  Survey { length, points, rows: proof_only(rows) }
}

// If the CSV is wrong on a later line than its row began, the first fault is the quote that ran on.
fn next_row(edit reader: csv.Reader) -> Bool {
  reader.next() catch e {
    if e.line > reader.line { fail Problem.runaway_quote(reader.line) }
    fail e
  }
}

// CSV takes two stray quotes, such as ditto marks, for the ends of one cell, which swallows the
// rows between them. The first cell with a line break always begins on its row's first line.
fn check_one_line(reader: csv.Reader) {
  if reader.row.any(cell => cell.has('\n') or cell.has('\r')) {
    fail Problem.runaway_quote(reader.line)
  }
}

spec fn is_one_line(cells: [List<u8>]) -> Bool {
  every cell in cells { not cell.has('\n') and not cell.has('\r') }
}

// What may block the beam is rounded up. The ground at a tower lifts the beam, so it's rounded
// down. That hides no trees there, since they stand on the same ground as the dish.
fn Row.point(self, length: PathLength) -> Point {
  // Rounding never lowers what has to be kept.
  claim if @keep_m is some(keep) { result.keep == keep.up() } else { result.keep == 0 }

  distance = @distance_m.nearest
  is_at_tower = distance == 0 or distance == length
  Point {
    distance,
    lean: if is_at_tower { 0 } else { @distance_m.lean },
    ground: if is_at_tower { @ground_m.down() } else { @ground_m.up() },
    trees: @trees_m.up(),
    keep: @keep_m?.up() else 0,
    name: @name,
  }
}
