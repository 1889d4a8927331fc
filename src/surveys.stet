// The survey: the ground and the trees along the path, from the foot of tower A to that of tower B.
import csv
import unicode
import ./figures { Figure, Lean }
import ./units { Distance, Elevation, Height, Metres, PathLength, metres_text }

// The distance is the nearest millimetre to the row's own, and the lean says which way that lies.
pub data Point {
  distance: Distance,
  lean: Lean = 0,
  ground: Elevation,
  trees: Height,
  keep: Height = 0,  // The trees may not be cut below this.
  name: Text,
}

// The point stands somewhere between these two, which are at most a millimetre apart.
pub fn Point.least_distance(self) -> Metres { @distance + Metres.units(min(@lean, 0)) }
pub fn Point.greatest_distance(self) -> Metres { @distance + Metres.units(max(@lean, 0)) }

pub fn Point.is_on_path(self, length: PathLength) -> Bool {
  0 <= @least_distance() and @greatest_distance() <= length
}

pub type Survey {
  pub readonly length: PathLength,
  pub readonly points: List<Point>,
  pub readonly rows: ProofOnly<List<Row>>,
}
  // A survey runs all the way from one tower to the other, in order.
  claim @points.size >= 2
  claim @points[0].distance == 0 and @points[@points.size - 1].distance == @length
  claim every i in 1..@points.size { @points[i - 1].distance < @points[i].distance }
  claim every point in @points { point.is_on_path(@length) }

  // Each point comes from its row, which is kept so that rounding.stet can compare the two.
  claim @rows.size == @points.size
  claim every i, point in @points { point == @rows[i].point(@length) }

pub type Problem =
  | out_of_order(line: Size)
  | past_tower_b(line: Size)
  | runaway_quote(line: Size)
  | nearly_keep(line: Size)
  | no_row_at_tower(distance: Distance)

pub fn Problem.message(self) -> Text {
  match self {
    :out_of_order(line) => "line {line}: distance_m must be greater than in the row before"
    :past_tower_b(line) => "line {line}: distance_m is greater than the link's length_m"
    :runaway_quote(line) => "line {line}: a quote runs on over what may be other rows"
      + " (spell out a ditto mark, or keep the cell on one line)"
    :nearly_keep(line) => "line {line}: a heading is nearly keep_m"
      + " (write it with no capitals, and no white space around it)"
    :no_row_at_tower(distance) => "needs a row at {metres_text(distance)}, where a tower stands"
  }
}

pub data Row {
  distance_m: DistanceFigure,
  ground_m: GroundFigure,
  trees_m: TreesFigure,
  keep_m: TreesFigure?,
  name: Text = "",
}

pub type DistanceFigure = Figure where it.is_within(0, 1_000_000), "must be 0.0 to 1000000.0"
pub type GroundFigure = Figure where it.is_within(-500, 9000), "must be -500.0 to 9000.0"
pub type TreesFigure = Figure where it.is_within(0, 1000), "must be 0.0 to 1000.0"

Row is csv.Csv

fn Row.read(reader: csv.Reader) -> Row {
  options = csv.RecordOptions { allow_missing: ["keep_m", "name"], trim_cells: true }
  reader.decode<Row>(options) catch e {
    if reader.get(e.column) is some(cell) and cell.is_blank() {
      fail csv.RecordError { ..e, message: "is empty, but must be a number" }
    }

    fail e
  }
}

// If the CSV is wrong on a later line than its row began, the first fault is the quote that ran on.
fn next_row(edit reader: csv.Reader) -> Bool {
  reader.next() catch e {
    if e.line > reader.line { fail Problem.runaway_quote(reader.line) }
    fail e
  }
}

// CSV takes two stray quotes, such as ditto marks, for the ends of one cell, which swallows the
// rows between them. The first cell with a line break always begins on its row's first line.
fn check_one_line(reader: csv.Reader) {
  if reader.row.any(cell => cell.has('\n') or cell.has('\r')) {
    fail Problem.runaway_quote(reader.line)
  }
}

// Such a heading would be ignored like any unknown one, and what must stay could then be cut.
fn is_nearly_keep(heading: Str) -> Bool {
  unicode.equals_no_case(unicode.trim(heading), "keep_m")
    and heading.trim_chars(ascii_set(" \t")) != "keep_m"
}

fn check_headings(source: Str, reads_keep: Bool) {
  var reader = csv.reader(source, ',')
  _ = next_row(edit reader)
  if reads_keep and reader.row.any(heading => is_nearly_keep(heading)) {
    fail Problem.nearly_keep(reader.line)
  }

  check_one_line(reader)
}

// What may block the beam is rounded up. The ground at a tower lifts the beam, so it's rounded
// down. That hides no trees there, since they stand on the same ground as the dish.
fn Row.point(self, length: PathLength) -> Point {
  // Rounding never lowers what has to be kept.
  claim if @keep_m is some(keep) { result.keep == keep.up() } else { result.keep == 0 }

  distance = @distance_m.nearest
  is_at_tower = distance == 0 or distance == length
  Point {
    distance,
    lean: if is_at_tower { 0 } else { @distance_m.lean },
    ground: if is_at_tower { @ground_m.down() } else { @ground_m.up() },
    trees: @trees_m.up(),
    keep: @keep_m?.up() else 0,
    name: @name,
  }
}

spec fn is_one_line(cells: [List<u8>]) -> Bool {
  every cell in cells { not cell.has('\n') and not cell.has('\r') }
}

// The length comes from the link file, so that a survey that was cut short can't pass for the whole
// of a shorter path.
pub fn Survey.read(source: Str, length: PathLength, reads_keep: Bool = false) -> Survey {
  claim if succeeds { result.length == length }

  // No line is read as part of another row, and each row below the headings gives a point.
  spec records = csv.table_of(csv.without_bom(source, true), ',')
  claim if succeeds {
    records.size == 1 + result.points.size and every cells in records { is_one_line(cells) }
  }

  check_headings(source, reads_keep)
  var reader = csv.named_reader(source, ','), points = List<Point>()
  proof csv.table_splits_at_first_record(reader.names, csv.without_bom(source, true), ',')
  if not reads_keep {
    // A column with no name is ignored, whatever it holds.
    reader.rename_columns(name => if name.trim() == "keep_m" { "" } else { name })
  }

  spec var rows = List<Row>()
  while next_row(edit reader) {
    invariant reader.separator_byte() == ',' and not reader.is_exact()
    invariant if records.is_empty() {
      points.is_empty() and reader.remaining() == ""
    } else {
      points.size < records.size
        and records[1 + points.size..] == csv.table_of(reader.remaining(), ',')
        and every i in 0..=points.size { is_one_line(records[i]) }
    }

    check_one_line(reader)
    row = Row.read(reader)
    spec rows += [row]
    point = row.point(length)
    if point.distance > length { fail Problem.past_tower_b(reader.line) }
    if points.last() is some(previous) and point.distance <= previous.distance {
      fail Problem.out_of_order(reader.line)
    }

    points.push(point)
  }

  if points.is_empty() or points[0].distance != 0 { fail Problem.no_row_at_tower(0) }
  if points[points.size - 1].distance != length { fail Problem.no_row_at_tower(length) }
  Survey { length, points, rows: proof_only(rows) }
}

// The survey that has these figures for its rows' trees.
pub fn Survey.with_trees(self, heights: [Height]) -> Survey {
  require heights.size == @points.size

  points = List.filled_by(heights.size, i => Point { ..@points[i], trees: heights[i] })
  spec rows = range_list(0, heights.size).map(i => @rows[i].with_trees(heights[i]))
  Survey { length: @length, points, rows: proof_only(rows) }
}

spec fn Row.with_trees(self, height: Height) -> Row {
  Row { ..self, trees_m: Figure { nearest: height, lean: 0 } }
}

pub fn Survey.ground_at_a(self) -> Elevation { @points[0].ground }
pub fn Survey.ground_at_b(self) -> Elevation { @points[@points.size - 1].ground }

// A stretch of the path with no row in it.
pub data Gap { from: Distance, to: Distance }

pub spec fn Survey.has_gap_over(self, limit: Distance) -> Bool {
  any i in 1..@points.size { @points[i].distance - @points[i - 1].distance > limit }
}

// Whether the gap runs from the row before row i to row i.
spec fn Survey.is_gap_before(self, i: Int, gap: Gap) -> Bool {
  1 <= i < @points.size and gap.from == @points[i - 1].distance and gap.to == @points[i].distance
}

// Whether these are the gaps over the limit: no others, none left out, and each once, in order.
pub spec fn Survey.are_gaps_over(self, limit: Distance, gaps: [Gap]) -> Bool {
  are_large = every gap in gaps {
    gap.to - gap.from > limit and any i in 1..@points.size { @is_gap_before(i, gap) }
  }

  are_all = every i in 1..@points.size {
    if @points[i].distance - @points[i - 1].distance > limit {
      any gap in gaps { @is_gap_before(i, gap) }
    }
  }

  are_large and are_all and every i in 1..gaps.size { gaps[i - 1].to <= gaps[i].from }
}

pub fn Survey.gaps_over(self, limit: Distance) -> List<Gap> {
  claim result.is_empty() == not @has_gap_over(limit)
  claim @are_gaps_over(limit, result)

  var gaps = List<Gap>()
  for i in 1..@points.size {
    gap = Gap { from: @points[i - 1].distance, to: @points[i].distance }
    if gap.to - gap.from > limit { gaps.push(gap) }
  }

  gaps
}

pub fn Survey.largest_gap(self) -> Distance {
  claim not @has_gap_over(result)
  claim any i in 1..@points.size { @points[i].distance - @points[i - 1].distance == result }

  var largest: Distance = @points[1].distance - @points[0].distance
  for i in 2..@points.size {
    largest = max(largest, @points[i].distance - @points[i - 1].distance)
  }

  largest
}
