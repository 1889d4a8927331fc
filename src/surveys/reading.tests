test "obstacles are rounded up, and the ground under a tower down" {
  rest = each("0001", "0009", "00000000000000000001")
  survey = read_rows("0,5.{rest},2.{rest}\n100,-5.{rest},2.{rest}\n200,5.{rest},0\n300,-5.{rest},0")
  expect survey.points.map(point => (point.ground, point.trees))
    == [(5, 2.001), (-5, 2.001), (5.001, 0), (-5.001, 0)]
}

test "a figure may be at the end of its range, but not beyond it" {
  expect read_rows("0,-500,0\n300,9000,1000") succeeds
  (column, row) = each(
    ("distance_m", "-0.0001,5,0"),
    ("ground_m", "0,-500.0001,0"),
    ("ground_m", "0,9000.0001,0"),
    ("trees_m", "0,5,-0.0001"),
    ("trees_m", "0,5,1000.0001"),
  )
  expect read_rows("{row}\n300,5,0") fails csv.RecordError { column: named, .. } and named == column
}

test "a survey has to reach both towers, and go no further" {
  expect read_rows("") fails Problem.no_row_at_tower(0)
  expect read_rows("1,5,0\n300,5,0") fails Problem.no_row_at_tower(0)
  expect read_rows("0,5,0") fails Problem.no_row_at_tower(300)
  expect read_rows("0,5,0\n299.999,5,0") fails Problem.no_row_at_tower(300)
  expect read_rows("0,5,0\n300,5,0\n301,5,0") fails Problem.past_tower_b(4)
}

test "a row that goes back or repeats a distance is refused" {
  distance = each(100, 200)
  expect read_rows("0,5,0\n200,5,0\n{distance},5,0\n300,5,0") fails Problem.out_of_order(4)
}

test "a height that's unknown or impossible isn't taken for zero" {
  cell = each("", "?", "NaN", "inf", "-32768", "1e300")
  expect read_rows("0,5,0\n300,5,{cell}") fails csv.RecordError { column: "trees_m", line: 3, .. }
  expect read_rows("0,{cell},0\n300,5,0") fails csv.RecordError { column: "ground_m", line: 2, .. }
}

test "a mapping tool's mark for no data isn't taken for a deep valley" {
  mark = each(-999, -9999)
  expect read_rows("0,5,0\n100,{mark},0\n300,5,0") fails csv.RecordError { column: "ground_m", .. }
}

// What a person might write in a column of text, and whether it's a whole cell of CSV on one line.
table Remark | written: Str         | is_whole: Bool {
  blank      | ""                   | true
  commas     | `"a, b, c, d"`       | true
  doubled    | `"the ""old"" teak"` | true
  two_lines  | "\"teak,\r\nmango\"" | false
  line_feed  | "\"\n\""             | false
  lone_cr    | "\"teak\r\""         | false
  ditto      | `"`                  | false
  opened     | `"teak`              | false
  inches     | `pipe 12"`           | false
}

type Column = Int where 0 <= it <= 3

fn line_with(take cells: List<Text>, column: Column, cell: Str) -> Text {
  cells.insert(column, cell)
  cells.join(",")
}

test "whatever its remarks, a survey is read with every row or else refused" (
  remarks: [Remark; 4],
  column: Column,
) {
  var lines: List<Text> = [
    line_with(["distance_m", "ground_m", "trees_m"], column, each("name", "note")),
  ]
  for i, remark in remarks {
    lines.push(line_with(["{100 * i}", "5", "{i}"], column, remark.written))
  }

  survey = Survey.read(lines.join(each("\n", "\r\n")), 300) catch _ {
    expect remarks.any(remark => not remark.is_whole)
    return
  }

  expect survey.points.map(point => (point.distance, point.trees))
    == [(0, 0), (100, 1), (200, 2), (300, 3)]
}

// A line of a survey that has two columns of remarks. A short line lacks one of its other cells.
data Line { remarks: [Remark; 2], is_short: Bool, ending: Ending }

table Ending | written: Str {
  lf         | "\n"
  cr_lf      | "\r\n"
  lone_cr    | "\r"
  blank_line | "\n\n"
}

fn Line.is_sound(self) -> Bool {
  @remarks.all(remark => remark.is_whole) and not @is_short and @ending is not :lone_cr
}

fn Line.written(self, cells: [Text], column: Column) -> Text {
  kept = cells.first_items(if @is_short { 2 } else { 3 })
  start = line_with(copy kept, min(column, kept.size), @remarks[0].written)
  "{start},{@remarks[1].written}{@ending.written}"
}

// The line that's named, if the survey is refused for how it's split into rows and cells.
fn refused_line(source: Str) -> Int? {
  _ = Survey.read(source, 300, reads_keep: each(false, true)) catch e {
    return match e {
      Problem(:runaway_quote(line)) => line
      csv.ParseError(error) => error.line
      else => none
    }
  }

  none
}

test "a survey is refused at its first line that isn't one whole row" (
  lines: [Line; 4],
  column: Column,
) {
  sound_rows = each(0..4)
  plain = Line { remarks: [:blank, :blank], is_short: false, ending: :lf }
  var source = plain.written(["distance_m", "ground_m", "trees_m"], column), first_bad: Int? = none
  for i, drawn in lines {
    line = if i < sound_rows { Line { ..plain, ending: drawn.ending } } else { drawn }
    if first_bad is none and not line.is_sound() { first_bad = source.count("\n") + 1 }
    source.add(line.written(["{100 * i}", "5", "0"], column))
  }

  expect refused_line(source) == first_bad
}

test "a line break is refused in any cell or heading, at the line where that begins" {
  (row, column, blank_lines) = (each(0..3), each(0..6), each(0, 2))
  var cells = [
    "distance_m,ground_m,trees_m,name,keep_m,note", "0,5,9,teak,7,wet", "300,5,0,,,",
  ].map(line => line.split(',').map(cell => "{cell}"))
  cells[row][column] = "\"{cells[row][column]}{each("\n", "\r", "\r\n")}\""
  source =
    each("", "\u{feff}") + "\n".repeat(blank_lines) + cells.map(line => line.join(",")).join("\n")
  (reads_keep, line) = (each(false, true), blank_lines + row + 1)

  // A line break is also white space, so with --cuts the message about keep_m's heading names it.
  expected: Problem = if reads_keep and (row, column) == (0, 4) {
    :nearly_keep(line)
  } else {
    :runaway_quote(line)
  }

  expect Survey.read(source, 300, reads_keep) fails Problem(problem) and problem == expected
}

test "a ditto mark's own line is named, though its cell runs on to a later quoted one" {
  expect refused_line("distance_m,ground_m,trees_m,name\n0,5,0,\"\n100,5,0,\n300,5,0,\"oak\"") == 2
}
