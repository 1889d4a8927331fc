// Reads these rows as the survey of a path that's 300 m long.
fn read_rows(rows: Str) -> Survey { Survey.read("distance_m,ground_m,trees_m\n{rows}", 300) }

test "a spreadsheet's export is read, to the millimetre" {
  survey = Survey.read(
    "\u{feff}name, trees_m,ground_m,distance_m,latitude\r\n"
      + "\"Ọ̀yọ́ road, east\", 12,231.45678,0,7.5\r\n,0,-2,299.9999,7.6\r\n",
    300,
  )
  expect survey.points == [
    Point { distance: 0, ground: 231.456, trees: 12, name: "Ọ̀yọ́ road, east" },
    Point { distance: 300, ground: -2, trees: 0, name: "" },
  ]
}

test "obstacles are rounded up, and the ground under a tower down" {
  rest = each("0001", "0009", "00000000000000000001")
  survey = read_rows("0,5.{rest},2.{rest}\n100,-5.{rest},2.{rest}\n200,5.{rest},0\n300,-5.{rest},0")
  expect survey.points.map(point => (point.ground, point.trees))
    == [(5, 2.001), (-5, 2.001), (5.001, 0), (-5.001, 0)]
}

test "a figure may be at the end of its range, but not beyond it" {
  expect read_rows("0,-500,0\n300,9000,1000") succeeds
  (column, row) = each(
    ("distance_m", "-0.0001,5,0"),
    ("ground_m", "0,-500.0001,0"),
    ("ground_m", "0,9000.0001,0"),
    ("trees_m", "0,5,-0.0001"),
    ("trees_m", "0,5,1000.0001"),
  )
  expect read_rows("{row}\n300,5,0") fails csv.RecordError { column: named, .. } and named == column
}

test "a survey has to reach both towers, and go no further" {
  expect read_rows("") fails Problem.no_row_at_tower(0)
  expect read_rows("1,5,0\n300,5,0") fails Problem.no_row_at_tower(0)
  expect read_rows("0,5,0") fails Problem.no_row_at_tower(300)
  expect read_rows("0,5,0\n299.999,5,0") fails Problem.no_row_at_tower(300)
  expect read_rows("0,5,0\n300,5,0\n301,5,0") fails Problem.past_tower_b(4)
}

test "a row that goes back or repeats a distance is refused" {
  distance = each(100, 200)
  expect read_rows("0,5,0\n200,5,0\n{distance},5,0\n300,5,0") fails Problem.out_of_order(4)
}

test "a height that's unknown or impossible isn't taken for zero" {
  cell = each("", "?", "NaN", "inf", "-32768", "1e300")
  expect read_rows("0,5,0\n300,5,{cell}") fails csv.RecordError { column: "trees_m", line: 3, .. }
  expect read_rows("0,{cell},0\n300,5,0") fails csv.RecordError { column: "ground_m", line: 2, .. }
}

test "a mapping tool's mark for no data isn't taken for a deep valley" {
  mark = each(-999, -9999)
  expect read_rows("0,5,0\n100,{mark},0\n300,5,0") fails csv.RecordError { column: "ground_m", .. }
}

test "a survey with no column for trees is refused" {
  expect Survey.read("distance_m,ground_m\n0,5\n300,5", 300) fails csv.RecordError { .. }
}

test "a mapping tool's noise doesn't make a gap large, but a millimetre does" {
  expect read_rows("0,5,0\n100.0004,5,0\n199.9996,5,0\n300.0004,5,0").gaps_over(100).is_empty()
  expect read_rows("0,5,0\n100.0006,5,0\n200,5,0\n300,5,0").gaps_over(100)
    == [Gap { from: 0, to: 100.001 }]
}

test "a gap is large only if it's over the limit" {
  survey = read_rows("0,5,0\n120,5,0\n180,5,0\n300,5,0")
  expect survey.gaps_over(120).is_empty()
  expect survey.gaps_over(119.999) == [Gap { from: 0, to: 120 }, Gap { from: 180, to: 300 }]
}

fn with_keep(cell: Str, heading: Str = "keep_m") -> Text {
  "distance_m,{heading},ground_m,trees_m\n0,{cell},5,20\n300,,5,20"
}

test "the height to keep is rounded up, and is 0 if it's blank" {
  (cell, keep): (Str, Height) = each(("", 0), ("  ", 0), (" 13.9101", 13.911), ("1e3", 1000))
  survey = Survey.read(with_keep(cell, each("keep_m", " keep_m\t")), 300, reads_keep: true)
  expect survey.points.map(point => point.keep) == [keep, 0]
}

test "a survey with no column for it keeps nothing" {
  expect Survey.read(with_keep("7", "note"), 300, reads_keep: true).points[0].keep == 0
}

test "a bad height to keep is refused" {
  cell = each("yes", "NaN", "-0.0001", "1000.0001")
  expect Survey.read(with_keep(cell), 300, reads_keep: true) fails csv.RecordError {
    column: "keep_m",
    line: 2,
    ..,
  }
}

test "the height to keep is ignored unless it's asked for" {
  source = with_keep(each("7", "yes", "-1"), each("keep_m", " keep_m\t"))
  expect Survey.read(source, 300).points == read_rows("0,5,20\n300,5,20").points
}

test "a second column can't hide the height to keep" {
  source = "distance_m,ground_m,trees_m,keep_m, keep_m\n0,5,20,,20\n300,5,20,20,"
  expect Survey.read(source, 300, reads_keep: true) fails csv.RecordError { column: " keep_m", .. }
}

// All that Unicode calls White_Space.
const white_space = " \t\n\u{b}\u{c}\r\u{85}\u{a0}\u{1680}\u{2000}\u{2001}\u{2002}\u{2003}\u{2004}"
  + "\u{2005}\u{2006}\u{2007}\u{2008}\u{2009}\u{200a}\u{2028}\u{2029}\u{202f}\u{205f}\u{3000}"

type Space = Int where 0 <= it < 25

fn spaces_text(spaces: [Space]) -> Text {
  spaces.map(space => "{white_space.char_list()[space]}").join("")
}

fn is_refused_for_keep(source: Str) -> Bool {
  _ = Survey.read(source, 300, reads_keep: true) catch Problem(problem) {
    return problem.message().contains("keep_m")
  }

  false
}

test "whatever its capitals and white space, keep_m is read or else refused" (
  capitals: [Bool; 6],
  before: List<Space>,
  after: List<Space>,
) {
  var word = ""
  for i, is_capital in capitals {
    word.add((if is_capital { "KEEP_M" } else { "keep_m" })[i..i + 1])
  }

  heading = spaces_text(before) + each(word, "keep_m") + spaces_text(after)
  source = with_keep("7", "\"{heading}\"")
  if heading.replace(" ", "").replace("\t", "") == "keep_m" {
    expect Survey.read(source, 300, reads_keep: true).points[0].keep == 7
  } else {
    expect is_refused_for_keep(source)
  }

  if not heading.has('\n') and not heading.has('\r') {
    expect Survey.read(source, 300).points[0].keep == 0
  }
}

test "each kind of white space beside keep_m is refused, but for a space or a tab" {
  space = spaces_text([each(0..25)])
  source = with_keep("7", each("\"{space}keep_m\"", "\"keep_m{space}\""))
  expect is_refused_for_keep(source) == (space != " " and space != "\t")
}

test "a nearly right heading is refused beside the right one, or beside its twin" {
  other = each("keep_m", "Keep_m")
  expect is_refused_for_keep(
    "\u{feff}Keep_m,distance_m,ground_m,trees_m,{other}\n9,0,5,9,\n,300,5,0,"
  )
}

test "a heading that differs from keep_m in any other way is another column's" {
  source = with_keep("7", each("keep", "keep m", "keep_mm", "upkeep_m"))
  expect Survey.read(source, 300, reads_keep: true).points[0].keep == 0
}

// What a person might write in a column of text, and whether it's a whole cell of CSV on one line.
table Remark | written: Str         | is_whole: Bool {
  blank      | ""                   | true
  commas     | `"a, b, c, d"`       | true
  doubled    | `"the ""old"" teak"` | true
  two_lines  | "\"teak,\r\nmango\"" | false
  line_feed  | "\"\n\""             | false
  lone_cr    | "\"teak\r\""         | false
  ditto      | `"`                  | false
  opened     | `"teak`              | false
  inches     | `pipe 12"`           | false
}

type Column = Int where 0 <= it <= 3

fn line_with(take cells: List<Text>, column: Column, cell: Str) -> Text {
  cells.insert(column, cell)
  cells.join(",")
}

test "whatever its remarks, a survey is read with every row or else refused" (
  remarks: [Remark; 4],
  column: Column,
) {
  var lines: List<Text> = [
    line_with(["distance_m", "ground_m", "trees_m"], column, each("name", "note")),
  ]
  for i, remark in remarks {
    lines.push(line_with(["{100 * i}", "5", "{i}"], column, remark.written))
  }

  survey = Survey.read(lines.join(each("\n", "\r\n")), 300) catch _ {
    expect remarks.any(remark => not remark.is_whole)
    return
  }

  expect survey.points.map(point => (point.distance, point.trees))
    == [(0, 0), (100, 1), (200, 2), (300, 3)]
}

// A line of a survey that has two columns of remarks. A short line lacks one of its other cells.
data Line { remarks: [Remark; 2], is_short: Bool, ending: Ending }

table Ending | written: Str {
  lf         | "\n"
  cr_lf      | "\r\n"
  lone_cr    | "\r"
  blank_line | "\n\n"
}

fn Line.is_sound(self) -> Bool {
  @remarks.all(remark => remark.is_whole) and not @is_short and @ending is not :lone_cr
}

fn Line.written(self, cells: [Text], column: Column) -> Text {
  kept = cells.first_items(if @is_short { 2 } else { 3 })
  start = line_with(copy kept, min(column, kept.size), @remarks[0].written)
  "{start},{@remarks[1].written}{@ending.written}"
}

// The line that's named, if the survey is refused for how it's split into rows and cells.
fn refused_line(source: Str) -> Int? {
  _ = Survey.read(source, 300, reads_keep: each(false, true)) catch e {
    return match e {
      Problem(:runaway_quote(line)) => line
      csv.ParseError(error) => error.line
      else => none
    }
  }

  none
}

test "a survey is refused at its first line that isn't one whole row" (
  lines: [Line; 4],
  column: Column,
) {
  sound_rows = each(0..4)
  plain = Line { remarks: [:blank, :blank], is_short: false, ending: :lf }
  var source = plain.written(["distance_m", "ground_m", "trees_m"], column), first_bad: Int? = none
  for i, drawn in lines {
    line = if i < sound_rows { Line { ..plain, ending: drawn.ending } } else { drawn }
    if first_bad is none and not line.is_sound() { first_bad = source.count("\n") + 1 }
    source.add(line.written(["{100 * i}", "5", "0"], column))
  }

  expect refused_line(source) == first_bad
}

test "a line break is refused in any cell or heading, at the line where that begins" {
  (row, column, blank_lines) = (each(0..3), each(0..6), each(0, 2))
  var cells = [
    "distance_m,ground_m,trees_m,name,keep_m,note", "0,5,9,teak,7,wet", "300,5,0,,,",
  ].map(line => line.split(',').map(cell => "{cell}"))
  cells[row][column] = "\"{cells[row][column]}{each("\n", "\r", "\r\n")}\""
  source =
    each("", "\u{feff}") + "\n".repeat(blank_lines) + cells.map(line => line.join(",")).join("\n")
  (reads_keep, line) = (each(false, true), blank_lines + row + 1)

  // A line break is also white space, so with --cuts the message about keep_m's heading names it.
  expected: Problem = if reads_keep and (row, column) == (0, 4) {
    :nearly_keep(line)
  } else {
    :runaway_quote(line)
  }

  expect Survey.read(source, 300, reads_keep) fails Problem(problem) and problem == expected
}

test "a ditto mark's own line is named, though its cell runs on to a later quoted one" {
  expect refused_line("distance_m,ground_m,trees_m,name\n0,5,0,\"\n100,5,0,\n300,5,0,\"oak\"") == 2
}
