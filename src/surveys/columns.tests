test "a spreadsheet's export is read, to the millimetre" {
  survey = Survey.read(
    "\u{feff}name, trees_m,ground_m,distance_m,latitude\r\n"
      + "\"Ọ̀yọ́ road, east\", 12,231.45678,0,7.5\r\n,0,-2,299.9999,7.6\r\n",
    300,
  )
  expect survey.points == [
    Point { distance: 0, ground: 231.456, trees: 12, name: "Ọ̀yọ́ road, east" },
    Point { distance: 300, ground: -2, trees: 0, name: "" },
  ]
}

test "a survey with no column for trees is refused" {
  expect Survey.read("distance_m,ground_m\n0,5\n300,5", 300) fails csv.RecordError { .. }
}

test "a missing column's message lists the ignored headings, with keep_m left blank" {
  (heading, listed) = each(("Keep_m", "Keep_m"), (" keep_m\t", ""), ("\u{c}keep_m", ""))
  expect Survey.read("distance_m,ground_m,tres_m,{heading}\n0,5,0,", 300) fails csv.RecordError(e)
    and "{e}".ends_with("(no field matches 'tres_m' or '{listed}'), on line 2")
}

fn with_keep(cell: Str, heading: Str = "keep_m") -> Text {
  "distance_m,{heading},ground_m,trees_m\n0,{cell},5,20\n300,,5,20"
}

test "the height to keep is rounded up, and is 0 if it's blank" {
  (cell, keep): (Str, Height) = each(("", 0), ("  ", 0), (" 13.9101", 13.911), ("1e3", 1000))
  survey = Survey.read(with_keep(cell, each("keep_m", " keep_m\t")), 300, reads_keep: true)
  expect survey.points.map(point => point.keep) == [keep, 0]
}

test "a survey with no column for it keeps nothing" {
  expect Survey.read(with_keep("7", "note"), 300, reads_keep: true).points[0].keep == 0
}

test "a bad height to keep is refused" {
  cell = each("yes", "NaN", "-0.0001", "1000.0001")
  expect Survey.read(with_keep(cell), 300, reads_keep: true) fails csv.RecordError {
    column: "keep_m",
    line: 2,
    ..,
  }
}

test "the height to keep is ignored unless it's asked for" {
  source = with_keep(each("7", "yes", "-1"), each("keep_m", " keep_m\t"))
  expect Survey.read(source, 300).points == read_rows("0,5,20\n300,5,20").points
}

test "a second column can't hide the height to keep" {
  source = "distance_m,ground_m,trees_m,keep_m, keep_m\n0,5,20,,20\n300,5,20,20,"
  expect Survey.read(source, 300, reads_keep: true) fails csv.RecordError { column: " keep_m", .. }
}

// All that Unicode calls White_Space.
const white_space = " \t\n\u{b}\u{c}\r\u{85}\u{a0}\u{1680}\u{2000}\u{2001}\u{2002}\u{2003}\u{2004}"
  + "\u{2005}\u{2006}\u{2007}\u{2008}\u{2009}\u{200a}\u{2028}\u{2029}\u{202f}\u{205f}\u{3000}"

type Space = Int where 0 <= it < 25

fn spaces_text(spaces: [Space]) -> Text {
  spaces.map(space => "{white_space.char_list()[space]}").join("")
}

fn is_refused_for_keep(source: Str) -> Bool {
  _ = Survey.read(source, 300, reads_keep: true) catch Problem(problem) {
    return problem.message().contains("keep_m")
  }

  false
}

test "whatever its capitals and white space, keep_m is read or else refused" (
  capitals: [Bool; 6],
  before: List<Space>,
  after: List<Space>,
) {
  var word = ""
  for i, is_capital in capitals {
    word.add((if is_capital { "KEEP_M" } else { "keep_m" })[i..i + 1])
  }

  heading = spaces_text(before) + each(word, "keep_m") + spaces_text(after)
  source = with_keep("7", "\"{heading}\"")
  if heading.replace(" ", "").replace("\t", "") == "keep_m" {
    expect Survey.read(source, 300, reads_keep: true).points[0].keep == 7
  } else {
    expect is_refused_for_keep(source)
  }

  if not heading.has('\n') and not heading.has('\r') {
    expect Survey.read(source, 300).points[0].keep == 0
  }
}

test "each kind of white space beside keep_m is refused, but for a space or a tab" {
  space = spaces_text([each(0..25)])
  source = with_keep("7", each("\"{space}keep_m\"", "\"keep_m{space}\""))
  expect is_refused_for_keep(source) == (space != " " and space != "\t")
}

test "a nearly right heading is refused beside the right one, or beside its twin" {
  other = each("keep_m", "Keep_m")
  expect is_refused_for_keep(
    "\u{feff}Keep_m,distance_m,ground_m,trees_m,{other}\n9,0,5,9,\n,300,5,0,"
  )
}

test "a heading that differs from keep_m in any other way is another column's" {
  source = with_keep("7", each("keep", "keep m", "keep_mm", "upkeep_m"))
  expect Survey.read(source, 300, reads_keep: true).points[0].keep == 0
}
