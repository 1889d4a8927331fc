import ./links { Link, MaxGap }
import ./samples
import ./units { Growth }
import ./woods { Wood, level_link, wooded_hop }

fn report_of(hop: Hop) -> Text { text(hop, verdicts.decide(hop)) }

fn report_on(link: Link, rows: Str = samples.plain_with_tree) -> Text {
  report_of(samples.full_hop(link, rows))
}

fn advice_text_of(hop: Hop) -> Text { advice_text(cuts.advise(hop, verdicts.decide(hop))) }
fn advice_text_on(link: Link, rows: Str) -> Text { advice_text_of(samples.full_hop(link, rows)) }

test "a refusal shows how the highest pair does in each case" {
  var link = samples.link([5, 17], [17, 9])
  link.cases = [
    Case { ..samples.case(1, 0.5), name: "calm" },
    Case { ..samples.case(1, 0.5), name: "storm", air_db_per_km: 3 },
    Case { ..samples.case(0.1, 0), name: "dawn" },
    Case { ..samples.case(1, 1), name: "strict" },
  ]
  expect report_on(link) == """
    mast to mast: 10000 m at 10 GHz
    Survey: 41 points, largest gap 250 m, limit 500 m

    NOT APPROVED: no pair of free mounts passes every case. The highest fails like this:

    mast 17 m, mast 17 m
      Limiting obstacle: tree at 5000 m, with 12.621 m too little room (dawn)
      Free-space loss: 132.45 dB
      Case      Margin    Needs  Clearance    Needs  Over            Result
      calm    27.55 dB  0.00 dB    5.037 m  4.329 m  tree at 5000 m  passes
      storm   -2.45 dB  0.00 dB    5.037 m  4.329 m  tree at 5000 m  weak signal
      dawn     blocked  0.00 dB  -12.621 m  0.000 m  tree at 5000 m  obstructed, weak signal
      strict  27.55 dB  0.00 dB    5.037 m  8.658 m  tree at 5000 m  obstructed

    """
}

test "an obstacle with no name is called trees or ground" {
  link = samples.link([30], [30])
  expect report_on(link, "0,0,0,\n5000,0,10,\n10000,0,0,").contains("obstacle: trees at 5000 m")
  expect report_on(link, "0,0,0,\n5000,10,0.001,\n10000,0,0,").contains("obstacle: trees at 5000 m")
  expect report_on(link, "0,0,0,\n5000,10,0,\n10000,0,0,").contains("obstacle: ground at 5000 m")
}

test "a name can't forge a line of the report" {
  var link = samples.link([1], [1])
  link.tower_a.name = "x\nAPPROVED\x1b[8m"
  expect not report_on(link).lines().any(line => line.starts_with("APPROVED") or line.has('\x1b'))
}

test "of obstacles that tie, the one nearest tower A is named" {
  rows = "0,0,0,\n4000,0,10,west\n6000,0,10,east\n10000,0,0,"
  report = report_on(samples.link([30], [30]), rows)
  expect report.contains("obstacle: west at 4000 m") and not report.contains("east")
}

test "of cases that tie, the earliest is named" {
  var link = samples.link([30], [30])
  link.cases = [
    Case { ..samples.case(1, 0.5), name: "loose" },
    Case { ..samples.case(1, 1), name: "dry" },
    Case { ..samples.case(1, 1), name: "wet" },
  ]
  expect report_on(link).contains("obstacle: tree at 5000 m, with 9.379 m to spare (dry)")
}

test "a beam that just grazes a tree is in sight, and one that's a millimetre lower isn't" {
  cases: List<Case> = [samples.case(1, 0)]
  grazing = report_on(Link { ..samples.link([11.963], [11.963]), cases })
  expect grazing.contains("with 0.000 m to spare")
  expect grazing.contains("17.55 dB  0.00 dB    0.000 m  0.000 m  tree at 5000 m  passes")

  lower = report_on(Link { ..samples.link([11.962], [11.962]), cases })
  expect lower.contains("with 0.001 m too little room")
  expect lower.contains("blocked  0.00 dB   -0.001 m  0.000 m  tree at 5000 m  obstructed\n")
}

test "every large gap is listed, and no other" {
  link = Link { ..samples.link([30], [30]), length_m: 1000, max_gap_m: 10 }
  distances = [0, 15, 25, 40, 60, 61] + List.filled_by(91, i => 100 + 10 * i)
  rows = distances.map(distance => "{distance},0,0,").join("\n")
  refusal = """
    NOT APPROVED: the survey has 4 large gaps to fill in.
      0 m to 15 m (15 m)
      25 m to 40 m (15 m)
      40 m to 60 m (20 m)
      61 m to 100 m (39 m)

    """
  expect report_of(samples.hop(link, rows)).ends_with(refusal)
}

// The beam is 27 m up at the mango from the lower mount, and 29 m up at the iroko from the higher.
test "each pair has its own limiting case, and each case its own obstacle" {
  var link = samples.link([25, 38], [20, 65])
  link.cases = [
    Case { ..samples.case(1000, 1), name: "wide" },
    Case { ..samples.case(0.15, 0), name: "bent" },
  ]
  rows = "0,0,0,\n500,0,23,mango\n5000,0,15,iroko\n10000,0,0,"
  report = report_on(link, rows)
  expect report.lines().filter(line => line.contains("Limiting")) == [
    "  Limiting obstacle: mango at 500 m, with 0.225 m to spare (wide)",
    "  Limiting obstacle: iroko at 5000 m, with 0.919 m to spare (bent)",
  ]

  level = report_on(Link { ..samples.link([29], [29]), cases: link.cases }, rows)
  expect level.contains("wide  27.55 dB  0.00 dB    5.999 m  3.774 m  mango at 500 m")
  expect level.contains("bent  19.67 dB  0.00 dB    0.919 m  0.000 m  iroko at 5000 m")
}

// The handbook gives 92.45 dB for 100 m at 10 GHz, and 94.39 dB for 125 m.
test "each pair has its own free-space loss" {
  link = Link { ..samples.link([5, 30], [30, 80]), length_m: 100 }
  report = report_on(link, "0,0,0,\n50,0,25,\n100,0,0,")
  expect report.lines().filter(line => line.contains("Free-space"))
    == ["  Free-space loss: 94.39 dB", "  Free-space loss: 92.45 dB"]
}

fn second_line(max_gap_m: MaxGap?, distances: [Int] = [0, 300]) -> Text {
  link = Link { ..samples.link([30], [30]), length_m: 300, max_gap_m }
  report_of(samples.hop(link, distances.map(distance => "{distance},0,0,").join("\n"))).lines()[1]
}

test "the heading gives the gap limit that was used, and says if the file asked for more" {
  expect second_line(none).ends_with(", limit 15 m")
  expect second_line(14.999).ends_with(", limit 14.999 m")
  expect second_line(15).ends_with(", limit 15 m")
  expect second_line(15.001).ends_with(", limit 15 m (the most allowed on this path)")
}

test "the heading gives the largest gap, wherever it is" {
  distances = each([0, 200, 250, 300], [0, 50, 250, 300], [0, 50, 100, 300])
  expect second_line(none, distances) == "Survey: 4 points, largest gap 200 m, limit 15 m"
}

expect report_on(samples.link([30], [30])).contains("APPROVED: 1 choice of lowest heights.")

test "growth gives the report of a survey that's raised by hand" (wood: Wood) {
  growth: Growth = each(0.001, 0.05, 1.35)
  growth_line = "Tree growth: {growth.text().without_trailing_zeros()} m allowed for\n"
  expect report_of(wood.hop(growth)).replace(growth_line, "")
    == report_of(wood.hop(0, raise: growth))
}

test "an unnamed row is trees as it's cut, and ground once it's cut to 0" {
  advice = advice_text_on(samples.link([20], [20]), "0,0,0,\n5000,9.3,10,\n10000,0,0,")
  expect advice.contains("\n  trees at 5000 m: from 10 m to 0 m\n")
  expect advice.count("trees") == 1 and advice.count("ground at 5000 m") == 2
}

test "no row is listed if only the signal is too weak for cutting to help" {
  var link = samples.link([20], [20])
  link.cases[0].min_margin_db = 27.56
  expect advice_text_on(link, "0,0,0,\n5000,0,10,\n10000,0,0,") == """

    CUTTING ISN'T ENOUGH: with every allowed cut, the highest pair still fails.

    mast 20 m, mast 20 m
      Limiting obstacle: ground at 5000 m, with 9.379 m to spare (k 1.000000)
      Free-space loss: 132.45 dB
      Case          Margin     Needs  Clearance    Needs  Over              Result
      k 1.000000  27.55 dB  27.56 dB   18.037 m  8.658 m  ground at 5000 m  weak signal

    """
}

test "a name can't forge a line of the advice" {
  rows = "0,0,0,\n5000,{each(0, 15)},10,\"x\x1b[GAPPROVED\x1b[8m\"\n10000,0,0,"
  var link = samples.link([20], [20])
  link.cases[0].name = "x\rforged"
  advice = advice_text_on(link, rows)
  expect advice.contains("APPROVED") and not advice.has('\r') and not advice.has('\x1b')
}

// With any growth up to 1 m, each of these is what the level link's plan does to a row near
// halfway.
table Fate   | row: Str {
  bare       | "100,0,"
  left_alone | "100,5,"
  trimmed    | "100,15,"
  felled     | "109.379,15,"
}

test "the last cut is followed by a warning just if trees grow and a row is felled" (
  fates: [Fate; 3],
) {
  growth: Growth = each(0, 0.001, 1)
  rows = List.filled_by(fates.size, i => "{5000 + i},{fates[i].row}").join("\n")
  advice = advice_text_of(wooded_hop(Link { ..level_link(), tree_growth_m: growth }, rows))
  if growth > 0 and fates.has(:felled) {
    expect advice.contains(" m\nRows cut to 0 m must be kept bare.\n\nmast 20 m")
    expect advice.count("bare") == 1
  } else {
    expect not advice.contains("bare")
  }
}
