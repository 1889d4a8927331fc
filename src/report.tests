import ./links { Link }
import ./samples

fn report_on(link: Link, rows: Str = samples.plain_with_tree) -> Text {
  hop = samples.hop(link, rows)
  text(hop, verdicts.decide(hop))
}

test "a refusal shows how the highest pair does in each case" {
  var link = samples.link([5, 17], [17, 9])
  link.cases = [
    Case { ..samples.case(1, 0.5), name: "calm" },
    Case { ..samples.case(1, 0.5), name: "storm", air_db_per_km: 3 },
    Case { ..samples.case(0.1, 0), name: "dawn" },
    Case { ..samples.case(1, 1), name: "strict" },
  ]
  expect report_on(link) == """
    mast to mast: 10000 m at 10 GHz
    Survey: 3 points, which may be up to 5000 m apart

    NOT APPROVED: no pair of free mounts passes every case. The highest fails like this:

    mast 17 m, mast 17 m
      Limiting obstacle: tree at 5000 m, with 12.621 m too little room (dawn)
      Free-space loss: 132.45 dB
      Case      Margin    Needs  Clearance    Needs  Over            Result
      calm    27.55 dB  0.00 dB    5.037 m  4.329 m  tree at 5000 m  passes
      storm   -2.45 dB  0.00 dB    5.037 m  4.329 m  tree at 5000 m  weak signal
      dawn     blocked  0.00 dB  -12.621 m  0.000 m  tree at 5000 m  obstructed, weak signal
      strict  27.55 dB  0.00 dB    5.037 m  8.658 m  tree at 5000 m  obstructed

    """
}

test "an obstacle with no name is called trees or ground" {
  link = samples.link([30], [30])
  expect report_on(link, "0,0,0,\n5000,0,10,\n10000,0,0,").contains("obstacle: trees at 5000 m")
  expect report_on(link, "0,0,0,\n5000,10,0,\n10000,0,0,").contains("obstacle: ground at 5000 m")
}

test "a name can't forge a line of the report" {
  var link = samples.link([1], [1])
  link.tower_a.name = "x\nAPPROVED\x1b[8m"
  expect not report_on(link).lines().any(line => line.starts_with("APPROVED") or line.has('\x1b'))
}
