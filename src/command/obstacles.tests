// Which obstacle is named for each case, and which limits a pair.
import server/scenarios
import ../main { expect_report }
import ./inputs { case_json, level_survey, west_to_east }

test "a low dish on a hilltop is limited by the ridge, and not by its own foot" with scenarios {
  cases = [case_json("standard"), case_json("subrefraction", "0.5", "0.6")]
  link = west_to_east(`"length_m": 12000, "max_gap_m": 500`, [3], [18, 30, 42], cases)
  rows = ["0,300,0,", "7000,266,0,ridge", "12000,240,0,"]
  expect_report(link, level_survey(12_000, step: 500, ground: 200, rows: rows), 0, """
    West to East: 12000 m at 7.5 GHz
    Survey: 25 points, largest gap 500 m, limit 500 m

    APPROVED: 1 choice of lowest heights.

    West 3 m, East 30 m
      Limiting obstacle: ridge at 7000 m, with 4.891 m to spare (standard)
      Free-space loss: 131.54 dB
      Case             Margin     Needs  Clearance     Needs  Over             Result
      standard       45.33 dB  20.00 dB   15.689 m  10.798 m  ridge at 7000 m  passes
      subrefraction  45.33 dB  20.00 dB   12.256 m   6.479 m  ridge at 7000 m  passes

    """)
}

test "a tree near a dish has fewer metres to spare, but the ridge has less of its zone"
    with scenarios {
  cases = [case_json("standard"), case_json("subrefraction", "0.5", "0.6")]
  link = west_to_east(`"length_m": 12000, "max_gap_m": 600`, [30], [30], cases)
  rows = ["100,200,26.9,mango", "6000,214,0,ridge"]
  expect_report(link, level_survey(12_000, step: 500, ground: 200, rows: rows), 0, """
    West to East: 12000 m at 7.5 GHz
    Survey: 26 points, largest gap 500 m, limit 500 m (the most allowed on this path)

    APPROVED: 1 choice of lowest heights.

    West 30 m, East 30 m
      Limiting obstacle: ridge at 6000 m, with 2.929 m to spare (standard)
      Free-space loss: 131.54 dB
      Case             Margin     Needs  Clearance     Needs  Over             Result
      standard       45.34 dB  20.00 dB   13.880 m  10.951 m  ridge at 6000 m  passes
      subrefraction  45.34 dB  20.00 dB   10.349 m   6.571 m  ridge at 6000 m  passes

    """)
}

test "the limiting obstacle may be that of a later case" with scenarios {
  cases = [case_json("standard"), case_json("subrefraction", "0.4", "0.6")]
  link = west_to_east(`"length_m": 12000, "max_gap_m": 450`, [30], [30], cases)
  rows = ["100,200,27.6,mango", "6000,215.5,0,ridge"]
  expect_report(link, level_survey(12_000, step: 400, ground: 200, rows: rows), 0, """
    West to East: 12000 m at 7.5 GHz
    Survey: 32 points, largest gap 400 m, limit 450 m

    APPROVED: 1 choice of lowest heights.

    West 30 m, East 30 m
      Limiting obstacle: ridge at 6000 m, with 0.865 m to spare (subrefraction)
      Free-space loss: 131.54 dB
      Case             Margin     Needs  Clearance     Needs  Over             Result
      standard       45.34 dB  20.00 dB   12.380 m  10.951 m  ridge at 6000 m  passes
      subrefraction  45.34 dB  20.00 dB    7.436 m   6.571 m  ridge at 6000 m  passes

    """)
}

test "an obstructed case goes by metres, while a clear one goes by share" with scenarios {
  cases = [case_json("standard"), case_json("grazing", "1.333", "0")]
  link = west_to_east(`"length_m": 2000`, [20], [20], cases)
  rows = ["20,50,19.9,mango", "1000,68,0,ridge"]
  expect_report(link, level_survey(2000, step: 100, ground: 50, rows: rows), 1, """
    West to East: 2000 m at 7.5 GHz
    Survey: 22 points, largest gap 100 m, limit 100 m

    NOT APPROVED: no pair of free mounts passes every case. The highest fails like this:

    West 20 m, East 20 m
      Limiting obstacle: ridge at 1000 m, with 2.530 m too little room (standard)
      Free-space loss: 115.97 dB
      Case        Margin     Needs  Clearance    Needs  Over             Result
      standard  53.18 dB  20.00 dB    1.941 m  4.471 m  ridge at 1000 m  obstructed
      grazing   53.18 dB  20.00 dB    0.097 m  0.000 m  mango at 20 m    passes

    """)
}

test "a tree that stands above a dish is named, though it's in the tower's row" with scenarios {
  cases = [case_json("standard")]
  link = west_to_east(`"length_m": 2000`, [20], [20], cases)
  rows = ["1000,65,0,ridge", "2000,50,20.001,iroko"]
  expect_report(link, level_survey(2000, step: 100, ground: 50, rows: rows), 1, """
    West to East: 2000 m at 7.5 GHz
    Survey: 21 points, largest gap 100 m, limit 100 m

    NOT APPROVED: no pair of free mounts passes every case. The highest fails like this:

    West 20 m, East 20 m
      Limiting obstacle: iroko at 2000 m, with 0.001 m too little room (standard)
      Free-space loss: 115.97 dB
      Case       Margin     Needs  Clearance    Needs  Over             Result
      standard  blocked  20.00 dB   -0.001 m  0.000 m  iroko at 2000 m  obstructed

    """)
}

test "a tree that's level with a dish isn't named, and ties go to the first" with scenarios {
  cases = [case_json("morning"), case_json("evening")]
  link = west_to_east(`"length_m": 2000`, [20], [20], cases)
  rows = ["0,50,20,iroko", "500,65,0,west ridge", "1500,65,0,east ridge"]
  expect_report(link, level_survey(2000, step: 100, ground: 50, rows: rows), 0, """
    West to East: 2000 m at 7.5 GHz
    Survey: 21 points, largest gap 100 m, limit 100 m

    APPROVED: 1 choice of lowest heights.

    West 20 m, East 20 m
      Limiting obstacle: west ridge at 500 m, with 1.083 m to spare (morning)
      Free-space loss: 115.97 dB
      Case       Margin     Needs  Clearance    Needs  Over                 Result
      morning  61.01 dB  20.00 dB    4.955 m  3.872 m  west ridge at 500 m  passes
      evening  61.01 dB  20.00 dB    4.955 m  3.872 m  west ridge at 500 m  passes

    """)
}
