test "a mapping tool's noise doesn't make a gap large, but a millimetre does" {
  expect read_rows("0,5,0\n100.0004,5,0\n199.9996,5,0\n300.0004,5,0").gaps_over(100).is_empty()
  expect read_rows("0,5,0\n100.0006,5,0\n200,5,0\n300,5,0").gaps_over(100)
    == [Gap { from: 0, to: 100.001 }]
}

test "a gap is large only if it's over the limit" {
  survey = read_rows("0,5,0\n120,5,0\n180,5,0\n300,5,0")
  expect survey.gaps_over(120).is_empty()
  expect survey.gaps_over(119.999) == [Gap { from: 0, to: 120 }, Gap { from: 180, to: 300 }]
}
