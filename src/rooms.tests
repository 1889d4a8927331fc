fn rank_of(spare: Metres, zone_radius: ZoneRadius) -> Int { Room { spare, zone_radius }.rank() }

test "a lack of room goes by metres, even at a tower, and comes before any room to spare" {
  expect rank_of(-2, 20) < rank_of(-1.999, each(0, 1))
  expect rank_of(-0.001, each(0, 500)) < rank_of(0, 10)
}

test "a tower's row with enough room comes after any row between the towers" {
  expect rank_of(10_500, 0.001) < rank_of(0, 0)
}

test "the closest shares are told apart, and equal ones tie" {
  expect rank_of(499.998, 499.999) < rank_of(499.999, 500)
  expect rank_of(0.001, 0.003) == rank_of(100, 300)
}
