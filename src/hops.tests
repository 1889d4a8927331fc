import ./samples

test "each free mount is paired with each on the other tower, above its own ground" {
  hop = samples.hop(samples.link([10, 20], [5, 15]), "0,100,3,\n10000,300,4,")
  expect hop.pairs.map(pair => (pair.a, pair.b)) == [(10, 5), (10, 15), (20, 5), (20, 15)]
  expect hop.pairs[1].beam == Beam { at_a: 110, at_b: 315 }
}

test "a hop with other trees is the same as one that's measured again" {
  link = samples.link([10, 20], [15])
  changed =
    samples.hop(link, "0,1.0004,3,\n4999.9996,2,10,teak\n10000,3,4,").with_trees([0, 7.5, 4])
  measured = samples.hop(link, "0,1.0004,0,\n4999.9996,2,7.5,teak\n10000,3,4,")
  expect changed.survey.points == measured.survey.points
  expect changed.obstacles == measured.obstacles and changed.pairs == measured.pairs
}
