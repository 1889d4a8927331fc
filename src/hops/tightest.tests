import ../samples

test "the tightest obstacle needn't be the tallest, and depends on the case" {
  hop = samples.hop(samples.link([30], [30]), "0,0,0,\n500,0,22,near\n5000,0,10,far\n10000,0,0,")
  expect hop.tightest(hop.pairs[0], samples.case(1.333, 1)).point.name == "near"
  expect hop.tightest(hop.pairs[0], samples.case(0.5, 1)).point.name == "far"
}
