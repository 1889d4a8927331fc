import ../links { Tower }
import ../samples
import ../units { Metres }

fn first_pair_passes(link: Link, rows: Str = samples.plain_with_tree) -> Bool {
  hop = samples.hop(link, rows)
  hop.passes(hop.pairs[0])
}

test "seeing the far tower isn't enough, and the zone may just touch a tree" {
  expect not first_pair_passes(samples.link([15], [15]))
  expect not first_pair_passes(samples.link([20.621], [20.62]))
  expect first_pair_passes(samples.link([20.621], [20.621]))
}

test "trees grow however low they are, but bare ground doesn't" {
  link = Link { ..samples.link([20.621], [20.621]), tree_growth_m: 2.5 }
  (clear, blocked) = each(("100,7.5", "100,7.501"), ("110,0", "110,0.0001"))
  expect first_pair_passes(link, "0,100,0,\n5000,{clear},\n10000,100,0,")
  expect not first_pair_passes(link, "0,100,0,\n5000,{blocked},\n10000,100,0,")
}

test "the trees at a tower grow too" {
  link = Link { ..samples.link([20], [20]), tree_growth_m: 2 }
  rows = each("0,100,H,\n10000,100,0,", "0,100,0,\n10000,100,H,")
  expect first_pair_passes(link, rows.replace("H", "18"))
  expect not first_pair_passes(link, rows.replace("H", "18.001"))
}

test "the tallest tree on the highest ground may grow past the range of trees_m" {
  link = Link { ..samples.link([1000], [1000]), tree_growth_m: 100 }
  hop = samples.hop(link, "0,9000,1000,\n10000,9000,0,")
  expect hop.obstacles[0].spare(hop.pairs[0].beam, link.cases[0]) == -100
}

test "one failing case fails the pair, wherever it's listed" {
  var link = samples.link([21], [21])
  link.cases.push(samples.case(1.333, 1))
  expect first_pair_passes(link)
  failing = each(samples.case(0.5, 1), Case { ..samples.case(1, 1), air_db_per_km: 2.756 })
  link.cases.insert(each(0, 1, 2), failing)
  expect not first_pair_passes(link)
}

test "the margin may just equal what's needed" {
  var link = samples.link([30], [30])
  link.cases[0].min_margin_db = 27.55
  expect first_pair_passes(link)
  link.cases[0].min_margin_db = 27.56
  expect not first_pair_passes(link)
}

test "the margin counts every gain and loss" {
  var link = samples.link([11.963], [11.963])  // This grazes the tree, which costs 10 dB.
  link.tower_a = Tower { ..link.tower_a, dish_gain_dbi: 34, fixed_loss_db: 1, feeder_db_per_m: 0.1 }
  link.tower_b = Tower { ..link.tower_b, fixed_loss_db: 0.5, feeder_db_per_m: 0.2 }
  hop = samples.hop(link)
  rain = Case { ..samples.case(1, 0), air_db_per_km: 0.3 }
  expect hop.margin(hop.pairs[0], rain) == 13.45  // 27.55 + 4 - 2.2 - 2.9 - 3 - 10
}

test "only the worst obstacle's diffraction counts, wherever it stands" {
  link = samples.link([11.963], [11.963])  // This grazes the tree, and nearly grazes the bushes.
  hop = samples.hop(link, "0,0,0,\n2000,0,9,bush\n5000,0,10,tree\n8000,0,9,bush\n10000,0,0,")
  expect hop.margin(hop.pairs[0], samples.case(1, 0)) == 17.55
}

test "a dish can't be among the trees at its own tower" {
  rows = each("0,100,20,\n10000,100,0,", "0,100,0,\n10000,100,20,")
  expect not first_pair_passes(samples.link([19], [19]), rows)
}

test "a dish may be level with the trees at its tower, whatever ground they share" {
  ground = each("100.0004", "100.0006")
  expect first_pair_passes(samples.link([20], [20]), "0,{ground},20,\n10000,{ground},20,")
}

// A beam that's 11.963 m up halfway is 0.98 mm above the tree, before any rounding.
test "a beam that's blocked by less than a millimetre fails" {
  link = Link { ..samples.link([11.963], [11.963]), cases: [samples.case(1, 0)] }
  expect first_pair_passes(link)
  expect not first_pair_passes(link, "0,99.9996,0,\n5000,100.0004,10.0004,\n10000,99.9996,0,")
}

// The beam climbs 10 m in each metre, so it's 4 mm lower at the tree than it is halfway.
test "rounding a tree's distance doesn't move it out of a steep beam" {
  (a, b, distance) = each((0, 100, "4.9996"), (100, 0, "5.0004"))
  link = Link {
    ..samples.link([Metres(a)], [Metres(b)]),
    length_m: 10,
    cases: [samples.case(1, 0)],
  }

  expect first_pair_passes(link, "0,0,0,\n5,0,49.998,\n10,0,0,")
  expect not first_pair_passes(link, "0,0,0,\n{distance},0,49.998,\n10,0,0,")
  expect first_pair_passes(link, "0,0,0,\n{distance},0,49.989,\n10,0,0,")
}

// At 10 GHz, the zone's radius is 5.5 mm at 1 mm from a dish, and 6.5 mm at 1.4 mm.
test "rounding a tree's distance doesn't narrow the zone above it" {
  link = Link { ..samples.link([20], [20]), cases: [samples.case(1, 10)] }
  (whole, further) = each(("0.001", "0.0014"), ("9999.999", "9999.9986"))
  expect first_pair_passes(link, "0,0,0,\n{whole},0,19.939,\n10000,0,0,")
  expect not first_pair_passes(link, "0,0,0,\n{further},0,19.939,\n10000,0,0,")
}
