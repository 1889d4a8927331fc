import ./links { Link }
import ./samples
import ./units { Height, Metres }

fn listed(link: Link) -> List<(Height, Height)> {
  :approved(lowest) = decide(samples.full_hop(link)) else panic("the link wasn't approved")
  lowest.map(pair => (pair.a, pair.b))
}

// Over the sample's tree, the two heights have to add up to 41.242 m.
test "each trade of height between the towers is listed" {
  expect listed(samples.link([10, 20, 25, 30], [5, 15, 25, 35, 45]))
    == [(10, 35), (20, 25), (30, 15)]
}

test "mounts may be out of order or repeated" {
  expect listed(samples.link([30, 10, 30], [35, 15, 45, 15])) == [(10, 35), (30, 15)]
}

test "a pair can pass though the pairs above it and below it fail" {
  var link = samples.link([10, 25, 60], [20])
  link.tower_a.feeder_db_per_m = 0.1
  link.cases[0].min_margin_db = 24
  expect listed(link) == [(25, 20)]
}

test "when nothing passes, the highest pair is given to show why" {
  expect decide(samples.full_hop(samples.link([20, 10], [15, 5]))) is :nothing_passes(highest)
    and (highest.a, highest.b) == (20, 15)
}

test "a large gap prevents approval, however high the dishes are" {
  link = Link { ..samples.link([500], [500]), max_gap_m: 249.999 }
  gaps = List.filled_by(40, i => Gap { from: Metres(250 * i), to: Metres(250 * (i + 1)) })
  expect decide(samples.full_hop(link)) == :large_gaps(gaps)
}

test "a short path isn't approved on the rows at its towers alone" {
  link = Link { ..samples.link([10], [10]), length_m: 100, max_gap_m: none }
  expect decide(samples.hop(link, "0,0,10,\n100,0,10,")) == :large_gaps([Gap { from: 0, to: 100 }])
}
