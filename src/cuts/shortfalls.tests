import ../links { Link }
import ../samples
import ../units { Decibels }

test "each row that lacks room is given with the earliest case in which it lacks most" {
  var link = samples.link([25], [25])
  link.cases = [
    Case { ..samples.case(1000, 1), name: "wide" },
    Case { ..samples.case(0.15, 0), name: "bent" },
    Case { ..samples.case(0.15, 0), name: "bent again" },
  ]
  hop = samples.hop(link, "0,0,25,\n500,0,23,\n3000,0,1,\n5000,0,20,\n10000,0,25.001,")
  expect shortfalls(hop, hop.pairs[0])
      .map(row => (row.obstacle.point.distance, row.lack, row.case.name))
    == [(500, 1.775, "wide"), (5000, 8.081, "bent"), (10_000, 0.001, "wide")]
}

fn excess_of_tree(link: Link) -> Metres? {
  hop = samples.hop(link)
  excess_height(hop, hop.pairs[0], hop.obstacles[1])
}

test "a tree has to come down by the most room that it lacks in any case" {
  expect excess_of_tree(samples.link([30], [30])) == 0
  var link = samples.link([20], [20])
  link.cases.insert(each(0, 1), samples.case(1.1, 1))
  expect excess_of_tree(link) == 0.621
}

// Grazing the tree leaves a margin of 17.55 dB, and clearing half of its zone leaves 27.55 dB.
test "a tree with room may have to come down for its diffraction" {
  (min_margin_db, excess): (Decibels, Metres?) =
    each((17.55, 0), (17.56, 0.005), (22.55, 2.165), (27.55, 4.329), (27.56, none))
  cases: List<Case> = [Case { ..samples.case(1, 0), min_margin_db }]
  expect excess_of_tree(Link { ..samples.link([11.963], [11.963]), cases }) == excess
}
