// The lemmas about hops, and the proof that growth never helps.
part of hops

proof fn tightest_has_least_share(hop: Hop, pair: Pair, tightest: Obstacle, its_case: Case) {
  require hop.passes(pair), hop.obstacles.size > 2
  require hop.obstacles.has(tightest), hop.link.cases.has(its_case)
  require every case in hop.link.cases {
    every other in hop.obstacles {
      not other.room(pair.beam, case).is_tighter_than(tightest.room(pair.beam, its_case))
    }
  }

  claim hop.has_least_share(pair, tightest, its_case)

  // A row between the towers is tighter than a tower's own row that has enough room.
  prove hop.obstacles[1].is_between_towers()
  prove tightest.is_between_towers()
}

// Losses by diffraction don't add up, so a pair that fails always fails at some one obstacle.
pub proof fn rows_fail_alone(hop: Hop, pair: Pair) {
  claim hop.passes(pair) == every obstacle in hop.obstacles { not hop.fails_at(pair, obstacle) }
}

// A pair that passes with growth passes on the same link and survey without it.
pub proof fn growth_never_helps(hop: Hop, plain: Hop, pair: Pair) {
  require plain.link == Link { ..hop.link, tree_growth_m: 0 }
  require plain.survey.points == hop.survey.points

  claim if hop.passes(pair) { plain.passes(pair) }

  prove every row, obstacle in hop.obstacles {
    plain.obstacles[row].zone_radius == obstacle.zone_radius
  } by {
    zones_are_unique(obstacle, plain.obstacles[row], hop.link.radio.frequency_ghz)
  }

  shorter_trees_pass(hop, plain, pair)
}

// Whether the hops differ only in their trees and their growth.
spec fn Hop.has_same_path(self, other: Hop) -> Bool {
  other.link == Link { ..@link, tree_growth_m: other.link.tree_growth_m }
    and other.obstacles.size == @obstacles.size
    and every row, obstacle in @obstacles {
      twin = other.obstacles[row]
      twin == Obstacle { ..obstacle.with_trees(twin.point.trees), growth: twin.growth }
    }
}

proof fn shorter_trees_pass(tall: Hop, short: Hop, pair: Pair) {
  require tall.has_same_path(short)
  require every row, obstacle in tall.obstacles {
    short.obstacles[row].grown_trees() <= obstacle.grown_trees()
  }

  claim if tall.passes(pair) { short.passes(pair) }

  prove every row, obstacle in tall.obstacles {
    if short.fails_at(pair, short.obstacles[row]) { tall.fails_at(pair, obstacle) }
  } by {
    shorter_tree_passes(tall, short, pair, obstacle, short.obstacles[row])
  }

  rows_fail_alone(tall, pair)
}

proof fn shorter_tree_passes(tall: Hop, short: Hop, pair: Pair, tree: Obstacle, twin: Obstacle) {
  require short.link == Link { ..tall.link, tree_growth_m: short.link.tree_growth_m }
  require twin == Obstacle { ..tree.with_trees(twin.point.trees), growth: twin.growth }
  require twin.grown_trees() <= tree.grown_trees()

  claim if short.fails_at(pair, twin) { tall.fails_at(pair, tree) }

  prove every case in tall.link.cases {
    tree.clearance(pair.beam, case.k_factor) <= twin.clearance(pair.beam, case.k_factor)
  }

  prove every case in tall.link.cases {
    diffraction_loss(twin, pair.beam, case.k_factor)
      <= diffraction_loss(tree, pair.beam, case.k_factor)
  }
}
