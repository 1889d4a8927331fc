// The lemmas about hops, and the proof that growth never helps.
part of hops

proof fn tightest_has_least_share(hop: Hop, pair: Pair, tightest: Obstacle, its_case: Case) {
  require hop.passes(pair), hop.obstacles.size > 2
  require hop.obstacles.has(tightest), hop.link.cases.has(its_case)
  require every case in hop.link.cases {
    every other in hop.obstacles {
      not other.room(pair.beam, case).is_tighter_than(tightest.room(pair.beam, its_case))
    }
  }

  claim hop.has_least_share(pair, tightest, its_case)

  // A row between the towers is tighter than a tower's own row that has enough room.
  prove hop.obstacles[1].is_between_towers()
  prove tightest.is_between_towers()
}

// Losses by diffraction don't add up, so a pair that fails always fails at some one obstacle.
pub proof fn rows_fail_alone(hop: Hop, pair: Pair) {
  claim hop.passes(pair) == every obstacle in hop.obstacles { not hop.fails_at(pair, obstacle) }
}

// A pair that passes with growth passes on the same link and survey without it.
pub proof fn growth_never_helps(hop: Hop, plain: Hop, pair: Pair) {
  require plain.link == Link { ..hop.link, tree_growth_m: 0 }
  require plain.survey.points == hop.survey.points

  claim if hop.passes(pair) { plain.passes(pair) }

  prove every row, obstacle in hop.obstacles {
    plain.obstacles[row] == Obstacle { ..obstacle, growth: 0 }
  } by {
    zones_are_unique(obstacle, plain.obstacles[row], hop.link.radio.frequency_ghz)
  }

  prove every row, obstacle in hop.obstacles {
    if plain.fails_at(pair, plain.obstacles[row]) { hop.fails_at(pair, obstacle) }
  } by {
    obstacle_still_fails_when_grown(hop, plain, pair, obstacle)
  }

  rows_fail_alone(hop, pair)
}

proof fn obstacle_still_fails_when_grown(hop: Hop, plain: Hop, pair: Pair, grown: Obstacle) {
  spec surveyed = Obstacle { ..grown, growth: 0 }

  require plain.link == Link { ..hop.link, tree_growth_m: 0 }

  claim if plain.fails_at(pair, surveyed) { hop.fails_at(pair, grown) }

  prove every case in hop.link.cases {
    grown.clearance(pair.beam, case.k_factor) <= surveyed.clearance(pair.beam, case.k_factor)
  }

  prove every case in hop.link.cases {
    diffraction_loss(surveyed, pair.beam, case.k_factor)
      <= diffraction_loss(grown, pair.beam, case.k_factor)
  }
}
