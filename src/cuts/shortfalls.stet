// How much room each obstacle lacks, and how far it has to come down.
part of cuts

// An obstacle that has too little room, and the case in which it lacks most.
pub data Shortfall { obstacle: Obstacle, case: Case, lack: Metres }

// Of cases that tie, the first is named.
pub fn shortfalls(hop: Hop, pair: Pair) -> List<Shortfall> {
  // These are just the rows that lack room, in order.
  claim result.map(row => row.obstacle) == hop.obstacles.filter(
    obstacle => hop.link.cases.any(case => obstacle.spare(pair.beam, case) < 0)
  )
  claim every row in result {
    hop.link.cases.has(row.case)
      and row.lack == -row.obstacle.spare(pair.beam, row.case)
      and every case in hop.link.cases { -row.obstacle.spare(pair.beam, case) <= row.lack }
  }

  var found = List<Shortfall>()
  for obstacle in hop.obstacles {
    case =
      hop.link.cases.min_by(case => obstacle.spare(pair.beam, case)) else panic("a link has cases")
    spare = obstacle.spare(pair.beam, case)
    if spare < 0 { found.push(Shortfall { obstacle, case, lack: -spare }) }
  }

  found
}

// How far the obstacle's grown top has to come down for the pair not to fail at it. That's none if
// the signal would be weak even with nothing in the way.
fn excess_height(hop: Hop, pair: Pair, obstacle: Obstacle) -> Metres? {
  claim if result is some(excess) { excess >= 0 }
  claim every trees: Height {
    if trees <= obstacle.point.trees {
      cut = obstacle.with_trees(trees)
      is_enough = result is some(excess) and cut.grown_trees() <= obstacle.grown_trees() - excess
      is_enough == not hop.fails_at(pair, cut)
    }
  }

  claim never panics

  var excess: Metres = 0
  for case in hop.link.cases {
    excess = max(excess, try excess_in(hop, case, pair, obstacle))
  }

  excess
}

// The same for one case. It's negative if the obstacle could be taller.
fn excess_in(hop: Hop, case: Case, pair: Pair, obstacle: Obstacle) -> Metres? {
  claim every trees: Height {
    cut = obstacle.with_trees(trees)
    is_enough = result is some(excess) and cut.grown_trees() <= obstacle.grown_trees() - excess
    is_enough == not hop.fails_in(case, pair, cut)
  }

  budget = hop.open_margin(pair, case) - case.min_margin_db
  if budget < 0 { return none }
  needed = max(obstacle.clear_zone(case.zone_fraction), clearance_for_loss(obstacle, budget))
  needed - obstacle.clearance(pair.beam, case.k_factor)
}
