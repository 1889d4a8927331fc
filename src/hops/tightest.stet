// Which obstacles limit a pair most, including those that the report names.
part of hops

// The obstacle that's named for a case. Of several that tie, it's the one nearest tower A.
pub fn Hop.tightest(self, pair: Pair, case: Case) -> Obstacle {
  claim @obstacles.has(result)
  claim every other in @obstacles {
    not other.room(pair.beam, case).is_tighter_than(result.room(pair.beam, case))
  }

  claim every other in @obstacles {
    if other.point.distance < result.point.distance {
      result.room(pair.beam, case).is_tighter_than(other.room(pair.beam, case))
    }
  }

  // An obstructed case names a row that has too little room, and no row lacks more.
  claim if not @is_clear(pair, case) {
    spare = result.spare(pair.beam, case)
    spare < 0 and every other in @obstacles { spare <= other.spare(pair.beam, case) }
  }

  proof ranks_are_exact()
  @obstacles.min_by(obstacle => obstacle.room(pair.beam, case).rank())
    else panic("a survey has points")
}

// The case whose obstacle is the pair's limiting one. Of several that tie, it's the first.
pub fn Hop.tightest_case(self, pair: Pair) -> Case {
  // No obstacle is tighter than the limiting one, in any case.
  claim every case in @link.cases {
    every obstacle in @obstacles {
      not obstacle.room(pair.beam, case).is_tighter_than(@least_room(pair, result))
    }
  }

  claim any at, case in @link.cases {
    case == result and every earlier in @link.cases[..at] {
      @least_room(pair, result).is_tighter_than(@least_room(pair, earlier))
    }
  }

  claim if @passes(pair) and @obstacles.size > 2 {
    @has_least_share(pair, @tightest(pair, result), result)
  } by {
    tightest_has_least_share(self, pair, @tightest(pair, result), result)
  }

  proof ranks_are_exact()
  @link.cases.min_by(case => @least_room(pair, case).rank()) else panic("a link has cases")
}

fn Hop.least_room(self, pair: Pair, case: Case) -> Room {
  claim every obstacle in @obstacles { not obstacle.room(pair.beam, case).is_tighter_than(result) }
  claim any obstacle in @obstacles { result == obstacle.room(pair.beam, case) }

  @tightest(pair, case).room(pair.beam, case)
}

// Whether the obstacle stands between the towers, and no row between them, in any case, has a
// smaller share of its zone to spare.
pub spec fn Hop.has_least_share(self, pair: Pair, obstacle: Obstacle, its_case: Case) -> Bool {
  obstacle.is_between_towers() and every case in @link.cases {
    every other in @obstacles {
      if other.is_between_towers() {
        obstacle.spare(pair.beam, its_case).units * other.zone_radius.units
          <= other.spare(pair.beam, case).units * obstacle.zone_radius.units
      }
    }
  }
}

// For each case, the tightest obstacle and the one that costs the most signal.
pub fn Hop.worst_obstacles(self, pair: Pair) -> List<Obstacle> {
  claim every obstacle in result { @obstacles.has(obstacle) }

  var worst = List<Obstacle>()
  for case in @link.cases {
    costliest = @obstacles.max_by(obstacle => diffraction_loss(obstacle, pair.beam, case.k_factor))
    worst.push(@tightest(pair, case))
    worst.push(costliest else panic("a survey has points"))
  }

  worst
}
