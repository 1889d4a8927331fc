// Whether a hop is approved, and with which pairs of mounts.
import ./clearance { Obstacle }
import ./hops { Hop, Pair, is_on_free_mounts }
import ./surveys { Gap }

pub type Verdict =
  | approved(lowest: List<Pair>)
  | large_gaps(List<Gap>)
  | nothing_passes(highest: Pair)

spec fn is_no_higher(pair: Pair, than: Pair) -> Bool { pair.a <= than.a and pair.b <= than.b }

spec fn could_replace(pair: Pair, listed: Pair) -> Bool {
  (pair.a < listed.a and pair.b <= listed.b) or (pair.b < listed.b and pair.a <= listed.a)
}

// Each pair is higher on tower A and lower on tower B than those before it.
spec fn is_staircase(pairs: [Pair]) -> Bool {
  every j in 0..pairs.size {
    every i in 0..j { pairs[i].a < pairs[j].a and pairs[i].b > pairs[j].b }
  }
}

pub fn decide(hop: Hop) -> Verdict {
  // A large gap always prevents approval. Without one, any passing pair is enough.
  claim (result is :large_gaps(_)) == hop.survey.has_gap_over(hop.link.gap_limit())
  claim if result is :nothing_passes(_) {
    every pair in hop.pairs { not hop.passes(pair) }
  }

  // Whatever the link file says, a gap over 500 m or a twentieth of the path is never approved.
  spec points = hop.survey.points
  claim if result is :approved(_) {
    every i in 1..points.size {
      gap = points[i].distance - points[i - 1].distance
      gap <= 500 and gap * 20 <= hop.survey.length
    }
  }

  // A refusal lists exactly the large gaps, or else shows the highest free mount on each tower.
  claim if result is :large_gaps(listed) { hop.survey.are_gaps_over(hop.link.gap_limit(), listed) }
  claim if result is :nothing_passes(highest) {
    hop.pairs.has(highest)
      and every a in hop.link.tower_a.free_mounts_m { a <= highest.a }
      and every b in hop.link.tower_b.free_mounts_m { b <= highest.b }
  }

  // Something is listed, and all that's listed passes.
  claim if result is :approved(lowest) {
    lowest.size > 0 and every listed in lowest { hop.pairs.has(listed) and hop.passes(listed) }
  }

  // Nobody is sent to a mount that's taken, or given a link that fails in one of their cases.
  claim if result is :approved(lowest) {
    every listed in lowest {
      is_on_free_mounts(listed, hop.link, hop.survey) and every case in hop.link.cases {
        hop.margin(listed, case) >= case.min_margin_db
          and every obstacle in hop.obstacles { obstacle.spare(listed.beam, case) >= 0 }
      }
    }
  }

  // A listed pair's limiting obstacle stands between the towers, and has the least share to spare.
  claim if result is :approved(lowest) {
    every listed in lowest {
      case = hop.tightest_case(listed)
      hop.has_least_share(listed, hop.tightest(listed, case), case)
    }
  }

  // No passing pair could replace a listed one.
  claim if result is :approved(lowest) {
    every pair in hop.pairs {
      if hop.passes(pair) {
        every listed in lowest { not could_replace(pair, listed) }
      }
    }
  }

  // No choice is hidden.
  claim if result is :approved(lowest) {
    every pair in hop.pairs {
      if hop.passes(pair) {
        any listed in lowest { is_no_higher(listed, pair) }
      }
    }
  }

  // No pair is listed twice.
  claim if result is :approved(lowest) { is_staircase(lowest) }

  gaps = hop.survey.gaps_over(hop.link.gap_limit())
  if not gaps.is_empty() { return :large_gaps(gaps) }

  // With no large gap, there's a row between the towers.
  prove hop.obstacles.size > 2
  pairs = hop.pairs.sorted_by(pair => (pair.a, pair.b))
  lowest = lowest_passing(hop, pairs)
  if not lowest.is_empty() { return :approved(lowest) }
  highest = pairs.last() else panic("each tower has a free mount")

  // Being last in order makes it the highest on both towers.
  proof last_is_highest(hop, highest)
  :nothing_passes(highest)
}

// The pairs come in order of a and then b, so one is worth listing only if its b is below the last
// one listed. A binary search wouldn't do, since a higher dish can fail by its longer feeder.
fn lowest_passing(hop: Hop, pairs: [Pair]) -> List<Pair> {
  proved require every j in 0..pairs.size {
    every i in 0..j { is_in_order(pairs[i], pairs[j]) }
  }

  claim every listed in result { pairs.has(listed) and hop.passes(listed) }
  claim is_staircase(result)
  claim every pair in pairs {
    if hop.passes(pair) {
      any listed in result { is_no_higher(listed, pair) }
    }
  }

  // What stopped one pair usually stops the next, which saves going over the whole survey again.
  var lowest = List<Pair>(), suspects = List<Obstacle>()
  for at, pair in pairs {
    invariant every suspect in suspects { hop.obstacles.has(suspect) }
    invariant every listed in lowest { pairs[..at].has(listed) and hop.passes(listed) }

    // The last one listed has the lowest b of all.
    invariant is_staircase(lowest)

    // A passing pair is only skipped for one that's at least as good.
    invariant every seen in pairs[..at] {
      if hop.passes(seen) {
        any listed in lowest { is_no_higher(listed, seen) }
      }
    }

    if lowest.last() is some(listed) and listed.b <= pair.b { continue }
    if suspects.any(suspect => hop.fails_at(pair, suspect)) { continue }
    if hop.passes(pair) { lowest.push(pair) } else { suspects += hop.worst_obstacles(pair) }
  }

  lowest
}

spec fn is_in_order(first: Pair, second: Pair) -> Bool {
  first.a < second.a or (first.a == second.a and first.b <= second.b)
}

proof fn last_is_highest(hop: Hop, last: Pair) {
  require hop.pairs.has(last), every pair in hop.pairs { is_in_order(pair, last) }
  claim every a in hop.link.tower_a.free_mounts_m { a <= last.a }
  claim every b in hop.link.tower_b.free_mounts_m { b <= last.b }

  // Each of its mounts is free, and so is paired with every mount on the other tower.
  prove is_on_free_mounts(last, hop.link, hop.survey)
}
