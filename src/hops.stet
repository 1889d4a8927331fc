// A hop is a link laid over its survey. All that the C library works out is measured once, as the
// hop is made, so judging a pair of mounts needs only exact arithmetic.
import ./clearance { Beam, Obstacle, zones_are_unique }
import ./links { Case, Link }
import ./losses { Diffraction, Span, diffraction_loss, tower_loss }
import ./rooms { Room, ranks_are_exact }
import ./surveys { Survey }
import ./units { Decibels, Height }

// A mount on tower A, one on tower B, and the beam between them.
pub data Pair { a: Height, b: Height, beam: Beam, span: Span }

fn Pair.measure(link: Link, survey: Survey, a: Height, b: Height) -> Pair {
  beam = Beam { at_a: survey.ground_at_a() + a, at_b: survey.ground_at_b() + b }
  Pair { a, b, beam, span: Span.measure(survey.length, beam, link.radio.frequency_ghz) }
}

pub type Hop {
  pub readonly link: Link,
  pub readonly survey: Survey,
  pub readonly obstacles: List<Obstacle>,
  pub readonly pairs: List<Pair>,
}
  // The survey is of the whole link, so it doesn't stop short of tower B.
  claim @survey.length == @link.length_m

  // The pairs are those of the free mounts: no others, and none left out.
  claim every pair in @pairs { is_on_free_mounts(pair, @link, @survey) }
  claim every a in @link.tower_a.free_mounts_m {
    every b in @link.tower_b.free_mounts_m {
      any pair in @pairs { pair.a == a and pair.b == b }
    }
  }

  // Every surveyed point is an obstacle.
  claim @obstacles.size == @survey.points.size
  claim every i, obstacle in @obstacles {
    obstacle.point == @survey.points[i] and obstacle.length == @survey.length
  }

  // Each grows by the link's figure.
  claim every obstacle in @obstacles { obstacle.growth == @link.tree_growth_m }

  // Each zone is that of the link's radio, and each span that of its own pair.
  claim every obstacle in @obstacles { obstacle.has_zone_of(@link.radio.frequency_ghz) }
  claim every pair in @pairs { pair.span.has_length_of(@survey.length, pair.beam) }

  // Only a tower's own row has a zone with no width.
  claim every obstacle in @obstacles { (obstacle.zone_radius > 0) == obstacle.is_between_towers() }

pub spec fn is_on_free_mounts(pair: Pair, link: Link, survey: Survey) -> Bool {
  link.tower_a.free_mounts_m.has(pair.a)
    and link.tower_b.free_mounts_m.has(pair.b)
    and pair.beam.at_a == survey.points[0].ground + pair.a
    and pair.beam.at_b == survey.points[survey.points.size - 1].ground + pair.b
}

pub fn Hop.measure(take link: Link, take survey: Survey) -> Hop {
  proved require survey.length == link.length_m
  claim result.link == old link and result.survey == old survey

  obstacles = measure_obstacles(link, survey)
  pairs = measure_pairs(link, survey)
  Hop { link, survey, obstacles, pairs }
}

fn measure_obstacles(link: Link, survey: Survey) -> List<Obstacle> {
  survey.points.map(
    point => Obstacle.measure(point, survey.length, link.radio.frequency_ghz, link.tree_growth_m)
  )
}

fn measure_pairs(link: Link, survey: Survey) -> List<Pair> {
  var pairs = List<Pair>()
  for a in link.tower_a.free_mounts_m {
    for b in link.tower_b.free_mounts_m { pairs.push(Pair.measure(link, survey, a, b)) }
  }

  pairs
}

// The hop once its trees have these heights before growth. That changes nothing that was measured.
pub fn Hop.with_trees(self, heights: [Height]) -> Hop {
  require heights.size == @obstacles.size
  claim result.link == @link and result.pairs == @pairs and result.obstacles.size == @obstacles.size
  claim every i, obstacle in @obstacles { result.obstacles[i] == obstacle.with_trees(heights[i]) }

  obstacles = List.filled_by(heights.size, i => @obstacles[i].with_trees(heights[i]))
  Hop { link: @link, survey: @survey.with_trees(heights), obstacles, pairs: @pairs }
}

// How far the received signal is above the radio's threshold.
pub fn Hop.margin(self, pair: Pair, case: Case) -> Decibels {
  // Each gain and loss counts once.
  claim result
    == @link.radio.transmit_dbm
      - @link.radio.threshold_dbm
      + @link.tower_a.dish_gain_dbi
      - tower_loss(@link.tower_a, pair.a)
      + @link.tower_b.dish_gain_dbi
      - tower_loss(@link.tower_b, pair.b)
      - pair.span.free_space_loss
      - pair.span.air_loss(case)
      - @worst_diffraction(pair, case)

  // It never promises more signal than gets past any one obstacle.
  claim every obstacle in @obstacles {
    (result.units + diffraction_loss(obstacle, pair.beam, case.k_factor).units) * 10.power(10)
      <= exact_open_margin(@link, pair, case)
  }

  claim never panics

  @open_margin(pair, case) - @worst_diffraction(pair, case)
}

// The margin with nothing in the way.
pub fn Hop.open_margin(self, pair: Pair, case: Case) -> Decibels {
  gain = @link.tower_a.dish_gain_dbi + @link.tower_b.dish_gain_dbi
  on_towers = tower_loss(@link.tower_a, pair.a) + tower_loss(@link.tower_b, pair.b)
  on_path = pair.span.free_space_loss + pair.span.air_loss(case)
  @link.radio.transmit_dbm + gain - on_towers - on_path - @link.radio.threshold_dbm
}

// The same, in units of 1e-12 dB so that no product has to be rounded.
spec fn exact_open_margin(link: Link, pair: Pair, case: Case) -> Int {
  radio = link.radio.transmit_dbm.units - link.radio.threshold_dbm.units
  dishes = link.tower_a.dish_gain_dbi.units + link.tower_b.dish_gain_dbi.units
  fixed = link.tower_a.fixed_loss_db.units + link.tower_b.fixed_loss_db.units
  feeders = pair.a.units * link.tower_a.feeder_db_per_m.units
    + pair.b.units * link.tower_b.feeder_db_per_m.units
  air = pair.span.length.units * case.air_db_per_km.units
  (radio + dishes - fixed - pair.span.free_space_loss.units) * 10.power(10) - feeders * 1000 - air
}

fn Hop.worst_diffraction(self, pair: Pair, case: Case) -> Diffraction {
  claim every obstacle in @obstacles {
    diffraction_loss(obstacle, pair.beam, case.k_factor) <= result
  }

  claim any obstacle in @obstacles {
    diffraction_loss(obstacle, pair.beam, case.k_factor) == result
  }

  var worst: Diffraction = 0
  for obstacle in @obstacles {
    worst = max(worst, diffraction_loss(obstacle, pair.beam, case.k_factor))
  }

  worst
}

// The obstacle that's named for a case. Of several that tie, it's the one nearest tower A.
pub fn Hop.tightest(self, pair: Pair, case: Case) -> Obstacle {
  claim @obstacles.has(result)
  claim every other in @obstacles {
    not other.room(pair.beam, case).is_tighter_than(result.room(pair.beam, case))
  }

  claim every other in @obstacles {
    if other.point.distance < result.point.distance {
      result.room(pair.beam, case).is_tighter_than(other.room(pair.beam, case))
    }
  }

  // An obstructed case names a row that has too little room, and no row lacks more.
  claim if not @is_clear(pair, case) {
    spare = result.spare(pair.beam, case)
    spare < 0 and every other in @obstacles { spare <= other.spare(pair.beam, case) }
  }

  proof ranks_are_exact()
  @obstacles.min_by(obstacle => obstacle.room(pair.beam, case).rank())
    else panic("a survey has points")
}

// The case whose obstacle is the pair's limiting one. Of several that tie, it's the first.
pub fn Hop.tightest_case(self, pair: Pair) -> Case {
  // No obstacle is tighter than the limiting one, in any case.
  claim every case in @link.cases {
    every obstacle in @obstacles {
      not obstacle.room(pair.beam, case).is_tighter_than(@least_room(pair, result))
    }
  }

  claim any at, case in @link.cases {
    case == result and every earlier in @link.cases[..at] {
      @least_room(pair, result).is_tighter_than(@least_room(pair, earlier))
    }
  }

  claim if @passes(pair) and @obstacles.size > 2 {
    @has_least_share(pair, @tightest(pair, result), result)
  } by {
    tightest_has_least_share(self, pair, @tightest(pair, result), result)
  }

  proof ranks_are_exact()
  @link.cases.min_by(case => @least_room(pair, case).rank()) else panic("a link has cases")
}

// Whether the obstacle stands between the towers, and no row between them, in any case, has a
// smaller share of its zone to spare.
pub spec fn Hop.has_least_share(self, pair: Pair, obstacle: Obstacle, its_case: Case) -> Bool {
  obstacle.is_between_towers() and every case in @link.cases {
    every other in @obstacles {
      if other.is_between_towers() {
        obstacle.spare(pair.beam, its_case).units * other.zone_radius.units
          <= other.spare(pair.beam, case).units * obstacle.zone_radius.units
      }
    }
  }
}

proof fn tightest_has_least_share(hop: Hop, pair: Pair, tightest: Obstacle, its_case: Case) {
  require hop.passes(pair), hop.obstacles.size > 2
  require hop.obstacles.has(tightest), hop.link.cases.has(its_case)
  require every case in hop.link.cases {
    every other in hop.obstacles {
      not other.room(pair.beam, case).is_tighter_than(tightest.room(pair.beam, its_case))
    }
  }

  claim hop.has_least_share(pair, tightest, its_case)

  // A row between the towers is tighter than a tower's own row that has enough room.
  prove hop.obstacles[1].is_between_towers()
  prove tightest.is_between_towers()
}

fn Hop.least_room(self, pair: Pair, case: Case) -> Room {
  claim every obstacle in @obstacles { not obstacle.room(pair.beam, case).is_tighter_than(result) }
  claim any obstacle in @obstacles { result == obstacle.room(pair.beam, case) }

  @tightest(pair, case).room(pair.beam, case)
}

pub fn Hop.is_in_sight(self, pair: Pair, case: Case) -> Bool {
  // A beam that's clear is never shown as blocked, in place of its margin.
  claim if @is_clear(pair, case) { result }

  @obstacles.all(obstacle => obstacle.clearance(pair.beam, case.k_factor) >= 0)
}

pub fn Hop.is_clear(self, pair: Pair, case: Case) -> Bool {
  @obstacles.all(obstacle => obstacle.spare(pair.beam, case) >= 0)
}

pub fn Hop.has_signal(self, pair: Pair, case: Case) -> Bool {
  @margin(pair, case) >= case.min_margin_db
}

pub fn Hop.passes(self, pair: Pair) -> Bool {
  // Nothing but a lack of room or of signal fails a pair.
  claim result == every case in @link.cases {
    @margin(pair, case) >= case.min_margin_db
      and every obstacle in @obstacles { obstacle.spare(pair.beam, case) >= 0 }
  }

  // No number that the files allow can overflow.
  claim never panics

  @link.cases.all(case => @is_clear(pair, case) and @has_signal(pair, case))
}

// Whether the pair would fail even if this were the only obstacle.
pub fn Hop.fails_at(self, pair: Pair, obstacle: Obstacle) -> Bool {
  claim if result and @obstacles.has(obstacle) { not @passes(pair) }

  @link.cases.any(case => @fails_in(case, pair, obstacle))
}

pub fn Hop.fails_in(self, case: Case, pair: Pair, obstacle: Obstacle) -> Bool {
  margin = @open_margin(pair, case) - diffraction_loss(obstacle, pair.beam, case.k_factor)
  obstacle.spare(pair.beam, case) < 0 or margin < case.min_margin_db
}

// Losses by diffraction don't add up, so a pair that fails always fails at some one obstacle.
pub proof fn rows_fail_alone(hop: Hop, pair: Pair) {
  claim hop.passes(pair) == every obstacle in hop.obstacles { not hop.fails_at(pair, obstacle) }
}

// A pair that passes with growth passes on the same link and survey without it.
pub proof fn growth_never_helps(hop: Hop, plain: Hop, pair: Pair) {
  require plain.link == Link { ..hop.link, tree_growth_m: 0 }
  require plain.survey.points == hop.survey.points

  claim if hop.passes(pair) { plain.passes(pair) }

  prove every row, obstacle in hop.obstacles {
    plain.obstacles[row].zone_radius == obstacle.zone_radius
  } by {
    zones_are_unique(obstacle, plain.obstacles[row], hop.link.radio.frequency_ghz)
  }

  shorter_trees_pass(hop, plain, pair)
}

// Whether the hops differ only in their trees and their growth.
spec fn Hop.has_same_path(self, other: Hop) -> Bool {
  other.link == Link { ..@link, tree_growth_m: other.link.tree_growth_m }
    and other.obstacles.size == @obstacles.size
    and every row, obstacle in @obstacles {
      twin = other.obstacles[row]
      twin == Obstacle { ..obstacle.with_trees(twin.point.trees), growth: twin.growth }
    }
}

proof fn shorter_trees_pass(tall: Hop, short: Hop, pair: Pair) {
  require tall.has_same_path(short)
  require every row, obstacle in tall.obstacles {
    short.obstacles[row].grown_trees() <= obstacle.grown_trees()
  }

  claim if tall.passes(pair) { short.passes(pair) }

  prove every row, obstacle in tall.obstacles {
    if short.fails_at(pair, short.obstacles[row]) { tall.fails_at(pair, obstacle) }
  } by {
    shorter_tree_passes(tall, short, pair, obstacle, short.obstacles[row])
  }

  rows_fail_alone(tall, pair)
}

proof fn shorter_tree_passes(tall: Hop, short: Hop, pair: Pair, tree: Obstacle, twin: Obstacle) {
  require short.link == Link { ..tall.link, tree_growth_m: short.link.tree_growth_m }
  require twin == Obstacle { ..tree.with_trees(twin.point.trees), growth: twin.growth }
  require twin.grown_trees() <= tree.grown_trees()

  claim if short.fails_at(pair, twin) { tall.fails_at(pair, tree) }

  prove every case in tall.link.cases {
    tree.clearance(pair.beam, case.k_factor) <= twin.clearance(pair.beam, case.k_factor)
  }

  prove every case in tall.link.cases {
    diffraction_loss(twin, pair.beam, case.k_factor)
      <= diffraction_loss(tree, pair.beam, case.k_factor)
  }
}

// For each case, the tightest obstacle and the one that costs the most signal.
pub fn Hop.worst_obstacles(self, pair: Pair) -> List<Obstacle> {
  claim every obstacle in result { @obstacles.has(obstacle) }

  var worst = List<Obstacle>()
  for case in @link.cases {
    costliest = @obstacles.max_by(obstacle => diffraction_loss(obstacle, pair.beam, case.k_factor))
    worst.push(@tightest(pair, case))
    worst.push(costliest else panic("a survey has points"))
  }

  worst
}
