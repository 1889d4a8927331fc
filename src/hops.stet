// A hop is a link laid over its survey. All that the C library works out is measured once, as the
// hop is made, so judging a pair of mounts needs only exact arithmetic.
part hops/judging, hops/tightest, proofs/hops

import ./clearance { Beam, Obstacle, zones_are_unique }
import ./links { Case, Link }
import ./losses { Diffraction, Span, diffraction_loss, tower_loss }
import ./rooms { Room, ranks_are_exact }
import ./surveys { Survey }
import ./units { Decibels, Height }

// A mount on tower A, one on tower B, and the beam between them.
pub data Pair { a: Height, b: Height, beam: Beam, span: Span }

fn Pair.measure(link: Link, survey: Survey, a: Height, b: Height) -> Pair {
  beam = Beam { at_a: survey.ground_at_a() + a, at_b: survey.ground_at_b() + b }
  Pair { a, b, beam, span: Span.measure(survey.length, beam, link.radio.frequency_ghz) }
}

pub type Hop {
  pub readonly link: Link,
  pub readonly survey: Survey,
  pub readonly obstacles: List<Obstacle>,
  pub readonly pairs: List<Pair>,
}
  // The survey is of the whole link, so it doesn't stop short of tower B.
  claim @survey.length == @link.length_m

  // The pairs are those of the free mounts: no others, and none left out.
  claim every pair in @pairs { is_on_free_mounts(pair, @link, @survey) }
  claim every a in @link.tower_a.free_mounts_m {
    every b in @link.tower_b.free_mounts_m {
      any pair in @pairs { pair.a == a and pair.b == b }
    }
  }

  // Every surveyed point is an obstacle.
  claim @obstacles.size == @survey.points.size
  claim every i, obstacle in @obstacles {
    obstacle.point == @survey.points[i] and obstacle.length == @survey.length
  }

  // Each grows by the link's figure.
  claim every obstacle in @obstacles { obstacle.growth == @link.tree_growth_m }

  // Each zone is that of the link's radio, and each span that of its own pair.
  claim every obstacle in @obstacles { obstacle.has_zone_of(@link.radio.frequency_ghz) }
  claim every pair in @pairs { pair.span.has_length_of(@survey.length, pair.beam) }

  // Only a tower's own row has a zone with no width.
  claim every obstacle in @obstacles { (obstacle.zone_radius > 0) == obstacle.is_between_towers() }

pub spec fn is_on_free_mounts(pair: Pair, link: Link, survey: Survey) -> Bool {
  link.tower_a.free_mounts_m.has(pair.a)
    and link.tower_b.free_mounts_m.has(pair.b)
    and pair.beam.at_a == survey.points[0].ground + pair.a
    and pair.beam.at_b == survey.points[survey.points.size - 1].ground + pair.b
}

pub fn Hop.measure(take link: Link, take survey: Survey) -> Hop {
  proved require survey.length == link.length_m
  claim result.link == old link and result.survey == old survey

  obstacles = measure_obstacles(link, survey)
  pairs = measure_pairs(link, survey)
  Hop { link, survey, obstacles, pairs }
}

fn measure_obstacles(link: Link, survey: Survey) -> List<Obstacle> {
  survey.points.map(
    point => Obstacle.measure(point, survey.length, link.radio.frequency_ghz, link.tree_growth_m)
  )
}

fn measure_pairs(link: Link, survey: Survey) -> List<Pair> {
  var pairs = List<Pair>()
  for a in link.tower_a.free_mounts_m {
    for b in link.tower_b.free_mounts_m { pairs.push(Pair.measure(link, survey, a, b)) }
  }

  pairs
}

// The hop once its trees have these heights before growth. That changes nothing that was measured.
pub fn Hop.with_trees(self, heights: [Height]) -> Hop {
  require heights.size == @obstacles.size
  claim result.link == @link and result.pairs == @pairs and result.obstacles.size == @obstacles.size
  claim every i, obstacle in @obstacles { result.obstacles[i] == obstacle.with_trees(heights[i]) }

  obstacles = List.filled_by(heights.size, i => @obstacles[i].with_trees(heights[i]))
  Hop { link: @link, survey: @survey.with_trees(heights), obstacles, pairs: @pairs }
}
