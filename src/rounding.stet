// Proves that rounding never makes a blocked beam look clear, from the survey's own figures to a
// pair that passes. Nothing here runs, and the statement uses none of the program's geometry.
import ./clearance { Beam, Obstacle, spec_earth_diameter_km }
import ./hops { Hop, Pair }
import ./links { Case, Gigahertz, Link }
import ./surveys { Row }

// The truth about one row. Lengths count parts of a millimetre, which can be as small as you like.
pub spec data Site {
  per_mm: Int,
  from_a: Int,
  to_b: Int,
  ground: Int,
  surveyed_trees: Int,
  trees: Int,  // once they have grown
  ground_at_a: Int,
  ground_at_b: Int,
  zone_radius: Int,
}

// Whether this could be the site of the row, which is one of the survey's rows.
pub spec fn Site.fits(self, row: Row, first: Row, last: Row, link: Link) -> Bool {
  path = link.length_m.units
  nearest = row.distance_m.nearest.units
  is_placed = if nearest == 0 or nearest == path {
    @from_a == nearest * @per_mm  // A tower's own row stands at that tower.
  } else {
    row.distance_m.brackets(@from_a, @per_mm)
  }

  // The true radius is seldom a fraction, so this allows every fraction up to it.
  is_in_zone = @zone_radius * @zone_radius * link.radio.frequency_ghz.units * path
    <= 299_792_458 * @from_a * @to_b

  growth = if @surveyed_trees > 0 { link.tree_growth_m.units * @per_mm } else { 0 }

  @per_mm > 0
    and @from_a + @to_b == path * @per_mm
    and is_placed
    and is_in_zone
    and row.ground_m.brackets(@ground, @per_mm)
    and row.trees_m.brackets(@surveyed_trees, @per_mm)
    and @trees == @surveyed_trees + growth
    and first.ground_m.brackets(@ground_at_a, @per_mm)
    and last.ground_m.brackets(@ground_at_b, @per_mm)
    and (nearest != 0 or @ground == @ground_at_a)
    and (nearest != path or @ground == @ground_at_b)
}

// Whether beam >= ground + trees + bulge + zone, with both sides multiplied by every denominator.
pub spec fn Site.is_clear(self, pair: Pair, case: Case) -> Bool {
  path = @from_a + @to_b
  diameter = spec_earth_diameter_km * case.k_factor.units * @per_mm
  million = 1_000_000
  dish_a = @ground_at_a + pair.a.units * @per_mm
  dish_b = @ground_at_b + pair.b.units * @per_mm
  centre = (dish_a * @to_b + dish_b * @from_a) * diameter * million
  solid = (@ground + @trees) * path * diameter * million
  bulge = @from_a * @to_b * path * million
  zone = @zone_radius * case.zone_fraction.units * path * diameter
  centre >= solid + bulge + zone
}

pub proof fn passing_pair_is_truly_clear(hop: Hop, pair: Pair, case: Case, at: Size, site: Site) {
  spec rows = hop.survey.rows

  require hop.pairs.has(pair), hop.passes(pair), hop.link.cases.has(case)
  require at < rows.size, site.fits(rows[at], rows[0], rows[rows.size - 1], hop.link)

  claim site.is_clear(pair, case)

  obstacle = hop.obstacles[at]
  prove obstacle.leaves_room(0, pair.beam, case.k_factor, case.zone_fraction)
  prove site.is_at(obstacle)
  prove pair.beam.at_a == rows[0].ground_m.down() + pair.a
  prove pair.beam.at_b == rows[rows.size - 1].ground_m.down() + pair.b
  prove pair.beam.at_a.units * site.per_mm <= site.ground_at_a + pair.a.units * site.per_mm
  prove pair.beam.at_b.units * site.per_mm <= site.ground_at_b + pair.b.units * site.per_mm
  prove site.trees <= obstacle.grown_trees().units * site.per_mm

  // At a tower the ground was rounded down, but the dish and the trees share it, so it cancels.
  if at == 0 {
    prove site.from_a == 0 and site.ground == site.ground_at_a
    prove pair.beam.at_a == obstacle.point.ground + pair.a
  } else if at == rows.size - 1 {
    prove site.to_b == 0 and site.ground == site.ground_at_b
    prove pair.beam.at_b == obstacle.point.ground + pair.b
  } else {
    prove 0 < obstacle.point.distance < hop.survey.length
    prove site.ground <= obstacle.point.ground.units * site.per_mm
  }

  headroom_is_no_less(site, obstacle, pair)
  distances_are_no_greater(site, obstacle)
  zone_is_no_wider(site, obstacle, hop.link.radio.frequency_ghz)
  terms_add_up(site, obstacle, pair, case)
}

// The rest is the proof, which compares the true terms with the rounded ones, one at a time.

spec fn Site.is_at(self, obstacle: Obstacle) -> Bool {
  @per_mm > 0
    and @from_a + @to_b == obstacle.length.units * @per_mm
    and obstacle.point.least_distance().units * @per_mm <= @from_a
    and @from_a <= obstacle.point.greatest_distance().units * @per_mm
}

// The beam's height above the trees on a flat earth, times the path's length.
spec fn Site.headroom(self, pair: Pair) -> Int {
  (@ground_at_a + pair.a.units * @per_mm - @ground - @trees) * @to_b
    + (@ground_at_b + pair.b.units * @per_mm - @ground - @trees) * @from_a
}

spec fn rounded_headroom(obstacle: Obstacle, beam: Beam) -> Int {
  point = obstacle.point
  rise = beam.at_b.units - beam.at_a.units
  (beam.at_a.units - point.ground.units - obstacle.grown_trees().units) * obstacle.length.units
    + min(rise * point.least_distance().units, rise * point.greatest_distance().units)
}

spec fn rounded_distances(obstacle: Obstacle) -> Int {
  point = obstacle.point
  point.greatest_distance().units * (obstacle.length.units - point.least_distance().units)
}

proof fn headroom_is_no_less(site: Site, obstacle: Obstacle, pair: Pair) {
  spec top = obstacle.point.ground.units + obstacle.grown_trees().units
  spec rounded_a = (pair.beam.at_a.units - top) * site.per_mm
  spec rounded_b = (pair.beam.at_b.units - top) * site.per_mm
  spec true_a = site.ground_at_a + pair.a.units * site.per_mm - site.ground - site.trees
  spec true_b = site.ground_at_b + pair.b.units * site.per_mm - site.ground - site.trees

  require site.is_at(obstacle)
  require site.to_b == 0 or rounded_a <= true_a
  require site.from_a == 0 or rounded_b <= true_b

  claim rounded_headroom(obstacle, pair.beam) * site.per_mm * site.per_mm <= site.headroom(pair)

  rise = (pair.beam.at_b.units - pair.beam.at_a.units) * site.per_mm
  if pair.beam.at_a <= pair.beam.at_b {
    mul_monotonic(obstacle.point.least_distance().units * site.per_mm, site.from_a, rise)
  } else {
    mul_monotonic(site.from_a, obstacle.point.greatest_distance().units * site.per_mm, -rise)
  }

  prove rounded_headroom(obstacle, pair.beam) * site.per_mm * site.per_mm
    <= rounded_a * site.to_b + rounded_b * site.from_a
}

proof fn distances_are_no_greater(site: Site, obstacle: Obstacle) {
  require site.is_at(obstacle)
  claim site.from_a * site.to_b <= rounded_distances(obstacle) * site.per_mm * site.per_mm

  from_a = obstacle.point.greatest_distance().units * site.per_mm
  to_b = (obstacle.length.units - obstacle.point.least_distance().units) * site.per_mm

  // Replace one factor with its bound, and then the other.
  mul_monotonic(site.from_a, from_a, site.to_b)
  mul_monotonic(site.to_b, to_b, from_a)
}

proof fn zone_is_no_wider(site: Site, obstacle: Obstacle, frequency: Gigahertz) {
  spec divisor = frequency.units * obstacle.length.units
  spec rounded = obstacle.zone_radius.units * site.per_mm

  require site.is_at(obstacle), obstacle.has_zone_of(frequency)
  require site.zone_radius * site.zone_radius * divisor <= 299_792_458 * site.from_a * site.to_b

  claim site.zone_radius <= rounded

  distances_are_no_greater(site, obstacle)
  roots_keep_order(site.zone_radius, rounded, divisor)
}

proof fn roots_keep_order(small: Int, large: Int, scale: Int) {
  require scale > 0, large >= 0, small * small * scale <= large * large * scale
  claim small <= large
}

proof fn terms_add_up(site: Site, obstacle: Obstacle, pair: Pair, case: Case) {
  spec headroom = rounded_headroom(obstacle, pair.beam)
  spec distances = rounded_distances(obstacle)
  spec radius = obstacle.zone_radius.units
  spec square = site.per_mm * site.per_mm

  require site.is_at(obstacle),
    obstacle.leaves_room(0, pair.beam, case.k_factor, case.zone_fraction)
  require headroom * square <= site.headroom(pair)
  require site.from_a * site.to_b <= distances * square
  require site.zone_radius <= radius * site.per_mm

  claim site.is_clear(pair, case)

  path = obstacle.length.units
  diameter = spec_earth_diameter_km * case.k_factor.units
  zone_weight = case.zone_fraction.units * path * diameter
  mul_monotonic(
    distances * path * 1_000_000 + radius * zone_weight,
    headroom * diameter * 1_000_000,
    square * site.per_mm,
  )
  mul_monotonic(headroom * square, site.headroom(pair), diameter * site.per_mm)
  mul_monotonic(site.from_a * site.to_b, distances * square, path * site.per_mm)
  mul_monotonic(site.zone_radius, radius * site.per_mm, zone_weight * site.per_mm * site.per_mm)
}
