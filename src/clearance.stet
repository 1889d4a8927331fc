// How much room a beam has above an obstacle, as in ITU-R P.530. Each length is rounded to the
// millimetre in the direction that leaves less room.
import ./libm { Libm }
import ./links { Case, Gigahertz, KFactor, ZoneFraction }
import ./rooms { Room }
import ./roots { is_root_rounded_up, root_rounded_up }
import ./surveys { Point }
import ./units { Distance, Growth, Height, Metres, PathLength, light_metres_per_second, wavelength }

const earth_radius_km = 6371

// Only claims and proofs use this. It isn't worked out from the radius, so that a slip in the
// code's figure fails a proof, and doesn't change what's proved.
pub const spec_earth_diameter_km = 12_742

// Of a dish, above sea level.
pub type Altitude = Metres where -500 <= it <= 10_000

// The straight line between the centres of the two dishes.
pub data Beam { at_a: Altitude, at_b: Altitude }

// The longest path at the lowest frequency has a radius of just under 500 m.
pub type ZoneRadius = Metres where 0 <= it <= 500

// A survey point, with the radius of the first Fresnel zone above it. The point's trees are as they
// were surveyed, before growth.
pub data Obstacle { point: Point, length: PathLength, zone_radius: ZoneRadius, growth: Growth }
  where point.is_on_path(length)

// The radius is sqrt(wavelength * d1 * d2 / length), rounded up. In millimetres, the wavelength is
// 299,792,458 over the frequency in millionths of a gigahertz.
pub spec fn Obstacle.has_zone_of(self, frequency: Gigahertz) -> Bool {
  near = @point.greatest_distance().units
  far = @length.units - @point.least_distance().units
  is_root_rounded_up(@zone_radius.units, 299_792_458 * near * far, frequency.units * @length.units)
}

pub spec fn Obstacle.is_between_towers(self) -> Bool { 0 < @point.distance < @length }

pub fn Obstacle.measure(
  point: Point,
  length: PathLength,
  frequency: Gigahertz,
  growth: Growth,
) -> Obstacle {
  require point.is_on_path(length)
  claim result.has_zone_of(frequency)

  var obstacle = Obstacle { point, length, zone_radius: 0, growth }
  obstacle.zone_radius = measure_zone(obstacle.from_a(), obstacle.to_b(), length, frequency)
  obstacle
}

fn measure_zone(
  from_a: Distance,
  to_b: Distance,
  path: PathLength,
  frequency: Gigahertz,
) -> Metres {
  estimate = Libm.sqrt(wavelength(frequency) * F64(from_a) * F64(to_b) / F64(path))
  root_rounded_up(
    estimate,
    i128(light_metres_per_second) * from_a.units * to_b.units,
    frequency.units * path.units,
  ) else panic("the C library's sqrt is right")
}

pub fn Obstacle.with_trees(self, trees: Height) -> Obstacle {
  Obstacle { ..self, point: Point { ..@point, trees } }
}

// Each is the furthest that the obstacle may be from that tower.
fn Obstacle.from_a(self) -> Distance { @point.greatest_distance() }
fn Obstacle.to_b(self) -> Distance { @length - @point.least_distance() }

// Bare ground doesn't grow.
pub fn Obstacle.grown_trees(self) -> Metres {
  if @point.trees > 0 { @point.trees + @growth } else { 0 }
}

fn Obstacle.top(self) -> Metres { @point.ground + @grown_trees() }

// How far the earth's curve lifts the obstacle above the chord between the towers.
fn Obstacle.earth_bulge(self, k_factor: KFactor) -> Metres {
  claim 0 <= result <= 8_000_000

  // Kilometres times millionths are millimetres.
  diameter = 2 * earth_radius_km * k_factor.units
  Metres.units((@from_a().units * @to_b().units).ceil_div(diameter))
}

// Of the places where the obstacle may stand, this is where the beam is lowest.
fn Beam.lowest_place(self, obstacle: Obstacle) -> Distance {
  if @at_a <= @at_b { obstacle.point.least_distance() } else { obstacle.point.greatest_distance() }
}

fn Beam.altitude_over(self, obstacle: Obstacle) -> Metres {
  claim min(@at_a, @at_b) <= result <= max(@at_a, @at_b)

  place = @lowest_place(obstacle)
  weighted = @at_a.units * (obstacle.length - place).units + @at_b.units * place.units
  Metres.units(weighted.floor_div(obstacle.length.units))
}

// From the top of the obstacle up to the centre of the beam. It's negative if the view is blocked.
pub fn Obstacle.clearance(self, beam: Beam, k_factor: KFactor) -> Metres {
  // It's never overstated, and is short by less than 2 mm.
  claim @leaves_room(result.units, beam, k_factor, 0)
  claim not @leaves_room(result.units + 2, beam, k_factor, 0)

  spec path = @length.units
  spec near = beam.lowest_place(self).units
  spec diameter = spec_earth_diameter_km * k_factor.units
  spec weighted = beam.at_a.units * (path - near) + beam.at_b.units * near
  proof rounding_scales(-weighted, path, -beam.altitude_over(self).units, diameter)
  proof rounding_scales(
    @from_a().units * @to_b().units,
    diameter,
    @earth_bulge(k_factor).units,
    path,
  )

  beam.altitude_over(self) - @top() - @earth_bulge(k_factor)
}

pub fn Obstacle.clear_zone(self, fraction: ZoneFraction) -> Metres {
  Metres.units((@zone_radius.units * fraction.units).ceil_div(1_000_000))
}

// The clearance beyond what the case needs. It's negative if the obstacle is inside the clear zone.
pub fn Obstacle.spare(self, beam: Beam, case: Case) -> Metres {
  // Rounding never makes a blocked beam look clear, and never refuses one with 3 mm to spare.
  claim if result >= 0 { @leaves_room(0, beam, case.k_factor, case.zone_fraction) }
  claim if @leaves_room(3, beam, case.k_factor, case.zone_fraction) { result >= 0 }

  // The figure itself, which picks the limiting obstacle, is as close.
  claim @leaves_room(result.units, beam, case.k_factor, case.zone_fraction)
  claim not @leaves_room(result.units + 3, beam, case.k_factor, case.zone_fraction)

  proof rounding_scales(
    @zone_radius.units * case.zone_fraction.units,
    1_000_000,
    @clear_zone(case.zone_fraction).units,
    @length.units * spec_earth_diameter_km * case.k_factor.units,
  )

  @clearance(beam, case.k_factor) - @clear_zone(case.zone_fraction)
}

pub fn Obstacle.room(self, beam: Beam, case: Case) -> Room {
  claim never panics

  Room { spare: @spare(beam, case), zone_radius: @zone_radius }
}

// Whether beam >= ground + grown trees + bulge + zone + extra, with nothing rounded. Each term is
// in millimetres, at its worst for where the obstacle may stand, and both sides are multiplied by
// all three denominators.
pub spec fn Obstacle.leaves_room(
  self,
  extra_mm: Int,
  beam: Beam,
  k_factor: KFactor,
  fraction: ZoneFraction,
) -> Bool {
  path = @length.units
  least = @point.least_distance().units
  greatest = @point.greatest_distance().units
  diameter = spec_earth_diameter_km * k_factor.units
  million = 1_000_000
  rise = beam.at_b.units - beam.at_a.units
  centre = (beam.at_a.units * path + min(rise * least, rise * greatest)) * diameter * million
  trees = @point.trees.units + (if @point.trees == 0 { 0 } else { @growth.units })
  solid = (@point.ground.units + trees + extra_mm) * path * diameter * million
  bulge = greatest * (path - least) * path * million
  zone = @zone_radius.units * fraction.units * path * diameter
  centre >= solid + bulge + zone
}

// The bounds on a quotient that's rounded up still hold over a larger common denominator.
proof fn rounding_scales(dividend: Int, divisor: Int, quotient: Int, scale: Int) {
  require scale > 0, (quotient - 1) * divisor < dividend <= quotient * divisor
  claim (quotient - 1) * divisor * scale < dividend * scale <= quotient * divisor * scale
}

pub proof fn zones_are_unique(one: Obstacle, other: Obstacle, frequency: Gigahertz) {
  require one.point == other.point, one.length == other.length
  require one.has_zone_of(frequency), other.has_zone_of(frequency)

  claim one.zone_radius == other.zone_radius
}
