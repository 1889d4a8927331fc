// How much room a beam has above an obstacle, as in ITU-R P.530. Each length is rounded to the
// millimetre in the direction that leaves less room.
import ./libm { Libm }
import ./links { Case, Gigahertz, KFactor, ZoneFraction }
import ./surveys { Point }
import ./units { Distance, Metres, PathLength, wavelength }

const earth_radius_km = 6371

// Of a dish, above sea level.
pub type Altitude = Metres where -500 <= it <= 10_000

// The straight line between the centres of the two dishes.
pub data Beam { at_a: Altitude, at_b: Altitude }

// The longest path at the lowest frequency has a radius of just under 500 m.
pub type ZoneRadius = Metres where 0 <= it <= 500

// A survey point, with the radius of the first Fresnel zone above it.
pub data Obstacle { point: Point, length: PathLength, zone_radius: ZoneRadius }
  where point.distance <= length

pub fn Obstacle.measure(point: Point, length: PathLength, frequency: Gigahertz) -> Obstacle {
  require point.distance <= length

  from_a = F64(point.distance)
  to_b = F64(length - point.distance)
  radius = Libm.sqrt(wavelength(frequency) * from_a * to_b / F64(length))
  zone_radius = Metres.from_float(radius, :ceiling) else panic("a zone's radius is under 500 m")
  Obstacle { point, length, zone_radius }
}

fn Obstacle.from_a(self) -> Distance { @point.distance }
fn Obstacle.to_b(self) -> Distance { @length - @point.distance }
fn Obstacle.top(self) -> Altitude { @point.ground + @point.trees }

// How far the earth's curve lifts the obstacle above the chord between the towers.
fn Obstacle.earth_bulge(self, k_factor: KFactor) -> Metres {
  // Kilometres times millionths are millimetres.
  diameter = 2 * earth_radius_km * k_factor.units
  Metres.units((@from_a().units * @to_b().units).ceil_div(diameter))
}

fn Beam.altitude_over(self, obstacle: Obstacle) -> Metres {
  weighted = @at_a.units * obstacle.to_b().units + @at_b.units * obstacle.from_a().units
  Metres.units(weighted.floor_div(obstacle.length.units))
}

// From the top of the obstacle up to the centre of the beam. It's negative if the view is blocked.
pub fn Obstacle.clearance(self, beam: Beam, k_factor: KFactor) -> Metres {
  beam.altitude_over(self) - @top() - @earth_bulge(k_factor)
}

pub fn Obstacle.clear_zone(self, fraction: ZoneFraction) -> Metres {
  Metres.units((@zone_radius.units * fraction.units).ceil_div(1_000_000))
}

// The clearance beyond what the case needs. It's negative if the obstacle is inside the clear zone.
pub fn Obstacle.spare(self, beam: Beam, case: Case) -> Metres {
  @clearance(beam, case.k_factor) - @clear_zone(case.zone_fraction)
}
