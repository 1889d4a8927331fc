// What the signal loses between one radio and the other. Each loss is rounded up.
import math { pi }
import ./clearance { Beam, Obstacle }
import ./libm { Libm }
import ./links { Case, Gigahertz, KFactor, Tower }
import ./roots { is_root_rounded_up, root_rounded_up }
import ./units { Decibels, Height, Metres, PathLength, is_rounded_up, wavelength }

const grazing_loss: Decibels = 10

// The straight distance between two dishes, and what the signal loses by spreading out over it.
pub data Span {
  length: Metres where 1 <= it <= 1_001_000,
  free_space_loss: Decibels where 0 <= it <= 250,
}

// The length is the distance between the beam's ends, rounded up.
pub spec fn Span.has_length_of(self, path: PathLength, beam: Beam) -> Bool {
  rise = beam.at_b.units - beam.at_a.units
  is_root_rounded_up(@length.units, path.units * path.units + rise * rise, 1)
}

// The loss is that of ITU-R P.525.
pub fn Span.measure(path: PathLength, beam: Beam, frequency: Gigahertz) -> Span {
  claim result.has_length_of(path, beam)

  rise = beam.at_b - beam.at_a
  length = Libm.hypot(F64(path), F64(rise))
  loss = 20.0 * Libm.log10(4.0 * pi * length / wavelength(frequency))
  Span {
    length: root_rounded_up(length, path.units * path.units + rise.units * rise.units, 1)
      else panic("the C library's hypot is right"),
    free_space_loss: Decibels.from_float(loss, :ceiling) else panic("the loss is under 250 dB"),
  }
}

pub fn Span.air_loss(self, case: Case) -> Decibels {
  claim is_rounded_up(result.units, 100 * @length.units * case.air_db_per_km.units, 10.power(12))

  // Millimetres times millionths of a dB per kilometre are 1e-12 dB.
  Decibels.units((@length.units * case.air_db_per_km.units).ceil_div(10_000_000_000))
}

// The feeder runs from the ground up to the dish, so a higher dish can get a weaker signal.
pub fn tower_loss(tower: Tower, mount: Height) -> Decibels {
  claim is_rounded_up(
    result.units - tower.fixed_loss_db.units,
    100 * mount.units * tower.feeder_db_per_m.units,
    10.power(9),
  )

  // Millimetres times millionths of a dB per metre are 1e-9 dB.
  feeder = Decibels.units((mount.units * tower.feeder_db_per_m.units).ceil_div(10_000_000))
  tower.fixed_loss_db + feeder
}

// This allows for a beam that's 10,000 km underground, where the zone's radius is 1 mm.
pub type Diffraction = Decibels where 0 <= it <= 200_000_000_010

// ITU-R P.530's estimate for average terrain: 10 dB for a beam that grazes the obstacle, falling to
// nothing once half of the zone's radius is clear.
pub fn diffraction_loss(obstacle: Obstacle, beam: Beam, k_factor: KFactor) -> Diffraction {
  // It's 10 - 20 * clearance / radius if that's positive, and nothing where the zone has no width.
  spec zone = obstacle.zone_radius.units
  spec loss_times_zone = 10 * zone - 20 * obstacle.clearance(beam, k_factor).units
  claim if zone > 0 and loss_times_zone > 0 {
    is_rounded_up(result.units, 100 * loss_times_zone, zone)
  } else {
    result == 0
  }

  radius = obstacle.zone_radius
  shortfall = radius - obstacle.clearance(beam, k_factor) * 2
  if radius == 0 or shortfall <= 0 { return 0 }
  Decibels.units((grazing_loss.units * shortfall.units).ceil_div(radius.units))
}

// The least clearance at which the obstacle's diffraction costs no more than `budget`.
pub fn clearance_for_loss(obstacle: Obstacle, budget: Decibels) -> Metres {
  claim every beam: Beam {
    every k_factor: KFactor {
      if budget >= 0 and obstacle.zone_radius > 0 {
        (diffraction_loss(obstacle, beam, k_factor) <= budget)
          == (obstacle.clearance(beam, k_factor) >= result)
      }
    }
  }

  to_save = grazing_loss - budget
  Metres.units((obstacle.zone_radius.units * to_save.units).ceil_div(2 * grazing_loss.units))
}
