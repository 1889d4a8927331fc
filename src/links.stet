// The link file: two towers, the radio that both of them use, and the atmospheric cases to check.
import json { Json }
import ./units { Decibels, Distance, Factor, Growth, Height, Metres, PathLength }

pub type Name = Text where not it.is_blank(), "can't be blank"
pub type Gigahertz = Factor where 0.3 <= it <= 300  // This is the microwave band.
pub type Power = Decibels where -1000 <= it <= 1000
pub type Gain = Decibels where -1000 <= it <= 1000
pub type Allowance = Decibels where 0 <= it <= 1000
pub type LossRate = Factor where 0 <= it <= 1000
pub type KFactor = Factor where 0.01 <= it <= 1_000_000
pub type ZoneFraction = Factor where 0 <= it <= 10
pub type MaxGap = Metres where it >= 0  // One that's too large gives way to the ceiling.
pub type Mounts = List<Height> where it.size > 0, "needs at least one free position"

// With no cases, every pair would pass them all.
pub type Cases = List<Case> where it.size > 0, "needs at least one case"

pub data Link is Json {
  length_m: PathLength,
  max_gap_m: MaxGap?,
  tree_growth_m: Growth = 0,
  tower_a: Tower,
  tower_b: Tower,
  radio: Radio,
  cases: Cases,
}

pub data Tower {
  name: Name,
  free_mounts_m: Mounts,
  dish_gain_dbi: Gain,
  fixed_loss_db: Allowance,
  feeder_db_per_m: LossRate,
}

pub data Radio { frequency_ghz: Gigahertz, transmit_dbm: Power, threshold_dbm: Power }

pub data Case {
  name: Name,
  k_factor: KFactor,  // The air bends the beam as if the earth's radius were multiplied by this.
  zone_fraction: ZoneFraction,  // This much of the first Fresnel zone's radius has to be clear.
  air_db_per_km: LossRate,
  min_margin_db: Allowance,
}

// Unknown fields are refused, so that a misspelled one can't go unnoticed.
pub fn Link.read(source: Str) -> Link { json.decode_strict<Link>(source) }

// The most that a link file can allow between survey rows. It shrinks with a short path, which
// could otherwise be approved with no rows but those at its towers.
fn Link.gap_ceiling(self) -> Distance { min(500, Metres.units(@length_m.units / 20)) }

pub fn Link.is_max_gap_over_ceiling(self) -> Bool {
  @max_gap_m is some(asked) and asked > @gap_ceiling()
}

// The longest stretch that may go unsurveyed.
pub fn Link.gap_limit(self) -> Distance {
  // It's the longest that's within what was asked for, 500 m and a twentieth of the path.
  spec asked = @max_gap_m else 100
  claim result <= asked and result <= 500 and result * 20 <= @length_m
  claim result == asked or result == 500 or (result.units + 1) * 20 > @length_m.units

  min(@max_gap_m else 100, @gap_ceiling())
}
