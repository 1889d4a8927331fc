// Inputs that the tests of several modules share.
import ./links { Case, KFactor, Mounts, Tower, ZoneFraction }

const link_bytes: [u8] = embed "../example/link.json"
const survey_bytes: [u8] = embed "../example/survey.csv"

pub fn link_json() -> Text { link_bytes.utf8_lossy() }
pub fn survey_csv() -> Text { survey_bytes.utf8_lossy() }

// A case that's only about clearance.
pub fn case(k_factor: KFactor, zone_fraction: ZoneFraction) -> Case {
  Case { name: "k {k_factor}", k_factor, zone_fraction, air_db_per_km: 0, min_margin_db: 0 }
}

// A tower that loses nothing.
pub fn tower(take free_mounts_m: Mounts) -> Tower {
  Tower { name: "mast", free_mounts_m, dish_gain_dbi: 30, fixed_loss_db: 0, feeder_db_per_m: 0 }
}
