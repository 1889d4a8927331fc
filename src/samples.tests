// Inputs that the tests of several modules share.
import ./figures { Figure }
import ./hops { Hop }
import ./links { Case, KFactor, Link, Mounts, Radio, Tower, ZoneFraction }
import ./surveys { Survey }
import ./units { Elevation, Metres, PathLength }

const link_bytes: [u8] = embed "../example/link.json"
const survey_bytes: [u8] = embed "../example/survey.csv"
const report_bytes: [u8] = embed "../example/report.txt"

pub fn link_json() -> Text { link_bytes.utf8_lossy() }
pub fn survey_csv() -> Text { survey_bytes.utf8_lossy() }
pub fn report_text() -> Text { report_bytes.utf8_lossy() }

// Adds tree_growth_m, with any JSON for its value, to a link file that has max_gap_m.
pub fn growing(link_file: Str, value: Str) -> Text {
  link_file.replace(`"max_gap_m"`, `"tree_growth_m": ` + value + `, "max_gap_m"`)
}

// A case that's only about clearance.
pub fn case(k_factor: KFactor, zone_fraction: ZoneFraction) -> Case {
  Case { name: "k {k_factor}", k_factor, zone_fraction, air_db_per_km: 0, min_margin_db: 0 }
}

// A tower that loses nothing.
pub fn tower(take free_mounts_m: Mounts) -> Tower {
  Tower { name: "mast", free_mounts_m, dish_gain_dbi: 30, fixed_loss_db: 0, feeder_db_per_m: 0 }
}

// 10 km at 10 GHz, which loses 132.45 dB in free space and so has a margin of 27.55 dB. Halfway,
// the earth's bulge is 1.963 m and the zone's radius is 8.658 m.
pub fn link(take mounts_a: Mounts, take mounts_b: Mounts) -> Link {
  Link {
    length_m: 10_000,
    max_gap_m: 500,
    tower_a: tower(mounts_a),
    tower_b: tower(mounts_b),
    radio: Radio { frequency_ghz: 10, transmit_dbm: 20, threshold_dbm: -80 },
    cases: [case(1, 1)],
  }
}

// Over this, that link's beam has to be 20.621 m up halfway.
pub const plain_with_tree = "0,100,0,\n5000,100,10,tree\n10000,100,0,"

pub const header = "distance_m,ground_m,trees_m,name\n"

pub fn hop(take over: Link, rows: Str = plain_with_tree) -> Hop {
  survey = Survey.read(header + rows, over.length_m)
  Hop.measure(over, survey)
}

// The same with no large gap. Each fortieth of the path that has no row gets a low one.
pub fn full_hop(take over: Link, rows: Str = plain_with_tree) -> Hop {
  hop(over, fill_path(over.length_m, steps: 40, ground: low_ground, rows: rows))
}

// This is too low to be in any beam's way.
pub const low_ground: Elevation = -500

// The given rows, with one of bare ground at each of the path's equal steps that has none.
pub fn fill_path(length: PathLength, steps: Size, ground: Elevation, rows: Str) -> Text {
  bare = List.filled_by(steps + 1, i => {
    distance = Metres.units(length.units * i / steps)
    "{distance.text().without_trailing_zeros()},{ground},0,"
  })

  overlay(bare.join("\n"), rows)
}

// Both sets of rows, in order. Where two have the same distance, the one from `top` is kept.
pub fn overlay(base: Str, top: Str) -> Text {
  var by_distance = Map<Metres, Text>()
  for row in base.lines() + top.lines() {
    distance = Figure.read(row.cut(',').0) else panic("a row begins with its distance")
    by_distance[distance.nearest] = row
  }

  by_distance.entry_list().sorted_by(row => row.key).map(row => row.value).join("\n")
}
