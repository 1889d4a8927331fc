// Link files and surveys for the tests in this folder.
import ../samples
import ../units { Elevation, Metres }

// The example's link, with no mount above 30 m at Moniya and these at Ijaye.
pub fn low_link(ijaye: [Int]) -> Text {
  samples.link_json()
    .replace("[18, 24, 30, 36, 45]", "[18, 24, 30]")
    .replace("[15, 21, 27, 33, 42]", "{ijaye}")
}

// The example's survey, apart from the given rows.
pub fn survey_with(rows: [Str]) -> Text {
  samples.header
    + samples.overlay(samples.survey_csv().trim_prefix(samples.header), rows.join("\n"))
}

// The same with a last column, keep_m, that's blank in the other rows.
pub fn survey_keeping(rows: [Str]) -> Text {
  others = samples.survey_csv().trim_prefix(samples.header).replace("\n", ",\n")
  samples.header.replace("\n", ",keep_m\n") + samples.overlay(others, rows.join("\n"))
}

pub fn wooded_survey() -> Text {
  survey_with([
    "2500,231,24,",
    "3000,236,22.45,teak plantation",
    "3500,229,23,",
    "9500,221,38,iroko tree",
  ])
}

pub fn west_to_east(path_fields: Str, west: [Int], east: [Int], cases: [Text]) -> Text {
  """
    \{{path_fields}, "tower_a": {tower_json("West", west)}, "tower_b": {tower_json("East", east)},
     "radio": \{"frequency_ghz": 7.5, "transmit_dbm": 24, "threshold_dbm": -75},
     "cases": [{cases.join(", ")}]}
    """
}

fn tower_json(name: Str, mounts: [Int]) -> Text {
  """
    \{"name": "{name}", "free_mounts_m": {mounts},
     "dish_gain_dbi": 40, "fixed_loss_db": 1, "feeder_db_per_m": 0}
    """
}

pub fn case_json(name: Str, k_factor: Str = "1.333", zone_fraction: Str = "1") -> Text {
  """
    \{"name": "{name}", "k_factor": {k_factor}, "zone_fraction": {zone_fraction},
     "air_db_per_km": 0.01, "min_margin_db": 20}
    """
}

// Bare ground with a row at each step, apart from the given rows.
pub fn level_survey(length: Int, step: Int, ground: Elevation, rows: [Str]) -> Text {
  samples.header + samples.fill_path(Metres(length), length / step, ground, rows.join("\n"))
}
