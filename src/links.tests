import ./samples

fn refusal_of(source: Str) -> Text {
  _ = Link.read(source) catch e { return "{e}" }
  "accepted"
}

// Each returns the message for the example's link file with one part of it changed.
fn refusal(from: Str, to: Str) -> Text { refusal_of(samples.link_json().replace(from, to)) }
fn growth_refusal(value: Str) -> Text { refusal_of(samples.growing(samples.link_json(), value)) }

test "numbers are read exactly" {
  link = Link.read(samples.link_json())
  expect link.tower_b.free_mounts_m == [15, 21, 27, 33, 42]
  expect link.radio == Radio { frequency_ghz: 7.5, transmit_dbm: 24, threshold_dbm: -72 }
  expect link.cases[0].k_factor == 1.333
}

test "the gap limit is 100 m unless the file sets one" {
  expect Link.read(samples.link_json()).gap_limit() == 500
  expect Link.read(samples.link_json().replace(`"max_gap_m": 500,`, "")).gap_limit() == 100
}

test "a short path's default gap limit is a twentieth of its length" {
  expect Link { ..samples.link([1], [1]), length_m: 300, max_gap_m: none }.gap_limit() == 15
}

test "the gap limit is at most 500 m, and a twentieth of the path rounded down" {
  link = Link { ..samples.link([1], [1]), max_gap_m: each(500, 500.001, 50_000) }
  expect Link { ..link, length_m: 50_000 }.gap_limit() == 500
  expect Link { ..link, length_m: 9999.999 }.gap_limit() == 499.999
  expect Link { ..link, length_m: 1 }.gap_limit() == 0.05
}

test "max_gap_m may be longer than any path, but not negative" {
  example = `"max_gap_m": 500`
  number = each("0", "1000000", "1000000.001", "999999999999")
  expect refusal(example, `"max_gap_m": ` + number) == "accepted"
  expect refusal(example, `"max_gap_m": -0.001`) == `"max_gap_m": must be at least 0`
}

test "tree_growth_m is 0 to 100 m, with up to three places, and is 0 if it's absent" {
  expect Link.read(samples.link_json()).tree_growth_m == 0
  expect growth_refusal(each("0", "0.001", "100")) == "accepted"
  expect growth_refusal(each("-1", "-0.001", "100.001")) == `"tree_growth_m": must be 0 to 100`
  expect growth_refusal("2.0001") == `"tree_growth_m": must have at most 3 digits after the point`
}

test "a tree_growth_m that isn't a number of metres is refused by name" {
  expect growth_refusal(each("null", "true", `"tall"`, "[2]", "1e30")).contains("tree_growth_m")
}

test "a file may begin with a byte-order mark" {
  expect Link.read("\u{feff}{samples.link_json()}").length_m == 12_000
}

expect refusal("7.5", "7500") == `"radio.frequency_ghz": must be 0.3 to 300`
expect refusal("[18,", "[-18,") == `"tower_a.free_mounts_m[0]": must be 0 to 1000`

expect refusal("[18,", "[18.0001,")
  == `"tower_a.free_mounts_m[0]": must have at most 3 digits after the point`

expect refusal("[18, 24, 30, 36, 45]", "[]")
  == `"tower_a.free_mounts_m": needs at least one free position`

expect refusal(`"k_factor": 0.5`, `"k_factor": 0`) == `"cases[1].k_factor": must be 0.01 to 1000000`
expect refusal("0.6", "60") == `"cases[1].zone_fraction": must be 0 to 10`
expect refusal("1.5", "-1.5") == `"cases[2].air_db_per_km": must be 0 to 1000`
expect refusal("Ijaye", " ") == `"tower_b.name": can't be blank`

expect refusal("max_gap_m", "max_gap")
  == `line 3: max_gap isn't allowed here. Did you mean max_gap_m?`

test "a link with no atmospheric cases is refused" {
  (start, _) = samples.link_json().cut_text(`"cases"`)
  expect Link.read(start + `"cases": []}`) fails json.Error { path: "cases", .. }
}

test "a number may be at either end of its range, but not beyond it" {
  (field, example, too_low, lowest, highest, too_high) = each(
    ("length_m", "12000", "0.999", "1", "1000000", "1000000.001"),
    ("dish_gain_dbi", "36.5", "-1000.01", "-1000", "1000", "1000.01"),
    ("fixed_loss_db", "1", "-0.01", "0", "1000", "1000.01"),
    ("feeder_db_per_m", "0.05", "-0.000001", "0", "1000", "1000.000001"),
    ("frequency_ghz", "7.5", "0.299999", "0.3", "300", "300.000001"),
    ("transmit_dbm", "24", "-1000.01", "-1000", "1000", "1000.01"),
    ("threshold_dbm", "-72", "-1000.01", "-1000", "1000", "1000.01"),
    ("k_factor", "0.5", "0.009999", "0.01", "1000000", "1000000.000001"),
    ("zone_fraction", "0.6", "-0.000001", "0", "10", "10.000001"),
    ("air_db_per_km", "1.5", "-0.000001", "0", "1000", "1000.000001"),
    ("min_margin_db", "30", "-0.01", "0", "1000", "1000.01"),
  )
  key = "\"{field}\": "
  for number in [lowest, highest] { expect refusal(key + example, key + number) == "accepted" }
  for number in [too_low, too_high] {
    expect refusal(key + example, key + number)
      .ends_with("{field}\": must be {lowest} to {highest}")
  }
}
