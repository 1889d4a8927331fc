// Wooded paths that the tests of the cuts and of the report share.
import ./cuts { Cut }
import ./hops { Hop }
import ./links { Case, Link }
import ./samples
import ./surveys { Survey }
import ./units { Decibels, Factor, Growth, Metres }

// Each row has a distance, the ground, the trees and the height to keep. The towers stand on ground
// that's 100 m up, and the rows that fill the gaps are too low to matter.
pub fn wooded_hop(take link: Link, rows: Str) -> Hop {
  given = samples.overlay("0,100,0,\n10000,100,0,", rows)
  source = "distance_m,ground_m,trees_m,keep_m\n"
    + samples.fill_path(10_000, steps: 20, ground: samples.low_ground, rows: given)
  survey = Survey.read(source, link.length_m, reads_keep: true)
  Hop.measure(link, survey)
}

// Halfway, this link has room for a tree of 9.379 m.
pub fn level_link() -> Link { samples.link([20], [20]) }

// A test that takes a Wood is run on generated links and surveys.
type Dial = Int where 0 <= it <= 9
data Stand { ground: Dial, trees: Dial, keep: Dial }
data Weather { k: Dial, zone: Dial, margin: Dial }

pub data Wood {
  stands: [Stand; 5],
  a: [Dial; 3],
  b: [Dial; 3],
  feeder: Dial,
  weathers: [Weather; 2],
}

fn Wood.link(self) -> Link {
  var link = samples.link(@a.map(n => Metres(8 + n)), @b.map(n => Metres(8 + n)))
  link.tower_a.feeder_db_per_m = Factor.units(100_000 * @feeder)
  link.cases = @weathers.map(weather => {
    case =
      samples.case(Factor.units(300_000 * (2 + weather.k)), Factor.units(90_000 * weather.zone))
    Case { ..case, min_margin_db: Decibels(13 + weather.margin) }
  })

  link
}

// Reads the survey afresh, with its trees raised by hand and then the cuts written into it.
pub fn Wood.hop(self, growth: Growth, cuts: [Cut] = [], raise: Growth = 0) -> Hop {
  var rows = ""
  for i, stand in @stands {
    distance = Metres(2500 * i)
    cut = cuts.first_where(cut => cut.point.distance == distance)
    standing = Metres.units(2025 * stand.trees) + (if stand.trees > 0 { raise } else { 0 })
    trees = cut?.to else standing
    rows.add("{distance},{100 + stand.ground / 2},{trees},{Metres.units(675 * stand.keep)}\n")
  }

  wooded_hop(Link { ..@link(), tree_growth_m: growth }, rows)
}
