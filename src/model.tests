// Compares the program with a slow model, in floats and from the textbook's formulas, on generated
// links. The model calls none of the program's code, and doesn't use the C library.
import ./links { Case, Link, Radio, Tower }
import ./samples
import ./units { Factor, Metres }
import ./verdicts

type Dial = Int where 0 <= it <= 9
data Spot { ground: Dial, trees: Dial }
data Mast { mounts: [Dial; 4], gain: Dial, feeder: Dial }
data Weather { k: Dial, zone: Dial, rain: Dial, margin: Dial }

// The spots are evenly spaced from tower A to tower B.
data World {
  step: Dial,
  band: Dial,
  spots: [Spot; 6],
  a: Mast,
  b: Mast,
  weathers: [Weather; 2],
  growth: Dial,
}

fn World.step_m(self) -> Int { 300 + 200 * @step }
fn World.ghz(self) -> Int { 5 + 2 * @band }
fn Spot.ground_m(self) -> Int { 2 * @ground - 5 }
fn mount_m(mount: Dial) -> Int { 12 + 5 * mount }

fn Mast.tower(self) -> Tower {
  Tower {
    name: "mast",
    free_mounts_m: @mounts.map(mount => Metres(mount_m(mount))),
    dish_gain_dbi: units.Decibels(30 + @gain),
    fixed_loss_db: 1,
    feeder_db_per_m: Factor.units(30_000 * @feeder),
  }
}

fn Weather.case(self) -> Case {
  Case {
    name: "weather",
    k_factor: Factor.units(400_000 + 150_000 * @k),
    zone_fraction: Factor.units(125_000 * @zone),
    air_db_per_km: Factor.units(100_000 * @rain),
    min_margin_db: units.Decibels(3 * @margin),
  }
}

fn World.link(self) -> Link {
  Link {
    length_m: Metres(5 * @step_m()),
    max_gap_m: 500,
    tree_growth_m: Metres.units(500 * @growth),
    tower_a: @a.tower(),
    tower_b: @b.tower(),
    radio: Radio { frequency_ghz: Factor(@ghz()), transmit_dbm: 20, threshold_dbm: -80 },
    cases: @weathers.map(weather => weather.case()),
  }
}

fn World.survey_rows(self) -> Text {
  var rows = ""
  for i, spot in @spots {
    rows.add("{i * @step_m()},{spot.ground_m()},{spot.trees},\n")
  }

  rows
}

data Estimate { spare_m: F64, margin_db: F64, share: F64 = 0.0 }

fn World.estimate(self, a: F64, b: F64, case: Case) -> Estimate {
  path = F64(5 * @step_m())
  dish_a = F64(@spots[0].ground_m()) + a
  rise = F64(@spots[5].ground_m()) + b - dish_a
  var spare_m = F64.infinity(), share = F64.infinity(), diffraction = 0.0
  for i, spot in @spots {
    near = F64(i * @step_m())
    far = path - near
    bulge = near * far / (12_742_000.0 * F64(case.k_factor))
    trees = if spot.trees > 0 { F64(spot.trees) + 0.5 * F64(@growth) } else { 0.0 }
    room = dish_a + rise * near / path - F64(spot.ground_m()) - trees - bulge
    zone = (299_792_458.0 / (F64(@ghz()) * 1e9) * near * far / path).sqrt()
    spare_m = min(spare_m, room - F64(case.zone_fraction) * zone)
    if zone > 0.0 {
      share = min(share, room / zone - F64(case.zone_fraction))
      diffraction = max(diffraction, 10.0 - 20.0 * room / zone)
    }
  }

  km = (path * path + rise * rise).sqrt() / 1000.0
  free_space = 92.447_783_221_883 + 20.0 * km.log10() + 20.0 * F64(@ghz()).log10()
  feeders = 2.0 + 0.03 * (F64(@a.feeder) * a + F64(@b.feeder) * b)
  lost = free_space + km * F64(case.air_db_per_km) + diffraction + feeders
  Estimate { spare_m, margin_db: 20.0 + F64(60 + @a.gain + @b.gain) - lost + 80.0, share }
}

fn World.passes(self, a: Metres, b: Metres, by: Estimate) -> Bool {
  @weathers.all(weather => {
    case = weather.case()
    estimate = @estimate(F64(a), F64(b), case)
    estimate.spare_m >= by.spare_m and estimate.margin_db - F64(case.min_margin_db) >= by.margin_db
  })
}

// The model's own rounding.
const noise = 1e-9

// The program rounds four lengths by up to 1 mm, one of which is then scaled by up to 1.125, and
// five losses by up to 0.01 dB. Those millimetres add up to 0.03 dB of diffraction in the narrowest
// zone here.
const caution = Estimate { spare_m: 0.0042, margin_db: 0.08 }

test "the listed pairs and their figures agree with the model" (world: World) {
  link = world.link()
  hop = samples.full_hop(link, world.survey_rows())
  lowest = match verdicts.decide(hop) {
    :approved(pairs) => pairs
    :nothing_passes(_) => []
    :large_gaps(_) => panic("the survey has no large gap")
  }

  for pair in lowest {
    expect link.tower_a.free_mounts_m.has(pair.a) and link.tower_b.free_mounts_m.has(pair.b)
    expect world.passes(pair.a, pair.b, by: Estimate { spare_m: -noise, margin_db: -noise })
    expect lowest.count(other => other.a <= pair.a and other.b <= pair.b) == 1
    for case in link.cases {
      estimate = world.estimate(F64(pair.a), F64(pair.b), case)
      spare = hop.obstacles.map(obstacle => obstacle.spare(pair.beam, case)).min()
        else panic("a survey has points")
      expect -noise <= estimate.spare_m - F64(spare) <= caution.spare_m
      expect -noise <= estimate.margin_db - F64(hop.margin(pair, case)) <= caution.margin_db

      // The named obstacle has the model's smallest share, of a radius that's up to 1 mm less.
      named = hop.tightest(pair, case)
      shortfall = estimate.share * F64(named.zone_radius) - F64(named.spare(pair.beam, case))
      expect 0 < named.point.distance < link.length_m
      expect -noise <= shortfall <= caution.spare_m + 0.001 * estimate.share
    }
  }

  for a in link.tower_a.free_mounts_m {
    for b in link.tower_b.free_mounts_m {
      if world.passes(a, b, by: caution) { expect lowest.any(pair => pair.a <= a and pair.b <= b) }
    }
  }
}

type Micrometres = Int where 0 <= it <= 999_999
data FineRow { distance: Micrometres, ground: Micrometres, trees: Micrometres }

fn written(metres: Int, rest: Micrometres) -> Text { "{metres}.{rest.zero_pad(6)}" }
fn exact(metres: Int, rest: Micrometres) -> F64 { F64(metres) + F64(rest) / 1e6 }

// One tree on a path of 100 m, where the beam's slope is under a half. The program gives up at most
// 1 mm for each of the towers' ground, the tree's ground, the tree, the beam, the bulge and the
// zone, and less than that for the tree's distance.
test "room is never overstated on a survey that's written to the micrometre" (
  rows: [FineRow; 3],
  place: Dial,
  a: Dial,
  b: Dial,
) {
  [first, tree, last] = rows
  whole_metres = 5 + 10 * place
  survey = """
    0,{written(7, first.ground)},0,
    {written(whole_metres, tree.distance)},{written(8, tree.ground)},{written(20, tree.trees)},
    100,{written(9, last.ground)},0,
    """
  hop = samples.hop(
    Link { ..samples.link([Metres(mount_m(a))], [Metres(mount_m(b))]), length_m: 100 },
    survey,
  )
  spare = hop.obstacles[1].spare(hop.pairs[0].beam, samples.case(1, 1))

  near = exact(whole_metres, tree.distance)
  far = 100.0 - near
  beam =
    (exact(7 + mount_m(a), first.ground) * far + exact(9 + mount_m(b), last.ground) * near) / 100.0
  top = exact(8, tree.ground) + exact(20, tree.trees) + near * far / 12_742_000.0
  zone = (0.029_979_245_8 * near * far / 100.0).sqrt()
  expect -noise <= beam - top - zone - F64(spare) <= 0.007
}
