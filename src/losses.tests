import ./clearance { ZoneRadius }
import ./samples
import ./surveys { Point }

const level_beam = Beam { at_a: 50, at_b: 50 }

// The handbook's 92.45 + 20 log10(km) + 20 log10(GHz) gives 92.45 dB and 140.05 dB.
test "free-space loss grows with distance and frequency" {
  expect Span.measure(1000, level_beam, 1) == Span { length: 1000, free_space_loss: 92.45 }
  expect Span.measure(40_000, level_beam, 6).free_space_loss == 140.06
}

test "a steep span is longer than its path" {
  beam = each(Beam { at_a: 0, at_b: 600 }, Beam { at_a: 600, at_b: 0 })
  expect Span.measure(800, beam, 1) == Span { length: 1000, free_space_loss: 92.45 }
}

test "a span is rounded up, though its slope is too slight for a float to show" {
  expect Span.measure(150_000, Beam { at_a: 0, at_b: 0.001 }, 1).length == 150_000.001
}

test "free-space loss is rounded up" (path: PathLength, beam: Beam, frequency: Gigahertz) {
  km = (F64(path).powi(2) + F64(beam.at_a - beam.at_b).powi(2)).sqrt() / 1000.0
  exact = 92.447_783_221_883 + 20.0 * km.log10() + 20.0 * F64(frequency).log10()
  noise = 1e-9
  expect -noise <= F64(Span.measure(path, beam, frequency).free_space_loss) - exact <= 0.01 + noise
}

test "the shortest span and the longest can be worked out" {
  expect Span.measure(1, level_beam, 0.3).free_space_loss == 22
  longest = Span.measure(1_000_000, Beam { at_a: -500, at_b: 10_000 }, 300)
  expect longest == Span { length: 1_000_055.124, free_space_loss: 202 }
  expect longest.air_loss(Case { ..samples.case(1, 1), air_db_per_km: 1000 }) == 1_000_055.13
}

test "the air's loss goes by the kilometre" {
  span = Span.measure(12_500, level_beam, 7.5)
  expect span.air_loss(Case { ..samples.case(1, 1), air_db_per_km: 1.5 }) == 18.75
  expect span.air_loss(Case { ..samples.case(1, 1), air_db_per_km: 0.0001 }) == 0.01
}

test "a feeder's loss goes by the dish's height" {
  tower = Tower { ..samples.tower([30]), fixed_loss_db: 1, feeder_db_per_m: 0.047 }
  expect tower_loss(tower, 0) == 1
  expect tower_loss(tower, 30.5) == 2.44
}

// The beam is 10 m up, over an earth that's so flat that its bulge is rounded up to 1 mm.
fn loss_over(trees: Height, zone_radius: ZoneRadius) -> Decibels {
  point = Point { distance: 500, ground: -0.001, trees, name: "" }
  obstacle = Obstacle { point, length: 1000, zone_radius, growth: 0 }
  diffraction_loss(obstacle, Beam { at_a: 10, at_b: 10 }, 1_000_000)
}

test "diffraction begins when less than half of the zone is clear" {
  expect loss_over(each(0, 6), zone_radius: 8) == 0
  expect loss_over(6.001, zone_radius: 8) == 0.01
  expect loss_over(8, zone_radius: 8) == 5
  expect loss_over(10, zone_radius: 8) == 10
}
