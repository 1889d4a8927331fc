import ./samples
import ./units { Elevation, Height }

// An obstacle on a path of 40 km at 6 GHz.
fn obstacle_at(distance: Distance, ground: Elevation = 0, trees: Height = 0) -> Obstacle {
  Obstacle.measure(Point { distance, ground, trees, name: "" }, 40_000, 6, growth: 0)
}

// The handbook's 17.31 * sqrt(d1 * d2 / (f * d)), in km and GHz, gives 22.35 m and 19.35 m.
test "the zone is widest halfway, and has no width at a tower" {
  expect obstacle_at(20_000).zone_radius == 22.353
  expect obstacle_at(each(10_000, 30_000)).zone_radius == 19.359
  expect obstacle_at(each(0, 40_000)).zone_radius == 0
}

// The handbook's d1 * d2 / (12.74 * k), in km, gives 23.55 m and 47.10 m.
test "the earth bulges more as k falls" {
  expect obstacle_at(20_000).earth_bulge(1.333333) == 23.545
  expect obstacle_at(20_000).earth_bulge(0.666667) == 47.089
  expect obstacle_at(each(0, 40_000)).earth_bulge(0.5) == 0
}

test "a sloping beam is nearer the altitude of the nearer dish" {
  expect Beam { at_a: 100, at_b: 200 }.altitude_over(obstacle_at(10_000)) == 125
  expect Beam { at_a: 200, at_b: 100 }.altitude_over(obstacle_at(10_000)) == 175
}

test "a beam below sea level is rounded down too" {
  expect Beam { at_a: -0.001, at_b: 0 }.altitude_over(obstacle_at(20_000)) == -0.001
}

test "ground, trees, bulge and zone all take up room" {
  obstacle = obstacle_at(20_000, ground: 100, trees: 15)
  beam = Beam { at_a: 160, at_b: 160 }
  expect obstacle.clearance(beam, 1.333333) == 21.455
  expect obstacle.spare(beam, samples.case(1.333333, 0.6)) == 8.043
  expect obstacle.spare(beam, samples.case(1.333333, 1)) == -0.898
}

test "the ends of every range can be worked out" {
  point = Point { distance: 500_000, ground: 9000, trees: 1000, name: "" }
  obstacle = Obstacle.measure(point, 1_000_000, 0.3, growth: 0)
  expect obstacle.zone_radius == 499.828
  expect obstacle.spare(Beam { at_a: -500, at_b: -500 }, samples.case(0.01, 10)) == -1_977_513.663
}

test "any zone's radius is the textbook's, rounded up" (
  one: Distance,
  other: PathLength,
  frequency: Gigahertz,
) {
  (distance, length) = (min(one, other), max(one, other))
  point = Point { distance, ground: 0, trees: 0, name: "" }
  obstacle = Obstacle.measure(point, length, frequency, growth: 0)
  exact =
    (0.299_792_458 / F64(frequency) * F64(distance) * F64(length - distance) / F64(length)).sqrt()
  noise = 1e-9
  expect -noise <= F64(obstacle.zone_radius) - exact <= 0.001 + noise
}
