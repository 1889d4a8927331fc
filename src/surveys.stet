// The survey: the ground and the trees along the path, from the foot of tower A to that of tower B.
part surveys/columns, surveys/gaps, surveys/reading

import csv
import unicode
import ./figures { Figure, Lean }
import ./units { Distance, Elevation, Height, Metres, PathLength, metres_text }

// The distance is the nearest millimetre to the row's own, and the lean says which way that lies.
pub data Point {
  distance: Distance,
  lean: Lean = 0,
  ground: Elevation,
  trees: Height,
  keep: Height = 0,  // The trees may not be cut below this.
  name: Text,
}

// The point stands somewhere between these two, which are at most a millimetre apart.
pub fn Point.least_distance(self) -> Metres { @distance + Metres.units(min(@lean, 0)) }
pub fn Point.greatest_distance(self) -> Metres { @distance + Metres.units(max(@lean, 0)) }

pub fn Point.is_on_path(self, length: PathLength) -> Bool {
  0 <= @least_distance() and @greatest_distance() <= length
}

pub type Survey {
  pub readonly length: PathLength,
  pub readonly points: List<Point>,
  pub readonly rows: ProofOnly<List<Row>>,
}
  // A survey runs all the way from one tower to the other, in order.
  claim @points.size >= 2
  claim @points[0].distance == 0 and @points[@points.size - 1].distance == @length
  claim every i in 1..@points.size { @points[i - 1].distance < @points[i].distance }
  claim every point in @points { point.is_on_path(@length) }

  // Each point comes from its row, which is kept so that rounding.stet can compare the two.
  claim @rows.size == @points.size
  claim every i, point in @points { point == @rows[i].point(@length) }

// The survey that has these figures for its rows' trees.
pub fn Survey.with_trees(self, heights: [Height]) -> Survey {
  require heights.size == @points.size

  points = List.filled_by(heights.size, i => Point { ..@points[i], trees: heights[i] })
  spec rows = range_list(0, heights.size).map(i => @rows[i].with_trees(heights[i]))
  Survey { length: @length, points, rows: proof_only(rows) }
}

spec fn Row.with_trees(self, height: Height) -> Row {
  Row { ..self, trees_m: Figure { nearest: height, lean: 0 } }
}

pub fn Survey.ground_at_a(self) -> Elevation { @points[0].ground }
pub fn Survey.ground_at_b(self) -> Elevation { @points[@points.size - 1].ground }
