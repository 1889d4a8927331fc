// The stretches of the path that weren't surveyed.
part of surveys

// A stretch of the path with no row in it.
pub data Gap { from: Distance, to: Distance }

pub spec fn Survey.has_gap_over(self, limit: Distance) -> Bool {
  any i in 1..@points.size { @points[i].distance - @points[i - 1].distance > limit }
}

// Whether the gap runs from the row before row i to row i.
spec fn Survey.is_gap_before(self, i: Int, gap: Gap) -> Bool {
  1 <= i < @points.size and gap.from == @points[i - 1].distance and gap.to == @points[i].distance
}

// Whether these are the gaps over the limit: no others, none left out, and each once, in order.
pub spec fn Survey.are_gaps_over(self, limit: Distance, gaps: [Gap]) -> Bool {
  are_large = every gap in gaps {
    gap.to - gap.from > limit and any i in 1..@points.size { @is_gap_before(i, gap) }
  }

  are_all = every i in 1..@points.size {
    if @points[i].distance - @points[i - 1].distance > limit {
      any gap in gaps { @is_gap_before(i, gap) }
    }
  }

  are_large and are_all and every i in 1..gaps.size { gaps[i - 1].to <= gaps[i].from }
}

pub fn Survey.gaps_over(self, limit: Distance) -> List<Gap> {
  claim result.is_empty() == not @has_gap_over(limit)
  claim @are_gaps_over(limit, result)

  var gaps = List<Gap>()
  for i in 1..@points.size {
    gap = Gap { from: @points[i - 1].distance, to: @points[i].distance }
    if gap.to - gap.from > limit { gaps.push(gap) }
  }

  gaps
}

pub fn Survey.largest_gap(self) -> Distance {
  claim not @has_gap_over(result)
  claim any i in 1..@points.size { @points[i].distance - @points[i - 1].distance == result }

  var largest: Distance = @points[1].distance - @points[0].distance
  for i in 2..@points.size {
    largest = max(largest, @points[i].distance - @points[i - 1].distance)
  }

  largest
}
