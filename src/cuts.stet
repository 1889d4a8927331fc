// Which trees to cut when a link is refused. A pair passes if it fails at no one row, so each row's
// cut can be worked out by itself.
import ./clearance { Obstacle }
import ./hops { Hop, Pair }
import ./surveys { Point }
import ./units { Height, Metres }
import ./verdicts { Verdict }

pub type Advice =
  | not_needed
  | fill_gaps_first
  | plan(Plan)
  | not_enough(cleared: Hop, highest: Pair)

// `after` is the hop once the cuts have been made.
pub data Plan { pair: Pair, cuts: List<Cut>, total: Metres, after: Hop }
pub data Cut { point: Point, to: Height }

pub fn advise(hop: Hop, verdict: Verdict) -> Advice {
  highest = match verdict {
    :approved(_) => return :not_needed
    :large_gaps(_) => return :fill_gaps_first
    :nothing_passes(pair) => pair
  }

  if cheapest_draft(hop) is some(draft) { return :plan(draft.plan(hop)) }
  lowest = hop.obstacles.map(obstacle => lowest_height(obstacle.point))
  :not_enough(hop.with_trees(lowest), highest)
}

fn lowest_height(point: Point) -> Height { min(point.trees, point.keep) }

// The height that a pair leaves each row at, and how much that cuts in all.
data Draft { pair: Pair, heights: List<Height>, total: Metres }

// Every pair is tried, since a higher dish can need more cutting to make up for its longer feeder.
fn cheapest_draft(hop: Hop) -> Draft? {
  var cheapest: Draft? = none
  for pair in hop.pairs {
    draft = draft_for(hop, pair) else continue
    if cheapest is some(best) and best.rank() <= draft.rank() { continue }
    cheapest = draft
  }

  cheapest
}

fn Draft.rank(self) -> (Metres, Height, Height) { (@total, @pair.a, @pair.b) }

fn draft_for(hop: Hop, pair: Pair) -> Draft? {
  var heights = List<Height>(), total: Metres = 0
  for obstacle in hop.obstacles {
    height = try height_for(hop, pair, obstacle)
    heights.push(height)
    total += obstacle.point.trees - height
  }

  Draft { pair, heights, total }
}

const tenth: Metres = 0.1

// The highest allowed height at which the pair doesn't fail at this obstacle.
fn height_for(hop: Hop, pair: Pair, obstacle: Obstacle) -> Height? {
  point = obstacle.point
  excess = try hop.excess_height(pair, obstacle)
  if excess == 0 { return point.trees }
  limit = point.trees - excess
  if limit < point.keep { return none }
  max(point.keep, tenth * (limit.units / tenth.units))
}

fn Draft.plan(self, hop: Hop) -> Plan {
  var cuts = List<Cut>()
  for i, obstacle in hop.obstacles {
    point = obstacle.point
    if @heights[i] < point.trees { cuts.push(Cut { point, to: @heights[i] }) }
  }

  Plan { pair: @pair, cuts, total: @total, after: hop.with_trees(@heights) }
}
