// Which trees to cut when a link is refused. A pair passes if it fails at no one row, so each row's
// cut can be worked out by itself.
part cuts/shortfalls, proofs/cuts

import ./clearance { Obstacle }
import ./hops { Hop, Pair, rows_fail_alone }
import ./links { Case }
import ./losses { clearance_for_loss }
import ./surveys { Point }
import ./units { Height, Metres }
import ./verdicts { Verdict, decide }

pub type Advice =
  | not_needed
  | fill_gaps_first
  | plan(Plan)
  | not_enough(cleared: Hop, highest: Pair)

// `after` is the hop once the cuts have been made.
pub data Plan { pair: Pair, cuts: List<Cut>, total: Metres, after: Hop }
pub data Cut { point: Point, to: Height }

// A row is left alone, or cut to its height to keep or to a whole tenth of a metre above that.
spec fn is_allowed(point: Point, height: Height) -> Bool {
  height == point.trees
    or (point.keep <= height < point.trees and (height == point.keep or height.units % 100 == 0))
}

spec fn trees_at(hop: Hop, row: Int) -> Height {
  require 0 <= row < hop.obstacles.size

  hop.obstacles[row].point.trees
}

// Whether `after` differs from `hop` by allowed cuts alone.
spec fn is_cut_from(after: Hop, hop: Hop) -> Bool {
  after.link == hop.link
    and after.pairs == hop.pairs
    and after.obstacles.size == hop.obstacles.size
    and every row, obstacle in hop.obstacles {
      after.obstacles[row] == obstacle.with_trees(trees_at(after, row))
        and is_allowed(obstacle.point, trees_at(after, row))
    }
}

// Whether allowed cuts lead to `after`, where this pair of free mounts passes.
spec fn is_remedy(hop: Hop, after: Hop, pair: Pair) -> Bool {
  is_cut_from(after, hop) and hop.pairs.has(pair) and after.passes(pair)
}

spec fn millimetres_cut(hop: Hop, after: Hop) -> Int {
  require after.obstacles.size == hop.obstacles.size

  range_list(0, hop.obstacles.size)
    .sum(row => trees_at(hop, row).units - trees_at(after, row).units)
}

// Whether no remedy cuts fewer metres, or as few with a pair that's lower on tower A, or else on B.
spec fn is_best_remedy(hop: Hop, after: Hop, pair: Pair) -> Bool {
  is_remedy(hop, after, pair) and every other: Hop {
    every rival in hop.pairs {
      if is_remedy(hop, other, rival) {
        (millimetres_cut(hop, after), pair.a, pair.b)
          <= (millimetres_cut(hop, other), rival.a, rival.b)
      }
    }
  }
}

// Whether these are the rows that changed: no others, none left out, and in order from tower A.
spec fn are_cuts_between(hop: Hop, after: Hop, cuts: [Cut]) -> Bool {
  require after.obstacles.size == hop.obstacles.size

  changed =
    range_list(0, hop.obstacles.size).filter(row => trees_at(after, row) != trees_at(hop, row))
  cuts == changed.map(row => Cut { point: hop.obstacles[row].point, to: trees_at(after, row) })
}

// The rows that lack room even when they're cut as low as they may be, once they've grown again.
spec fn still_in_the_way(hop: Hop, pair: Pair) -> List<Obstacle> {
  hop.obstacles
    .map(obstacle => obstacle.with_trees(min(obstacle.point.trees, obstacle.point.keep)))
    .filter(obstacle => hop.link.cases.any(case => obstacle.spare(pair.beam, case) < 0))
}

// Cuts go by the survey's own heights. Room and signal count the growth on what's left standing.
pub fn advise(hop: Hop, verdict: Verdict) -> Advice {
  claim (result is :not_needed) == (verdict is :approved(_))
  claim (result is :fill_gaps_first) == (verdict is :large_gaps(_))
  claim if result is :plan(plan) {
    is_best_remedy(hop, plan.after, plan.pair)
      and plan.total.units == millimetres_cut(hop, plan.after)
      and are_cuts_between(hop, plan.after, plan.cuts)
  }

  // Nothing that has to stay is felled.
  claim if result is :plan(plan) {
    every cut in plan.cuts {
      hop.survey.points.has(cut.point) and cut.point.keep <= cut.to < cut.point.trees
    }
  }

  // No tree is cut more than it must be. If any row is left higher, the plan's pair fails.
  claim if result is :plan(plan) {
    every other: Hop {
      if is_remedy(hop, other, plan.pair) {
        every row in 0..hop.obstacles.size { trees_at(other, row) <= trees_at(plan.after, row) }
      }
    }
  }

  // Nobody gives up on a link that cutting could save.
  claim if result is :not_enough(_, _) {
    every after: Hop {
      every pair in hop.pairs { not is_remedy(hop, after, pair) }
    }
  }

  // What's shown then is the refusal's pair, with every row as low as it may be.
  claim if result is :not_enough(cleared, shown) {
    verdict == :nothing_passes(shown)
      and is_cut_from(cleared, hop)
      and every row, obstacle in hop.obstacles { trees_at(cleared, row) <= obstacle.point.keep }
  }

  // Nothing that would still block the beam is left off the list, and nothing else is on it.
  claim if result is :not_enough(cleared, shown) {
    shortfalls(cleared, shown).map(row => row.obstacle) == still_in_the_way(hop, shown)
  }

  highest = match verdict {
    :approved(_) => return :not_needed
    :large_gaps(_) => return :fill_gaps_first
    :nothing_passes(pair) => pair
  }

  if cheapest_draft(hop) is some(draft) { return :plan(draft.plan(hop)) }
  lowest = hop.obstacles.map(obstacle => lowest_height(obstacle.point))
  :not_enough(hop.with_trees(lowest), highest)
}

fn lowest_height(point: Point) -> Height { min(point.trees, point.keep) }

// Once a plan's cuts are made, the link is approved and the plan's pair is listed.
pub proof fn plan_is_approved(hop: Hop, plan: Plan, again: Verdict) {
  require advise(hop, decide(hop)) is :plan(given) and identical(given, plan)
  require identical(decide(plan.after), again)

  claim again is :approved(lowest)
    and any listed in lowest { listed.a == plan.pair.a and listed.b == plan.pair.b }

  cuts_open_no_gap(hop, plan.after)
  no_lower_pair_passes(hop, plan.after, plan.pair)
  first_passing_is_listed(plan.after, plan.pair, again)
}

// The height that a pair leaves each row at, and how much that cuts in all.
data Draft { pair: Pair, heights: List<Height>, total: Metres }

spec fn is_enough(hop: Hop, pair: Pair, obstacle: Obstacle, height: Height) -> Bool {
  opaque
  is_allowed(obstacle.point, height) and not hop.fails_at(pair, obstacle.with_trees(height))
}

spec fn is_highest(hop: Hop, pair: Pair, obstacle: Obstacle, height: Height) -> Bool {
  is_enough(hop, pair, obstacle, height) and every other: Height {
    if is_enough(hop, pair, obstacle, other) { other <= height }
  }
}

// Whether each row is at the highest allowed height that's enough, and the total adds up the cuts.
spec fn Draft.fits(self, hop: Hop) -> Bool {
  @heights.size == hop.obstacles.size
    and @total.units
      == range_list(0, @heights.size).sum(row => trees_at(hop, row).units - @heights[row].units)
    and every row, obstacle in hop.obstacles { is_highest(hop, @pair, obstacle, @heights[row]) }
}

// Every pair is tried, since a higher dish can need more cutting to make up for its longer feeder.
fn cheapest_draft(hop: Hop) -> Draft? {
  claim if result is some(draft) { hop.pairs.has(draft.pair) and draft.fits(hop) }
  claim every other: Hop {
    every rival in hop.pairs {
      if is_remedy(hop, other, rival) {
        result is some(draft)
          and (draft.total.units, draft.pair.a, draft.pair.b)
            <= (millimetres_cut(hop, other), rival.a, rival.b)
      }
    }
  }

  var cheapest: Draft? = none
  for pair in hop.pairs {
    draft = draft_for(hop, pair) else continue
    if cheapest is some(best) and best.rank() <= draft.rank() { continue }
    cheapest = draft
  }

  cheapest
}

fn Draft.rank(self) -> (Metres, Height, Height) { (@total, @pair.a, @pair.b) }

fn draft_for(hop: Hop, pair: Pair) -> Draft? {
  claim if result is some(draft) { draft.pair == pair and draft.fits(hop) }
  claim every other: Hop {
    if is_remedy(hop, other, pair) {
      result is some(draft) and draft.total.units <= millimetres_cut(hop, other)
    }
  } by {
    remedy_is_enough(hop, other, pair)
  }

  var heights = List<Height>(), total: Metres = 0
  for at, obstacle in hop.obstacles {
    invariant heights.size == at
    invariant every row in 0..at { is_highest(hop, pair, hop.obstacles[row], heights[row]) }
    invariant total.units
      == range_list(0, at).sum(row => trees_at(hop, row).units - heights[row].units)

    height = try height_for(hop, pair, obstacle)
    heights.push(height)
    total += obstacle.point.trees - height
  }

  Draft { pair, heights, total }
}

const tenth: Metres = 0.1

// The highest allowed height at which the pair doesn't fail at this obstacle.
fn height_for(hop: Hop, pair: Pair, obstacle: Obstacle) -> Height? {
  claim if result is some(height) { is_enough(hop, pair, obstacle, height) }
  claim every other: Height {
    if is_enough(hop, pair, obstacle, other) { result is some(height) and other <= height }
  }

  point = obstacle.point
  excess = try excess_height(hop, pair, obstacle)
  if excess == 0 { return point.trees }
  grown_limit = obstacle.grown_trees() - excess
  if grown_limit < 0 { return none }

  // What's left grows again, unless it's cut to the ground.
  limit = max(grown_limit - obstacle.growth, 0)
  if limit < point.keep { return none }
  max(point.keep, tenth * (limit.units / tenth.units))
}

fn Draft.plan(self, hop: Hop) -> Plan {
  proved require hop.pairs.has(@pair) and @fits(hop)

  claim result.pair == @pair and result.total == @total
  claim is_remedy(hop, result.after, @pair) and @total.units == millimetres_cut(hop, result.after)
  claim are_cuts_between(hop, result.after, result.cuts)
  claim every other: Hop {
    if is_remedy(hop, other, @pair) {
      every row in 0..hop.obstacles.size { trees_at(other, row) <= trees_at(result.after, row) }
    }
  } by {
    remedy_is_enough(hop, other, @pair)
  }

  after = hop.with_trees(@heights)
  prove is_cut_from(after, hop)
  proof remedy_is_enough(hop, after, @pair)
  Plan { pair: @pair, cuts: cuts_between(hop, after), total: @total, after }
}

fn cuts_between(hop: Hop, after: Hop) -> List<Cut> {
  require after.obstacles.size == hop.obstacles.size
  claim are_cuts_between(hop, after, result)

  var cuts = List<Cut>()
  for row, obstacle in hop.obstacles {
    to = after.obstacles[row].point.trees
    if to != obstacle.point.trees { cuts.push(Cut { point: obstacle.point, to }) }
  }

  cuts
}
