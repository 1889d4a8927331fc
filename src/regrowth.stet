// Which advice is given when trees grow. It's that of the survey with its rows raised by hand,
// unless that's a plan that fails once the cut trees have grown again.
part of cuts

pub fn advise_with_growth(hop: Hop, verdict: Verdict) -> Advice {
  if hop.link.tree_growth_m > 0 and verdict is :nothing_passes(_) and hop.raised() is some(raised) {
    advice = advise(raised, verdict)
    :plan(plan) = advice else return advice
    if plan.carried_out(hop).passes(plan.pair) { return advice }
  }

  advise(hop, verdict)
}

// The hop that the next run judges, with the plan's cuts written into the survey. A row that isn't
// cut keeps its surveyed height, though the plan may have it raised.
fn Plan.carried_out(self, hop: Hop) -> Hop {
  require @after.obstacles.size == hop.obstacles.size

  hop.with_trees(
    List.filled_by(
      hop.obstacles.size,
      row => min(hop.obstacles[row].point.trees, @after.obstacles[row].point.trees),
    )
  )
}
