// Which advice is given when trees grow. It's that of the survey with its rows raised by hand,
// unless that's a plan that fails once the cut trees have grown again.
part of cuts

// Whether writing the plan's cuts into the survey leads to `again`, and each of them changes a row.
spec fn Plan.leads_to(self, hop: Hop, again: Hop) -> Bool {
  require again.obstacles.size == hop.obstacles.size

  changed =
    range_list(0, hop.obstacles.size).filter(row => trees_at(again, row) != trees_at(hop, row))
  @cuts.size == changed.size and every i, row in changed {
    @cuts[i].point.distance == hop.obstacles[row].point.distance
      and @cuts[i].to == trees_at(again, row)
  }
}

// Whether the pair passes after these cuts, though it wouldn't with any row left higher, and no
// lower pair does.
spec fn is_just_enough(hop: Hop, again: Hop, pair: Pair) -> Bool {
  is_remedy(hop, again, pair)
    and every other: Hop {
      if is_remedy(hop, other, pair) {
        every row in 0..hop.obstacles.size { trees_at(other, row) <= trees_at(again, row) }
      }
    }
    and every rival in hop.pairs {
      if again.passes(rival) { (pair.a, pair.b) <= (rival.a, rival.b) }
    }
}

pub fn advise_with_growth(hop: Hop, verdict: Verdict) -> Advice {
  claim (result is :not_needed) == (verdict is :approved(_))
  claim (result is :fill_gaps_first) == (verdict is :large_gaps(_))
  claim identical(result, advise(hop, verdict))
    or (hop.link.tree_growth_m > 0
      and hop.raised() is some(raised)
      and identical(result, advise(raised, verdict)))

  // Whichever survey the advice is for, it holds for the real one, whose cut trees grow again.
  claim if result is :plan(plan) {
    plan.after.obstacles.size == hop.obstacles.size
      and plan.leads_to(hop, plan.carried_out(hop))
      and is_just_enough(hop, plan.carried_out(hop), plan.pair)
  }

  claim if result is :not_enough(_, _) {
    every after: Hop {
      every pair in hop.pairs { not is_remedy(hop, after, pair) }
    }
  }

  claim if result is :plan(plan) {
    is_best_remedy(hop, plan.after, plan.pair)
      and plan.total.units == millimetres_cut(hop, plan.after)
      and are_cuts_between(hop, plan.after, plan.cuts)
  }

  // Nothing that would still block the beam is left off the list, and nothing else is on it.
  claim if result is :not_enough(cleared, shown) {
    cleared.shortfalls(shown).map(row => row.obstacle) == still_in_the_way(hop, shown)
  }

  if hop.link.tree_growth_m > 0 and verdict is :nothing_passes(_) and hop.raised() is some(raised) {
    advice = advise(raised, verdict)
    :plan(plan) = advice else {
      proof no_remedy_is_missed(hop, raised)
      return advice
    }

    again = plan.carried_out(hop)
    if again.passes(plan.pair) {
      proof raised_plan_holds(hop, raised, plan, again)
      return advice
    }
  }

  advice = advise(hop, verdict)
  if advice is :plan(plan) {
    proof surveyed_plan_holds(hop, plan, plan.carried_out(hop))
  }

  advice
}

// The hop that the next run judges, with the plan's cuts written into the survey. A row that isn't
// cut keeps its surveyed height, though the plan may have it raised.
fn Plan.carried_out(self, hop: Hop) -> Hop {
  require @after.obstacles.size == hop.obstacles.size
  claim is_lower_of(result, hop, @after)

  hop.with_trees(
    List.filled_by(
      hop.obstacles.size,
      row => min(hop.obstacles[row].point.trees, @after.obstacles[row].point.trees),
    )
  )
}

// Once a plan's cuts are made and the trees have grown, the link is approved and its pair is
// listed.
pub proof fn plan_is_approved_with_growth(hop: Hop, plan: Plan, again: Hop, verdict: Verdict) {
  require advise_with_growth(hop, decide(hop)) is :plan(given) and identical(given, plan)
  require identical(plan.carried_out(hop), again), identical(decide(again), verdict)

  claim verdict is :approved(lowest)
    and any listed in lowest { listed.a == plan.pair.a and listed.b == plan.pair.b }

  cuts_open_no_gap(hop, again)
  first_passing_is_listed(again, plan.pair, verdict)
}
