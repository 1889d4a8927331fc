// The lemmas that the proofs in regrowth.stet use.
part of cuts

// Whether `again` is `hop` with each row's trees no higher than in `after`.
spec fn is_lower_of(again: Hop, hop: Hop, after: Hop) -> Bool {
  again.link == hop.link
    and again.pairs == hop.pairs
    and again.obstacles.size == hop.obstacles.size
    and after.obstacles.size == hop.obstacles.size
    and every row, obstacle in hop.obstacles {
      again.obstacles[row] == obstacle.with_trees(min(obstacle.point.trees, trees_at(after, row)))
    }
}

// What `advise` claims of a plan.
spec fn is_advised(hop: Hop, plan: Plan) -> Bool {
  is_best_remedy(hop, plan.after, plan.pair)
    and are_cuts_between(hop, plan.after, plan.cuts)
    and every other: Hop {
      if is_remedy(hop, other, plan.pair) {
        every row in 0..hop.obstacles.size { trees_at(other, row) <= trees_at(plan.after, row) }
      }
    }
}

// The raised survey with the cuts that `after` makes in the real one.
fn with_same_cuts(raised: Hop, hop: Hop, after: Hop) -> Hop {
  require raised.obstacles.size == hop.obstacles.size, after.obstacles.size == hop.obstacles.size

  raised.with_trees(List.filled_by(hop.obstacles.size, row => {
    to = after.obstacles[row].point.trees
    if to == hop.obstacles[row].point.trees { raised.obstacles[row].point.trees } else { to }
  }))
}

// Nothing grows again in the raised survey, so cuts that are enough for the real one do for it too.
proof fn remedy_suits_raised(hop: Hop, raised: Hop, after: Hop, pair: Pair) {
  require raised.is_raised_from(hop), is_remedy(hop, after, pair)

  claim any twin: Hop {
    is_remedy(raised, twin, pair) and every row in 0..hop.obstacles.size {
      trees_at(twin, row)
        == if trees_at(after, row) == trees_at(hop, row) {
          trees_at(raised, row)
        } else {
          trees_at(after, row)
        }
    }
  }

  twin = with_same_cuts(raised, hop, after)
  prove is_cut_from(twin, raised)
  shorter_trees_pass(after, twin, pair)
}

proof fn no_remedy_is_missed(hop: Hop, raised: Hop) {
  require raised.is_raised_from(hop)
  require every after: Hop {
    every pair in raised.pairs { not is_remedy(raised, after, pair) }
  }

  claim every after: Hop {
    every pair in hop.pairs { not is_remedy(hop, after, pair) }
  } by {
    if is_remedy(hop, after, pair) { remedy_suits_raised(hop, raised, after, pair) }
  }
}

proof fn raised_plan_holds(hop: Hop, raised: Hop, plan: Plan, again: Hop) {
  require raised.is_raised_from(hop), is_advised(raised, plan)
  require is_lower_of(again, hop, plan.after), again.passes(plan.pair)

  claim plan.leads_to(hop, again), is_just_enough(hop, again, plan.pair)

  prove is_remedy(hop, again, plan.pair)
  prove every other: Hop {
    if is_remedy(hop, other, plan.pair) {
      every row in 0..hop.obstacles.size { trees_at(other, row) <= trees_at(again, row) }
    }
  } by {
    if is_remedy(hop, other, plan.pair) { remedy_suits_raised(hop, raised, other, plan.pair) }
  }

  // No cut takes off growth alone, or the pair would pass without it.
  remedy_suits_raised(hop, raised, again, plan.pair)
  prove every row in 0..hop.obstacles.size {
    trees_at(plan.after, row) == trees_at(raised, row)
      or trees_at(plan.after, row) < trees_at(hop, row)
  }

  same_rows_are_cut(hop, again, raised, plan)

  no_lower_pair_passes(raised, plan.after, plan.pair)
  prove again.has_same_path(plan.after)
  prove every row, obstacle in again.obstacles {
    plan.after.obstacles[row].grown_trees() <= obstacle.grown_trees()
  }

  prove every rival in hop.pairs {
    if again.passes(rival) { plan.after.passes(rival) }
  } by {
    shorter_trees_pass(again, plan.after, rival)
  }
}

proof fn surveyed_plan_holds(hop: Hop, plan: Plan, again: Hop) {
  require is_advised(hop, plan), is_lower_of(again, hop, plan.after)

  claim plan.leads_to(hop, again), is_just_enough(hop, again, plan.pair)

  prove again.obstacles == plan.after.obstacles

  same_rows_are_cut(hop, again, hop, plan)
  no_lower_pair_passes(hop, plan.after, plan.pair)
  prove every rival in hop.pairs { again.passes(rival) == plan.after.passes(rival) }
}

// `planned` is the hop that the plan was made for.
proof fn same_rows_are_cut(hop: Hop, again: Hop, planned: Hop, plan: Plan) {
  spec size = hop.obstacles.size

  require again.obstacles.size == size,
    planned.obstacles.size == size,
    plan.after.obstacles.size == size
  require are_cuts_between(planned, plan.after, plan.cuts)
  require every row in 0..size {
    planned.obstacles[row].point.distance == hop.obstacles[row].point.distance
      and if trees_at(plan.after, row) == trees_at(planned, row) {
        trees_at(again, row) == trees_at(hop, row)
      } else {
        trees_at(again, row) == trees_at(plan.after, row)
          and trees_at(again, row) != trees_at(hop, row)
      }
  }

  claim plan.leads_to(hop, again)

  filter_same(
    range_list(0, size),
    row => trees_at(again, row) != trees_at(hop, row),
    row => trees_at(plan.after, row) != trees_at(planned, row),
  )
}
