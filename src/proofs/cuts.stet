// The lemmas that the proofs in cuts.stet use.
part of cuts

proof fn remedy_is_enough(hop: Hop, after: Hop, pair: Pair) {
  claim if is_cut_from(after, hop) {
    after.passes(pair) == every row, obstacle in hop.obstacles {
      is_enough(hop, pair, obstacle, trees_at(after, row))
    }
  }

  rows_fail_alone(after, pair)
}

proof fn cuts_open_no_gap(hop: Hop, after: Hop) {
  require is_cut_from(after, hop), not hop.survey.has_gap_over(hop.link.gap_limit())
  claim not after.survey.has_gap_over(after.link.gap_limit())

  prove every row, point in hop.survey.points {
    after.survey.points[row].distance == point.distance
  }
}

// A lower pair that passed after the same cuts would have won the tie.
proof fn no_lower_pair_passes(hop: Hop, after: Hop, pair: Pair) {
  require is_best_remedy(hop, after, pair)
  claim every rival in after.pairs {
    if after.passes(rival) { (pair.a, pair.b) <= (rival.a, rival.b) }
  }
}

proof fn first_passing_is_listed(hop: Hop, pair: Pair, verdict: Verdict) {
  require identical(decide(hop), verdict), not hop.survey.has_gap_over(hop.link.gap_limit())
  require hop.pairs.has(pair), hop.passes(pair)
  require every rival in hop.pairs {
    if hop.passes(rival) { (pair.a, pair.b) <= (rival.a, rival.b) }
  }

  claim verdict is :approved(lowest)
    and any listed in lowest { listed.a == pair.a and listed.b == pair.b }
}
