import ./links { Link }
import ./samples
import ./units { Growth }
import ./woods { Wood, level_link, wooded_hop }

fn advice_on(link: Link, rows: Str) -> Advice {
  hop = wooded_hop(link, rows)
  advise(hop, verdicts.decide(hop))
}

fn plan_on(link: Link, rows: Str) -> Plan {
  :plan(plan) = advice_on(link, rows) else panic("there's no plan")
  plan
}

test "an approved link and a survey with a large gap get no plan" {
  expect advice_on(level_link(), "5000,100,9.379,") is :not_needed
  expect advice_on(Link { ..level_link(), max_gap_m: 499 }, "5000,100,20,") is :fill_gaps_first
}

test "a row is cut to a whole tenth, or to its height to keep if that's higher" {
  (keep, to): (Str, Height) = each(("", 9.3), ("9.25", 9.3), ("9.3001", 9.301), ("9.379", 9.379))
  plan = plan_on(level_link(), "5000,100,12.0001,{keep}")
  expect plan.cuts.map(cut => (cut.point.trees, cut.to)) == [(12.001, to)]
  expect plan.total == 12.001 - to
}

test "a cut may leave no room to spare, and may go down to the ground" {
  (ground, to): (Str, Height) = each(("100.079", 9.3), ("100.08", 9.2), ("109.379", 0))
  expect plan_on(level_link(), "5000,{ground},12,").cuts.map(cut => cut.to) == [to]
}

test "a row with room isn't trimmed to a tenth, and a tower's own row is like any other" {
  plan = plan_on(level_link(), "0,100,20.001,\n5000,100,9.379,\n10000,100,25,")
  expect plan.cuts.map(cut => (cut.point.distance, cut.to)) == [(0, 20), (10_000, 20)]
  expect plan.total == 5.001
}

test "neither the ground nor what must be kept is lowered, and no tree is raised" {
  (row, left): (Str, Height) =
    each(("109.38,12,", 0), ("100,12,9.3791", 9.38), ("100,12,12", 12), ("100,12,30", 12))
  expect advice_on(level_link(), "5000,{row}") is :not_enough(cleared, _)
    and cleared.obstacles[10].point.trees == left
}

test "a cut leaves room to grow again, or else goes to the ground, which doesn't grow" {
  (row, to): (Str, Height) = each(
    ("100,12,", 6.8),
    ("100,7,", 6.8),
    ("100,12,6.879", 6.879),
    ("106.779,12,", 0.1),
    ("106.78,12,", 0),
    ("109.379,12,", 0),
  )
  plan = plan_on(Link { ..level_link(), tree_growth_m: 2.5 }, "5000,{row}")
  expect plan.cuts.map(cut => cut.to) == [to]
}

test "there's no plan if what must be kept would grow into the beam" {
  row = each("100,12,6.88", "100,7,7", "107,12,0.001", "109.38,12,")
  expect advice_on(Link { ..level_link(), tree_growth_m: 2.5 }, "5000,{row}") is :not_enough(_, _)
}

test "a cut is counted from the surveyed height, whatever the growth" {
  (growth, row, from, to): (Growth, Str, Height, Height) = each(
    (0.079, "100,12,", 12, 9.3),
    (0.08, "100,12,", 12, 9.2),
    (2.5, "109.28,12,", 12, 0),
    (2.5, "109.279,12,", 12, 0),
    (100, "109.28,900,", 900, 0),
    (100, "109.28,900.001,", 900.001, 0),
  )
  plan = plan_on(Link { ..level_link(), tree_growth_m: growth }, "5000,{row}")
  expect plan.cuts.map(cut => (cut.point.trees, cut.to)) == [(from, to)] and plan.total == from - to
}

test "the pair with the fewest metres cut is chosen, though it has more cuts" {
  var link = samples.link([20, 30], [20, 30])
  link.tower_a.feeder_db_per_m = 0.1
  link.tower_b.feeder_db_per_m = 0.1
  link.cases[0].min_margin_db = 22  // Both dishes can't be at 30 m.
  plan = plan_on(link, "0,100,21,\n500,100,17,\n10000,100,29,")
  expect (plan.pair.a, plan.pair.b) == (20, 30) and plan.cuts.size == 2
}

test "a tie goes to the lowest on tower A, and then on tower B" {
  var link = samples.link(each([10, 30], [30, 10]), each([10, 30, 30.01], [30.01, 30, 10]))
  link.tower_a.feeder_db_per_m = 0.1
  link.tower_b.feeder_db_per_m = 0.1
  link.cases[0].min_margin_db = 22
  plan = plan_on(link, "5000,100,12,")
  expect (plan.pair.a, plan.pair.b) == (10, 30) and plan.total == 2.7
}

// The rest compares the advice with a slow model, which tries every allowed height in turn and only
// asks whether the pair passes.

// From the highest, which is to leave the row alone.
fn allowed_heights(point: Point) -> List<Height> {
  var heights: List<Height> = [point.trees]
  for tenths in reverse 0..200 {
    height = Metres.units(100 * tenths)
    if point.keep < height < point.trees { heights.push(height) }
  }

  if point.keep < point.trees { heights.push(point.keep) }
  heights
}

fn model_lowest(hop: Hop) -> List<Height> {
  hop.survey.points.map(point => allowed_heights(point).min() else panic("a row can be left alone"))
}

fn model_cuts(hop: Hop, pair: Pair) -> List<Cut>? {
  var heights = model_lowest(hop), cuts = List<Cut>()
  if not hop.with_trees(heights).passes(pair) { return none }
  for i, point in hop.survey.points {
    for height in allowed_heights(point) {
      heights[i] = height
      if hop.with_trees(heights).passes(pair) { break }
    }

    if heights[i] != point.trees { cuts.push(Cut { point, to: heights[i] }) }
  }

  cuts
}

data Choice { pair: Pair, cuts: List<Cut>, millimetres: Int }

fn model_choice(hop: Hop) -> Choice? {
  var choices = List<Choice>()
  for pair in hop.pairs {
    cuts = model_cuts(hop, pair) else continue
    millimetres = cuts.sum(cut => (cut.point.trees - cut.to).units)
    choices.push(Choice { pair, cuts, millimetres })
  }

  choices.min_by(choice => (choice.millimetres, choice.pair.a, choice.pair.b))
}

test "the advice agrees with the model, and a plan that's carried out is approved" (wood: Wood) {
  growth: Growth = each(0, 0.02, 1.35)
  hop = wood.hop(growth)
  model = model_choice(hop)
  match advise(hop, verdicts.decide(hop)) {
    :not_needed => expect model?.millimetres == 0
    :fill_gaps_first => panic("the survey has no large gap")
    :not_enough(cleared, _) => {
      expect model is none
      expect cleared.obstacles.map(obstacle => obstacle.point.trees) == model_lowest(hop)
      expect cleared.obstacles == wood.hop(growth, cuts_between(hop, cleared)).obstacles
    }
    :plan(plan) => {
      expect model == Choice { pair: plan.pair, cuts: plan.cuts, millimetres: plan.total.units }
      again = wood.hop(growth, plan.cuts)
      expect verdicts.decide(again) is :approved(lowest) and lowest.has(plan.pair)
      expect plan.after.obstacles == again.obstacles
    }
  }
}
