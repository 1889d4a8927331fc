// The report that the engineer reads.
import printf
import unicode
import ./cuts { Advice, Plan, shortfalls }
import ./hops { Hop, Pair }
import ./links { Case }
import ./surveys { Gap, Point }
import ./units { metres_text }
import ./verdicts { Verdict }

pub fn text(hop: Hop, verdict: Verdict) -> Text {
  findings = match verdict {
    :approved(lowest) => approval(hop, lowest)
    :large_gaps(gaps) => gap_refusal(gaps)
    :nothing_passes(highest) => pair_refusal(hop, highest)
  }

  join_lines(heading(hop) + findings)
}

// What --cuts adds to the report.
pub fn advice_text(advice: Advice) -> Text {
  answer: List<Text> = match advice {
    :not_needed => ["No cutting is needed."]
    :fill_gaps_first => ["No cutting plan until the gaps are filled in."]
    :plan(plan) => cutting_plan(plan)
    :not_enough(cleared, highest) => cutting_refusal(cleared, highest)
  }

  join_lines([""] + answer)
}

// A name from a file mustn't be able to start a line of its own, or to control the terminal.
fn join_lines(lines: [Text]) -> Text {
  lines.map(line => "{printf.replace_control_chars(line)}\n").join("")
}

fn heading(hop: Hop) -> List<Text> {
  link = hop.link
  frequency = link.radio.frequency_ghz.text().without_trailing_zeros()
  var lines: List<Text> = [
    "{link.tower_a.name} to {link.tower_b.name}: {metres_text(hop.survey.length)} at {frequency} GHz",
    survey_summary(hop),
  ]
  if link.tree_growth_m > 0 {
    lines.push("Tree growth: {metres_text(link.tree_growth_m)} allowed for")
  }

  lines + [""]
}

fn survey_summary(hop: Hop) -> Text {
  largest = metres_text(hop.survey.largest_gap())
  limit = metres_text(hop.link.gap_limit())
  remark = if hop.link.is_max_gap_over_ceiling() { " (the most allowed on this path)" } else { "" }
  "Survey: {hop.survey.points.size} points, largest gap {largest}, limit {limit}{remark}"
}

fn approval(hop: Hop, lowest: [Pair]) -> List<Text> {
  var lines: List<Text> = [
    "APPROVED: {lowest.size.with_noun("choice", "choices")} of lowest heights.",
  ]
  for pair in lowest { lines += [""] + pair_details(hop, pair) }
  lines
}

fn gap_refusal(gaps: [Gap]) -> List<Text> {
  count = gaps.size.with_noun("large gap", "large gaps")
  var lines: List<Text> = ["NOT APPROVED: the survey has {count} to fill in."]
  for gap in gaps {
    lines.push(
      "  {metres_text(gap.from)} to {metres_text(gap.to)} ({metres_text(gap.to - gap.from)})"
    )
  }

  lines
}

fn pair_refusal(hop: Hop, highest: Pair) -> List<Text> {
  ["NOT APPROVED: no pair of free mounts passes every case. The highest fails like this:", ""]
    + pair_details(hop, highest)
}

fn cutting_plan(plan: Plan) -> List<Text> {
  // with_noun would write "2,500 cuts", and this count has no thousands separator.
  noun = if plan.cuts.size == 1 { "cut" } else { "cuts" }
  var lines: List<Text> = [
    "CUTTING PLAN: {plan.cuts.size} {noun}, {metres_text(plan.total)} in all.",
  ]
  for cut in plan.cuts {
    lines.push("  {place(cut.point)}: from {metres_text(cut.point.trees)} to {metres_text(cut.to)}")
  }

  if plan.after.link.tree_growth_m > 0 and plan.cuts.any(cut => cut.to == 0) {
    lines.push("Rows cut to 0 m must be kept bare.")
  }

  lines + [""] + pair_details(plan.after, plan.pair)
}

fn cutting_refusal(cleared: Hop, highest: Pair) -> List<Text> {
  var lines: List<Text> = [
    "CUTTING ISN'T ENOUGH: with every allowed cut, the highest pair still fails.",
  ]
  for row in shortfalls(cleared, highest) {
    lines.push("  {place(row.obstacle.point)}: {row.lack} m too little room ({row.case.name})")
  }

  lines + [""] + pair_details(cleared, highest)
}

fn pair_details(hop: Hop, pair: Pair) -> List<Text> {
  link = hop.link
  var lines: List<Text> = [
    "{link.tower_a.name} {metres_text(pair.a)}, {link.tower_b.name} {metres_text(pair.b)}",
    "  Limiting obstacle: {limiting_obstacle(hop, pair)}",
    "  Free-space loss: {pair.span.free_space_loss} dB",
  ]
  for line in case_table(hop, pair).lines() { lines.push("  {line}") }
  lines
}

fn limiting_obstacle(hop: Hop, pair: Pair) -> Text {
  case = hop.tightest_case(pair)
  obstacle = hop.tightest(pair, case)
  spare = obstacle.spare(pair.beam, case)
  room = if spare >= 0 { "{spare} m to spare" } else { "{-spare} m too little room" }
  "{place(obstacle.point)}, with {room} ({case.name})"
}

fn case_table(hop: Hop, pair: Pair) -> Text {
  var rows: List<List<Text>> = [["Case", "Margin", "Needs", "Clearance", "Needs", "Over", "Result"]]
  for case in hop.link.cases { rows.push(case_row(hop, pair, case)) }
  unicode.format_table(rows, [:left, :right, :right, :right, :right])
}

fn case_row(hop: Hop, pair: Pair, case: Case) -> List<Text> {
  obstacle = hop.tightest(pair, case)
  [
    case.name,
    // The estimate of diffraction means little for a beam that runs through a hill.
    if hop.is_in_sight(pair, case) { "{hop.margin(pair, case)} dB" } else { "blocked" },
    "{case.min_margin_db} dB",
    "{obstacle.clearance(pair.beam, case.k_factor)} m",
    "{obstacle.clear_zone(case.zone_fraction)} m",
    place(obstacle.point),
    outcome(hop.is_clear(pair, case), hop.has_signal(pair, case)),
  ]
}

table outcome(is_clear: Bool, has_signal: Bool) -> Str {
  true  | true  => "passes"
  true  | false => "weak signal"
  false | true  => "obstructed"
  false | false => "obstructed, weak signal"
}

fn place(point: Point) -> Text {
  kind = if point.trees > 0 { "trees" } else { "ground" }
  "{if point.name.is_empty() { kind } else { point.name }} at {metres_text(point.distance)}"
}
