import leakfinder { Count, Level, Reading, Report, analyze }
import random
import ./helpers { gauge, holds, minute, outcome, passes }

// What has to be true of any report.
fn check(report: Report) {
  expect not report.summary("bytes").is_empty()
  for budget in [5e-324, 0.5, 1e6, F64.max_value()] {
    expect report.with_budget(budget).summary("bytes").starts_with("{report.summary("bytes")}\n")
    if outcome(report, budget) is :unsettled(some(time)) { expect time > 0s }
  }

  range = report.range
  if range.most is some(most) { expect 0 <= range.least <= most and most.is_finite() }
  if passes(report.verdict) { expect range.most is not none }
  if report.verdict is not :leak(_) { expect range.least == 0 }

  :leak(leak) = report.verdict else return
  expect holds(report, leak.per_hour)
  expect leak.per_hour > 0 and leak.per_hour.is_finite()
  expect (leak.suspects.sum(suspect => suspect.share) + leak.background.share).is_near(1, 1e-6)
  expect leak.suspects.map(suspect => suspect.operations).sorted() == report.groups.sorted()
  expect leak.suspects.all(suspect => suspect.costs.all(cost => cost.is_finite()))
  expect leak.background.standing is :confirmed | :possible or not leak.culprits().is_empty()
  if leak.forecast is some(left) {
    expect 0s <= left.peaks_reach_limit <= left.floor_reaches_limit
    expect report.safe_time is some(safe) and 0s <= safe <= left.peaks_reach_limit
  }

  if leak.plan is some(plan) { expect plan.phase_length > 0s }
}

test "any readings get a sound report" (
  rows: List<(Moment, Level, [Count; 2])>,
  restarts: List<Moment>,
  limit: Level?,
) {
  readings = rows
    .sorted_by(row => row.0)
    .map(((at, level, counts)) => Reading { at, level, counts: copy counts[..] })
  check(analyze(["a", "b"], readings, restarts, limit))
}

// Readings that are wholly random are seldom a leak, and so miss most of the code.
test "a rising gauge gets a sound report, at any scale" (seed: u32, limit: Level?) {
  var rng = random.new(seed)
  scales = [0, 1, 3, 1000, 1 << 30, 1 << 52]
  [gap, busy, rare, cost, noise] =
    List.filled_by(5, _ => scales[rng.below(scales.size)]) else panic("there are five")

  var readings = List<Reading>(), restarts = List<Moment>(), at = minute(0), leaked = 0
  for _ in 0..rng.between(5, 120) {
    at += 1us * rng.between(0, gap)
    counts: List<Count> = [rng.between(0, busy), if rng.chance(0.05) { rare } else { 0 }]
    leaked += cost * (counts[0] % 4 + min(counts[1], 9))
    if rng.chance(0.02) { restarts.push(at - 1us * rng.below(2)) }
    readings.push(Reading { at, level: leaked + rng.between(0, noise), counts })
  }

  check(analyze(["a", "b"], readings, restarts, limit))
}

test "readings that all share one time have no trend" {
  readings = List.filled_by(50, i => Reading { at: minute(0), level: 100 * i, counts: [] })
  expect analyze([], readings).verdict is :undecided(:too_few_low_points)
}

test "a slow leak is found at the very top of the range of levels" {
  report = analyze([], gauge(List.filled_by(100, i => Int.max_value() - 99 + i)))
  expect report.verdict is :leak(leak) and leak.per_hour.is_near(60, 0.001)
}

test "a gauge that keeps falling is steady" {
  garbage = each(0, 100)
  levels = List.filled_by(200, i => 1000 - i + garbage * (i % 5))
  expect analyze([], gauge(levels)).verdict is :steady
}

test "one huge allocation during one rare operation isn't enough to call it a leak" {
  readings = List.filled_by(100, i => Reading {
    at: minute(i),
    level: if i < 60 { 1000 } else { 9_000_000 },
    counts: [if i == 60 { 1 } else { 0 }],
  })

  expect analyze(["export"], readings).verdict is :undecided(_)
}
