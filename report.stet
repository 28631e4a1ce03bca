// Puts a report together.

part of leakfinder

// If blackouts left out some readings, these are the kept ones, and `positions` says where each is
// in the caller's list. The report's own positions are among the kept ones.
fn report_on(
  operations: [Text],
  readings: [Reading],
  restarts: [Moment],
  limit: Level?,
  positions: [Size]?,
) -> Report fails Problem {
  input.check_names(operations)
  input.check_readings(readings, operations.size)

  whole_runs = runs.split(readings, restarts)
  live_runs = runs.without_shutdowns(readings, whole_runs)
  prove every i, run in live_runs { run.spans_no_restart(readings, restarts) } by {
    runs.shorter_is_unbroken(whole_runs[i], run, readings, restarts)
  }

  counted = runs.counted(live_runs)
  counts = input.counts_at(readings, counted, operations.size)
  alike = groups.find(counts)
  names = groups.named(alike, operations)
  proof groups.named_rightly(alike, names, counts, counted, operations, readings, live_runs)
  judgment = verdict.judge(readings, floor.find(readings, live_runs), alike, limit, positions)
  prove floor.find(readings, live_runs).map(each => each.run) == live_runs
  leakage = Leakage(judgment.measured(), readings, live_runs)
  gaining = range.find(readings, judgment, leakage, alike)
  Report {
    verdict: match judgment.trend {
      :steady => :steady
      :leveled_off => :leveled_off
      :filling => :filling
      :undecided(doubt) => :undecided(doubt)
      :growing(growth) =>
        :leak(describe_leak(growth, judgment, leakage, operations, alike, counts, readings, limit))
    },
    runs: whole_runs,
    low_points: judgment.floors.flat_map(each => each.low_points),
    groups: names,
    range: gaining,
    safe_time: forecast.safe_time(limit, gaining.most, leakage, readings, judgment.floors),
    run_lengths: whole_runs.map(run => run.length(readings)),
    uptimes: live_runs.map(run => run.length(readings)),
  }
}

// Says what a leak is down to, when it will use up the resource, and what to run next. `alike` has
// the groups of operations, and `counts` has each operation's counts.
fn describe_leak(
  growth: Growth,
  judgment: Judgment,
  leakage: Leakage,
  operations: [Text],
  alike: [List<Size>],
  counts: [List<Count>],
  readings: [Reading],
  limit: Level?,
) -> Leak {
  proved require groups.are_disjoint(alike)
  proved require every group in alike {
    every operation in group { operation < operations.size }
  }

  floors = judgment.floors
  suspects = blame.suspects(growth, operations, alike)
  background = blame.background(growth)
  ranked = suspects.sorted_by(suspect => (Int(suspect.standing), -suspect.share))
  workload = plan.separating(
    operations,
    suspects,
    alike,
    plan.rates_per_minute(counts, runs.seconds(readings, floors.map(each => each.run))),
    background.standing,
    plan.phase_length(growth, leakage.average, readings, floors),
  )

  proof plan.order_is_ignored(workload, suspects, ranked)
  Leak {
    per_hour: leakage.average * 3600,
    suspects: ranked,
    background,
    forecast: limit.map(
      level => forecast.until(level, leakage.pace, leakage.latest, readings, floors)
    ),
    plan: workload,
    reached_limit: judgment.exhaustion is not none,
  }
}
