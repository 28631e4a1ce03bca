// Finds slow leaks in the gauge readings of a long test.

pub module

part report, summary

import ./analysis/blackout
import ./analysis/blame
import ./analysis/budget
import ./analysis/cycles
import ./analysis/doubt
import ./analysis/floor
import ./analysis/forecast
import ./analysis/groups
import ./analysis/growth { Growth }
import ./analysis/input
import ./analysis/least_squares
import ./analysis/model
import ./analysis/pace { Leakage }
import ./analysis/plan
import ./analysis/range
import ./analysis/runs
import ./analysis/verdict { Judgment }

pub type Level = input.Level
pub type Count = input.Count
pub type Reading = input.Reading
pub type Problem = input.Problem
pub type Blackout = blackout.Blackout
pub type BadBlackout = blackout.BadBlackout
pub type Run = runs.Run
pub type Doubt = doubt.Doubt
pub type Standing = blame.Standing
pub type Suspect = blame.Suspect
pub type Cost = least_squares.Weight
pub type Background = blame.Background
pub type Forecast = forecast.Forecast
pub type Range = range.Range
pub type Budget = budget.Budget
pub type Outcome = budget.Outcome
pub type BadBudget = budget.BadBudget
pub type Plan = plan.Plan
pub type Phase = plan.Phase
pub type Rate = plan.Rate

pub type Verdict =
  // The floor stayed where it was, or fell.
  | steady
  // The floor rose and then stopped, as it does when a cache has filled.
  | leveled_off
  // The floor is still rising, but ever more slowly. A longer test would show whether it stops.
  | filling
  // The floor keeps rising.
  | leak(Leak)
  // The readings don't show which it is. This isn't a clean bill of health.
  | undecided(Doubt)

pub data Leak {
  // How fast the floor rises under the test's average workload, in the gauge's unit.
  per_hour: F64,
  // One for each of the report's groups, with the likeliest first.
  suspects: List<Suspect>,
  background: Background,
  // This is none if no limit was given.
  forecast: Forecast?,
  // A workload that would separate the remaining suspects, or none if that's been done.
  plan: Plan?,
  // Whether some run's floor has already risen to 95% of the limit.
  reached_limit: Bool = false,
}

// The suspects that are confirmed or possible, with the likeliest first.
pub fn Leak.culprits(self) -> List<Suspect> {
  @suspects.filter(suspect => suspect.standing is :confirmed | :possible)
}

pub data Report {
  verdict: Verdict,
  runs: List<Run>,
  // Positions in the list of readings.
  low_points: List<Size>,
  // Operations that always ran in the same proportion share a group. Any other that ran is alone.
  groups: List<List<Text>>,
  range: Range = Range {},
  // How soon the peaks could reach the limit, if the floor gained the most. It counts from the last
  // reading that's in no blackout or shutdown, and is none if there's no limit or no most.
  safe_time: Duration? = none,
  // The time from each run's first reading to its last.
  run_lengths: List<Duration> = [],
  // The same, without the zeros of any shutdown.
  uptimes: List<Duration> = [],
  // This is none unless the report came from `with_budget`.
  budget: Budget? = none,
  // How many readings the blackouts left out.
  left_out: Size = 0,
}

// Analyzes one gauge. The readings have to be in order of time, and the restarts needn't be.
// `limit` is the level at which the resource runs out, which a forecast needs.
pub fn analyze(
  operations: [Text],
  readings: [Reading],
  restarts: [Moment] = [],
  limit: Level? = none,
) -> Report fails Problem {
  // Input is refused exactly when it makes no sense.
  claim succeeds
    == (input.are_distinct(operations)
      and input.is_in_order(readings)
      and every reading in readings { reading.counts.size == operations.size })

  // Operations that always ran in the same proportion are reported together.
  claim if succeeds {
    groups.is_grouping(
      result.groups,
      operations,
      readings,
      runs.without_shutdowns(readings, result.runs),
    )
  }

  // Each group is one suspect, so none of its operations is blamed alone.
  claim if succeeds and result.verdict is :leak(leak) {
    is_permutation(leak.suspects.map(suspect => suspect.operations), result.groups)
      and every suspect in leak.suspects { suspect.costs.size == suspect.operations.size }
  }

  // The suggested workload runs each remaining suspect without the others.
  claim if succeeds and result.verdict is :leak(leak) { plan.separates(leak.plan, leak.suspects) }

  // No run spans a restart.
  claim if succeeds {
    every run in result.runs { run.spans_no_restart(readings, restarts) }
  }

  // Nothing but a restart parts two readings.
  claim if succeeds { runs.only_restarts_part(result.runs, readings, restarts) }

  // Every fit is to steps that were measured between two restarts.
  claim before model.Model.new(_, steps) {
    every step in steps {
      step.is_measured_in(readings) and step.run.spans_no_restart(readings, restarts)
    }
  }

  // A gauge that returns to its floor is never called a leak.
  claim if succeeds and result.verdict is :leak(_) {
    live_runs = runs.without_shutdowns(readings, result.runs)
    any run in live_runs { not cycles.counts_as_level(readings, live_runs, run) }
  }

  // Nor does a run that returns to its floor add to a leak in another.
  claim if succeeds and result.verdict is :leak(_) {
    last verdict.judge returned judged
      and judged.trend is :growing(growth)
      and verdict.is_true_rise(
        growth.model.steps,
        readings,
        runs.without_shutdowns(readings, result.runs),
      )
  }

  claim if succeeds { result.left_out == 0 }

  // Only a leak has a least above 0, so nothing else is ever over a budget.
  claim if succeeds and result.verdict is not :leak(_) { result.range.least == 0 }

  report_on(operations, readings, restarts, limit, positions: none)
}

// Analyzes a gauge without the readings of some blackouts, whose counts go to the next kept
// reading. Positions still refer to the whole list. This is apart from `analyze`, whose callers may
// match on every way that it can fail.
pub fn analyze_with_blackouts(
  operations: [Text],
  readings: [Reading],
  blackouts: [Blackout],
  restarts: [Moment] = [],
  limit: Level? = none,
) -> Report fails Problem | BadBlackout {
  // Every reading is checked, and that comes before the blackouts.
  spec makes_sense = input.are_distinct(operations)
    and input.is_in_order(readings)
    and every reading in readings { reading.counts.size == operations.size }
  claim if not makes_sense { fails Problem }
  claim if makes_sense and (any each in blackouts { each.to < each.from }) { fails BadBlackout }

  spec outside = blackout.outside(blackouts, readings, readings.size)
  claim if succeeds { result.left_out == readings.size - outside.size }

  // A run begins and ends with a kept reading, and spans no restart, even one in a blackout.
  claim if succeeds {
    every run in result.runs {
      outside.has(run.start)
        and outside.has(run.end - 1)
        and run.spans_no_restart(readings, restarts)
    }
  }

  // A blackout doesn't part the readings on either side of it.
  claim if succeeds {
    every i in 1..outside.size {
      if runs.is_unbroken(restarts, readings[outside[i - 1]].at, readings[outside[i]].at) {
        any run in result.runs { run.start <= outside[i - 1] and outside[i] < run.end }
      }
    }
  }

  claim if succeeds and result.verdict is not :leak(_) { result.range.least == 0 }

  input.check_names(operations)
  input.check_readings(readings, operations.size)
  blackout.check(blackouts)

  positions = blackout.kept_positions(readings, blackouts)
  if positions.size == readings.size { return analyze(operations, readings, restarts, limit) }

  kept = blackout.kept_readings(readings, positions)
  report = report_on(operations, kept, restarts, limit, positions)
  prove every i in 1..positions.size {
    if runs.is_unbroken(restarts, readings[positions[i - 1]].at, readings[positions[i]].at) {
      any run in report.runs {
        run.start < i < run.end
          and run.end <= positions.size
          and positions[run.start] <= positions[i - 1]
          and positions[i] <= positions[run.end - 1]
      }
    }
  }

  Report {
    ..report,
    runs: report.runs.map(run => Run {
      start: positions[run.start],
      end: positions[run.end - 1] + 1,
    }),
    low_points: report.low_points.map(low => positions[low]),
    left_out: readings.size - positions.size,
  }
}

// The levels recorded during a blackout change nothing in the report.
pub proof fn lost_levels_are_ignored(
  operations: [Text],
  a: [Reading],
  b: [Reading],
  blackouts: [Blackout],
  restarts: [Moment],
  limit: Level?,
) {
  require blackout.differ_only_in(blackouts, a, b)
  claim if analyze_with_blackouts(operations, a, blackouts, restarts, limit) returns one {
    if analyze_with_blackouts(operations, b, blackouts, restarts, limit) returns other {
      identical(one, other)
    }
  }

  if input.is_in_order(a) { blackout.keeps_the_same(a, b, blackouts) }
}

// Blackouts only matter by the readings that they hold, so one that holds none changes nothing.
pub proof fn only_held_readings_matter(
  operations: [Text],
  readings: [Reading],
  a: [Blackout],
  b: [Blackout],
  restarts: [Moment],
  limit: Level?,
) {
  require every reading in readings {
    blackout.covers(a, reading.at) == blackout.covers(b, reading.at)
  }

  claim if analyze_with_blackouts(operations, readings, a, restarts, limit) returns one {
    if analyze_with_blackouts(operations, readings, b, restarts, limit) returns other {
      identical(one, other)
    }
  }

  claim if every reading in readings { not blackout.covers(a, reading.at) } {
    if analyze_with_blackouts(operations, readings, a, restarts, limit) returns one {
      if analyze(operations, readings, restarts, limit) returns other { identical(one, other) }
    }
  }
}

// The same report, judged against the growth that's acceptable, in the gauge's unit an hour.
pub fn Report.with_budget(self, per_hour: F64) -> Report fails BadBudget {
  claim succeeds == (per_hour.is_finite() and per_hour > 0)

  // A budget changes nothing else in the report.
  claim if succeeds { identical(Report { ..result, budget: @budget }, self) }

  // It's within exactly if its most is no more than the budget, and over if its least is more.
  claim if succeeds {
    result.budget is some(judged)
      and judged.per_hour == per_hour
      and (judged.outcome is :within) == (@range.most is some(most) and most <= per_hour)
      and (judged.outcome is :over) == (@range.least > per_hour)
  }

  if not (per_hour.is_finite() and per_hour > 0) { fail BadBudget {} }
  outcome = budget.outcome(@range, per_hour, @uptimes)
  Report { ..self, budget: Budget { per_hour, outcome } }
}

// Raising the budget never makes the outcome worse.
pub proof fn raising_never_hurts(report: Report, lower: F64, higher: F64) {
  require lower <= higher
  claim if report.with_budget(lower) returns strict {
    if report.with_budget(higher) returns lenient {
      strict.budget is some(was)
        and lenient.budget is some(now)
        and (was.outcome is not :within or now.outcome is :within)
        and (now.outcome is not :over or was.outcome is :over)
    }
  }
}
