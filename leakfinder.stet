// Finds slow leaks in the gauge readings of a long test.

pub module

import ./analysis/floor
import ./analysis/groups
import ./analysis/input
import ./analysis/runs
import ./analysis/trend

pub type Level = input.Level
pub type Count = input.Count
pub type Reading = input.Reading
pub type Problem = input.Problem
pub type Run = runs.Run
pub type Doubt = trend.Doubt

pub type Verdict =
  // The floor stayed where it was, or fell.
  | steady
  // The floor rose and then stopped, as it does when a cache has filled.
  | leveled_off
  // The floor is still rising, but ever more slowly. A longer test would show whether it stops.
  | filling
  // The floor keeps rising.
  | leak(Leak)
  // The readings don't show which it is. This isn't a clean bill of health.
  | undecided(Doubt)

pub data Leak {
  // How fast the floor rises under the test's average workload, in the gauge's unit.
  per_hour: F64,
}

pub data Report {
  verdict: Verdict,
  runs: List<Run>,
  // Positions in the list of readings.
  low_points: List<Size>,
  // Operations that always ran in the same proportion share a group. Any other that ran is alone.
  groups: List<List<Text>>,
}

// Analyzes one gauge. The readings have to be in order of time, and the restarts needn't be.
pub fn analyze(operations: [Text], readings: [Reading], restarts: [Moment] = []) -> Report
    fails Problem {
  input.check_names(operations)
  input.check_readings(readings, operations.size)

  lives = runs.split(readings, restarts)
  floors = floor.find(readings, lives)
  alike = groups.find(runs.counts_within(readings, lives, operations.size))
  verdict: Verdict = match trend.judge(readings, floors, alike) {
    :steady => :steady
    :leveled_off => :leveled_off
    :filling => :filling
    :undecided(doubt) => :undecided(doubt)
    :growing(growth) => :leak(Leak { per_hour: growth.per_second() * 3600 })
  }

  Report {
    verdict,
    runs: lives,
    low_points: floors.flat_map(each => each.low_points),
    groups: alike.map(group => group.map(operation => operations[operation])),
  }
}
