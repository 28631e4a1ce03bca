// Finds slow leaks in the gauge readings of a long test.

pub module

import ./analysis/floor
import ./analysis/groups
import ./analysis/input
import ./analysis/runs

pub type Level = input.Level
pub type Count = input.Count
pub type Reading = input.Reading
pub type Problem = input.Problem
pub type Run = runs.Run

pub data Report {
  runs: List<Run>,
  // Positions in the list of readings.
  low_points: List<Size>,
  // Operations that always ran in the same proportion share a group. Any other that ran is alone.
  groups: List<List<Text>>,
}

// Analyzes one gauge. The readings have to be in order of time, and the restarts needn't be.
pub fn analyze(operations: [Text], readings: [Reading], restarts: [Moment] = []) -> Report
    fails Problem {
  input.check_names(operations)
  input.check_readings(readings, operations.size)

  lives = runs.split(readings, restarts)
  floors = floor.find(readings, lives)
  alike = groups.find(runs.counts_within(readings, lives, operations.size))
  Report {
    runs: lives,
    low_points: floors.flat_map(each => each.low_points),
    groups: alike.map(group => group.map(operation => operations[operation])),
  }
}
