// Splits the readings at restarts.

import math
import ./input { Reading }

// The readings of one life of the process, which are `readings[start..end]`.
pub data Run { start: Size, end: Size } where start < end

// Whether no restart falls between two times, or on either of them.
pub spec fn is_unbroken(restarts: [Moment], from: Moment, to: Moment) -> Bool {
  every restart in restarts { restart < from or restart > to }
}

pub spec fn Run.spans_no_restart(self, readings: [Reading], restarts: [Moment]) -> Bool {
  @end <= readings.size and is_unbroken(restarts, readings[@start].at, readings[@end - 1].at)
}

// Whether two readings in a row always share a run, unless a restart comes between them.
pub spec fn only_restarts_part(runs: [Run], readings: [Reading], restarts: [Moment]) -> Bool {
  every i in 1..readings.size {
    if is_unbroken(restarts, readings[i - 1].at, readings[i].at) {
      any run in runs { run.start < i < run.end }
    }
  }
}

// A reading with the same time as a restart could be from either side of it, so it's in no run.
pub fn split(readings: [Reading], restarts: [Moment]) -> List<Run> {
  claim every run in result { run.spans_no_restart(readings, restarts) }

  claim if input.is_in_order(readings) { only_restarts_part(result, readings, restarts) }

  in_order = restarts.sorted()
  var runs = List<Run>(), start = 0
  while start < readings.size {
    decreases readings.size - start
    invariant if input.is_in_order(readings) {
      every i in 1..min(start + 1, readings.size) {
        if is_unbroken(restarts, readings[i - 1].at, readings[i].at) {
          any run in runs { run.start < i < run.end }
        }
      }
    }

    next_restart = first_from(in_order, readings[start].at)
    var end = start
    while end < readings.size and is_before(readings[end].at, next_restart) { end += 1 }
    if end > start { runs.push(Run { start, end }) }
    start = max(end, start + 1)
  }

  runs
}

fn first_from(in_order: [Moment], from: Moment) -> Moment? {
  require in_order.is_sorted()
  claim every restart in in_order {
    restart < from or (result is some(first) and first <= restart)
  }

  claim if result is some(first) { first >= from and in_order.has(first) }

  in_order.get(in_order.partition_point(restart => restart < from))
}

fn is_before(at: Moment, restart: Moment?) -> Bool {
  if restart is some(end) { at < end } else { true }
}

// Whether the readings from `from` on are a shutdown: the zeros that end a run which had no others.
spec fn Run.shuts_down_at(self, readings: [Reading], from: Int) -> Bool {
  @start < from < @end <= readings.size
    and every i in @start..@end { (readings[i].level == 0) == (i >= from) }
}

// A monitor may go on recording 0 once the process has exited, which says nothing about the floor.
pub fn Run.without_shutdown(self, readings: [Reading]) -> Run {
  require @end <= readings.size
  claim result == self or (result.start == @start and @shuts_down_at(readings, result.end))
  claim every from in @start..@end {
    if @shuts_down_at(readings, from) { result.end == from }
  }

  var end = @start
  while end < @end and readings[end].level > 0 { end += 1 }
  has_exited = end > @start and every i in end..@end { readings[i].level == 0 }
  if has_exited { Run { start: @start, end } } else { self }
}

// These are called live runs everywhere. Only a report's `runs` and `run_lengths` go by whole ones.
pub fn without_shutdowns(readings: [Reading], runs: [Run]) -> List<Run> {
  runs.map(run => run.without_shutdown(readings))
}

// Cutting a run short brings no restart into it.
pub proof fn shorter_is_unbroken(
  whole: Run,
  shorter: Run,
  readings: [Reading],
  restarts: [Moment],
) {
  require input.is_in_order(readings), whole.spans_no_restart(readings, restarts)
  require shorter.start == whole.start, shorter.end <= whole.end
  claim shorter.spans_no_restart(readings, restarts)
}

pub fn Run.length(self, readings: [Reading]) -> Duration {
  readings[@end - 1].at - readings[@start].at
}

// Whether a reading's counts are used. Those of a run's first reading aren't, since some of that
// work was done before the restart, and nothing says how much.
pub spec fn is_counted(live_runs: [Run], at: Int) -> Bool {
  any run in live_runs { run.start < at < run.end }
}

pub fn counted(live_runs: [Run]) -> List<Size> {
  claim every at: Size { result.has(at) == is_counted(live_runs, at) }

  var positions = List<Size>()
  for i, run in live_runs {
    for next in run.start + 1..run.end {
      invariant every at: Size {
        positions.has(at) == (is_counted(live_runs[..i], at) or run.start < at < next)
      }

      positions.push(next)
    }
  }

  positions
}

// The time that the runs cover, without the gaps between them.
pub fn seconds(readings: [Reading], live_runs: [Run]) -> F64 {
  math.sum_of(live_runs, run => run.length(readings).float_seconds())
}
