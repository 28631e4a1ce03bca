// Splits the readings at restarts.

import math
import ./input { Reading }

// The readings of one life of the process, which are `readings[start..end]`.
pub data Run { start: Size, end: Size } where start < end

// Whether no restart falls between two times, or on either of them.
pub spec fn is_unbroken(restarts: [Moment], from: Moment, to: Moment) -> Bool {
  every restart in restarts { restart < from or restart > to }
}

pub spec fn Run.spans_no_restart(self, readings: [Reading], restarts: [Moment]) -> Bool {
  @end <= readings.size and is_unbroken(restarts, readings[@start].at, readings[@end - 1].at)
}

// Whether two readings in a row always share a run, unless a restart comes between them.
pub spec fn only_restarts_part(runs: [Run], readings: [Reading], restarts: [Moment]) -> Bool {
  every i in 1..readings.size {
    if is_unbroken(restarts, readings[i - 1].at, readings[i].at) {
      any run in runs { run.start < i < run.end }
    }
  }
}

// A reading with the same time as a restart could be from either side of it, so it's in no run.
pub fn split(readings: [Reading], restarts: [Moment]) -> List<Run> {
  claim every run in result { run.spans_no_restart(readings, restarts) }

  claim if input.is_in_order(readings) { only_restarts_part(result, readings, restarts) }

  in_order = restarts.sorted()
  var runs = List<Run>(), start = 0
  while start < readings.size {
    decreases readings.size - start
    invariant if input.is_in_order(readings) {
      every i in 1..min(start + 1, readings.size) {
        if is_unbroken(restarts, readings[i - 1].at, readings[i].at) {
          any run in runs { run.start < i < run.end }
        }
      }
    }

    next_restart = first_from(in_order, readings[start].at)
    var end = start
    while end < readings.size and is_before(readings[end].at, next_restart) { end += 1 }
    if end > start { runs.push(Run { start, end }) }
    start = max(end, start + 1)
  }

  runs
}

fn first_from(in_order: [Moment], from: Moment) -> Moment? {
  require in_order.is_sorted()
  claim every restart in in_order {
    restart < from or (result is some(first) and first <= restart)
  }

  claim if result is some(first) { first >= from and in_order.has(first) }

  in_order.get(in_order.partition_point(restart => restart < from))
}

fn is_before(at: Moment, restart: Moment?) -> Bool {
  if restart is some(end) { at < end } else { true }
}

// Whether a reading's counts are used. Those of a run's first reading aren't, since some of that
// work was done before the restart, and nothing says how much.
pub spec fn is_counted(runs: [Run], at: Int) -> Bool {
  any run in runs { run.start < at < run.end }
}

pub fn counted(runs: [Run]) -> List<Size> {
  claim every at: Size { result.has(at) == is_counted(runs, at) }

  var positions = List<Size>()
  for i, run in runs {
    for next in run.start + 1..run.end {
      invariant every at: Size {
        positions.has(at) == (is_counted(runs[..i], at) or run.start < at < next)
      }

      positions.push(next)
    }
  }

  positions
}

// The time that the runs cover, without the gaps between them.
pub fn seconds(readings: [Reading], runs: [Run]) -> F64 {
  math.sum_of(runs, run => (readings[run.end - 1].at - readings[run.start].at).float_seconds())
}
