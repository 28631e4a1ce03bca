// Recognizes a gauge that keeps returning to one floor. This looks at the raw readings, in exact
// arithmetic, and overrules whatever the low points and the fit suggest.

import ./input { Reading }
import ./runs { Run }

// Whether a run comes back to `floor` after every cycle. It has completed at least one cycle that
// began there, and never fell below it. Nothing is said of the peaks.
//
// The last cycle may be unfinished. If that holds smaller cycles, as a major collection's does, it
// can only be up to twice as long as an earlier one, or no leak that began late would ever be
// found.
pub spec fn cycles_on(run: [Reading], floor: Int) -> Bool {
  (every i in 1..run.size { run[i].level >= run[i - 1].level or run[i].level >= floor })
    and any from in 0..run.size {
      any to in from + 1..run.size {
        any back in to..run.size {
          is_cycle(run, floor, from, to)
            and lands_on(run, floor, back)
            and (run.size - 1 - back <= 2 * (to - from)
              or every i in back + 1..run.size { not turns_up(run, i) })
        }
      }
    }
}

spec fn is_cycle(run: [Reading], floor: Int, from: Int, to: Int) -> Bool {
  lands_on(run, floor, from)
    and lands_on(run, floor, to)
    and every i in from + 1..to { not lands_on(run, floor, i) }
}

spec fn lands_on(run: [Reading], floor: Int, i: Int) -> Bool {
  0 <= i < run.size and run[i].level == floor and (i == 0 or run[i - 1].level > floor)
}

spec fn turns_up(run: [Reading], i: Int) -> Bool {
  0 < i < run.size - 1 and run[i - 1].level > run[i].level and run[i + 1].level >= run[i].level
}

spec fn only_falls(run: [Reading]) -> Bool {
  every i in 1..run.size { run[i].level <= run[i - 1].level }
}

spec fn keeps_its_floor(run: [Reading]) -> Bool {
  only_falls(run) or any floor: Int { cycles_on(run, floor) }
}

// A run that came down at most once has no whole cycle, and so no two floors to compare.
spec fn has_no_cycle(run: [Reading]) -> Bool {
  every later in 0..run.size {
    every earlier in 0..later { not (turns_up(run, earlier) and turns_up(run, later)) }
  }
}

// Whether a run is no evidence of a leak. Either it keeps its floor, or it has had no cycle yet,
// and a run that's at least as long cycles on its floor.
pub spec fn counts_as_level(readings: [Reading], live_runs: [Run], run: Run) -> Bool {
  own = readings_of(readings, run)
  keeps_its_floor(own)
    or (has_no_cycle(own) and any other in live_runs {
      others = readings_of(readings, other)
      others.size >= own.size and keeps_its_floor(others) and not only_falls(others)
    })
}

spec fn readings_of(readings: [Reading], run: Run) -> [Reading] {
  if run.end <= readings.size { readings[run.start..run.end] } else { [] }
}

// The runs in which a leak may be measured.
pub fn runs_that_may_leak(readings: [Reading], live_runs: [Run]) -> Set<Run> {
  require every run in live_runs { run.end <= readings.size }
  claim every run in result {
    live_runs.has(run) and not counts_as_level(readings, live_runs, run)
  }

  var unsettled = List<Run>(), longest_cycling = 0
  for i, run in live_runs {
    invariant every each in unsettled {
      live_runs.has(each) and not keeps_its_floor(readings_of(readings, each))
    }

    invariant every other in live_runs[..i] {
      others = readings_of(readings, other)
      if keeps_its_floor(others) and not only_falls(others) { others.size <= longest_cycling }
    }

    own = readings[run.start..run.end]
    if not returns_to_floor(own) {
      unsettled.push(run)
    } else if not never_rises(own) {
      longest_cycling = max(longest_cycling, own.size)
    }
  }

  Set.of(unsettled.filter(run => {
    run.end - run.start > longest_cycling or has_cycle(readings[run.start..run.end])
  }))
}

fn has_cycle(run: [Reading]) -> Bool {
  claim result == not has_no_cycle(run)

  var first_trough: Size? = none
  for i in 0..run.size {
    invariant every j in 0..i { turns_up(run, j) == (first_trough is some(at) and at == j) }
    invariant if first_trough is some(at) { at < i and turns_up(run, at) }

    if not is_trough(run, i) { continue }
    if first_trough is not none { return true }
    first_trough = i
  }

  false
}

fn returns_to_floor(run: [Reading]) -> Bool {
  claim result == keeps_its_floor(run)

  floor = lowest_fall(run) else return never_rises(run)
  var last_visit: Size? = none, longest_cycle = 0, last_trough = 0
  spec var cycle_end = 0
  for i in 0..run.size {
    invariant every j in last_trough + 1..i { not turns_up(run, j) }
    invariant if longest_cycle > 0 {
      is_cycle(run, floor, cycle_end - longest_cycle, cycle_end)
        and last_visit is some(at)
        and cycle_end <= at
    }

    invariant last_trough == 0 or (last_trough < i and turns_up(run, last_trough))
    invariant if last_visit is some(at) { at < i and lands_on(run, floor, at) }
    invariant every j in 0..i {
      if lands_on(run, floor, j) { last_visit is some(at) and at >= j }
    }

    invariant every to in 0..i {
      every from in 0..to {
        if is_cycle(run, floor, from, to) { longest_cycle >= to - from }
      }
    }

    if is_trough(run, i) { last_trough = i }
    if not is_visit(run, i, floor) { continue }
    if last_visit is some(previous) and i - previous > longest_cycle {
      longest_cycle = i - previous
      spec cycle_end = i
    }

    last_visit = i
  }

  back = last_visit else panic("the run fell to its floor")
  never_rises(run)
    or (longest_cycle > 0 and (last_trough <= back or run.size - 1 - back <= 2 * longest_cycle))
}

fn never_rises(run: [Reading]) -> Bool {
  claim result == only_falls(run)

  for i in 1..run.size {
    if run[i].level > run[i - 1].level { return false }
  }

  true
}

fn lowest_fall(run: [Reading]) -> Int? {
  claim every i in 1..run.size {
    if run[i].level < run[i - 1].level { result is some(level) and level <= run[i].level }
  }

  claim if result is some(level) {
    any i in 1..run.size { run[i].level == level and level < run[i - 1].level }
  }

  var lowest: Int? = none
  for i in 1..run.size {
    level = run[i].level
    if level < run[i - 1].level { lowest = min(lowest else level, level) }
  }

  lowest
}

// Whether the run starts on the floor or lands on it here.
fn is_visit(run: [Reading], i: Size, floor: Int) -> Bool {
  run[i].level == floor and (i == 0 or run[i - 1].level > floor)
}

fn is_trough(run: [Reading], i: Size) -> Bool {
  0 < i < run.size - 1 and run[i - 1].level > run[i].level and run[i].level <= run[i + 1].level
}
