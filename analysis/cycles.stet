// Recognizes a gauge that keeps returning to one floor. This looks at the raw readings, in exact
// arithmetic, and overrules whatever the low points and the fit suggest.

import ./input { Reading }

// Whether a run comes back to `floor` after every cycle. It has completed at least one cycle that
// began there, and never fell below it. Nothing is said of the peaks.
//
// The last cycle may be unfinished. If that holds smaller cycles, as a major collection's does, it
// can only be up to twice as long as an earlier one, or no leak that began late would ever be
// found.
pub spec fn cycles_on(run: [Reading], floor: Int) -> Bool {
  (every i in 1..run.size { run[i].level >= run[i - 1].level or run[i].level >= floor })
    and any from in 0..run.size {
      any to in from + 1..run.size {
        any back in to..run.size {
          is_cycle(run, floor, from, to)
            and lands_on(run, floor, back)
            and (run.size - 1 - back <= 2 * (to - from)
              or every i in back + 1..run.size { not turns_up(run, i) })
        }
      }
    }
}

spec fn is_cycle(run: [Reading], floor: Int, from: Int, to: Int) -> Bool {
  lands_on(run, floor, from)
    and lands_on(run, floor, to)
    and every i in from + 1..to { not lands_on(run, floor, i) }
}

spec fn lands_on(run: [Reading], floor: Int, i: Int) -> Bool {
  0 <= i < run.size and run[i].level == floor and (i == 0 or run[i - 1].level > floor)
}

spec fn turns_up(run: [Reading], i: Int) -> Bool {
  0 < i < run.size - 1 and run[i - 1].level > run[i].level and run[i + 1].level >= run[i].level
}

pub spec fn keeps_its_floor(run: [Reading]) -> Bool {
  (every i in 1..run.size { run[i].level <= run[i - 1].level })
    or any floor: Int { cycles_on(run, floor) }
}

pub fn returns_to_floor(run: [Reading]) -> Bool {
  claim if keeps_its_floor(run) { result }

  floor = lowest_fall(run) else return never_rises(run)
  var last_visit: Size? = none, longest_cycle = 0, last_trough = 0
  for i in 0..run.size {
    invariant last_trough == 0 or (last_trough < i and turns_up(run, last_trough))
    invariant if last_visit is some(at) { at < i and lands_on(run, floor, at) }
    invariant every j in 0..i {
      if lands_on(run, floor, j) { last_visit is some(at) and at >= j }
    }

    invariant every to in 0..i {
      every from in 0..to {
        if is_cycle(run, floor, from, to) { longest_cycle >= to - from }
      }
    }

    if is_trough(run, i) { last_trough = i }
    if not is_visit(run, i, floor) { continue }
    if last_visit is some(previous) { longest_cycle = max(longest_cycle, i - previous) }
    last_visit = i
  }

  back = last_visit else panic("the run fell to its floor")
  never_rises(run)
    or (longest_cycle > 0 and (last_trough <= back or run.size - 1 - back <= 2 * longest_cycle))
}

fn never_rises(run: [Reading]) -> Bool {
  for i in 1..run.size {
    if run[i].level > run[i - 1].level { return false }
  }

  true
}

fn lowest_fall(run: [Reading]) -> Int? {
  claim every i in 1..run.size {
    if run[i].level < run[i - 1].level { result is some(level) and level <= run[i].level }
  }

  claim if result is some(level) {
    any i in 1..run.size { run[i].level == level and level < run[i - 1].level }
  }

  var lowest: Int? = none
  for i in 1..run.size {
    level = run[i].level
    if level < run[i - 1].level { lowest = min(lowest else level, level) }
  }

  lowest
}

// Whether the run starts on the floor or lands on it here.
fn is_visit(run: [Reading], i: Size, floor: Int) -> Bool {
  run[i].level == floor and (i == 0 or run[i - 1].level > floor)
}

fn is_trough(run: [Reading], i: Size) -> Bool {
  0 < i < run.size - 1 and run[i - 1].level > run[i].level and run[i].level <= run[i + 1].level
}
