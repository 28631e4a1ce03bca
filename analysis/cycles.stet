// Recognizes a gauge that keeps returning to one floor. This looks at the raw readings, in exact
// arithmetic, and overrules whatever the low points and the fit suggest.

import ./input { Reading }

// Whether a run never rises, or comes back to one floor after every cycle. Its last cycle may be
// unfinished. If that holds smaller cycles, as a major collection's does, it can only be up to
// twice as long as an earlier one, or no leak that began late would ever be found.
pub fn returns_to_floor(run: [Reading]) -> Bool {
  floor = lowest_fall(run) else return never_rises(run)
  var last_visit: Size? = none, longest_cycle = 0, last_trough = 0
  for i in 0..run.size {
    if is_trough(run, i) { last_trough = i }
    if not is_visit(run, i, floor) { continue }
    if last_visit is some(previous) { longest_cycle = max(longest_cycle, i - previous) }
    last_visit = i
  }

  back = last_visit else panic("the run fell to its floor")
  never_rises(run)
    or (longest_cycle > 0 and (last_trough <= back or run.size - 1 - back <= 2 * longest_cycle))
}

fn never_rises(run: [Reading]) -> Bool {
  for i in 1..run.size {
    if run[i].level > run[i - 1].level { return false }
  }

  true
}

fn lowest_fall(run: [Reading]) -> Int? {
  var lowest: Int? = none
  for i in 1..run.size {
    level = run[i].level
    if level < run[i - 1].level { lowest = min(lowest else level, level) }
  }

  lowest
}

// Whether the run starts on the floor or lands on it here.
fn is_visit(run: [Reading], i: Size, floor: Int) -> Bool {
  run[i].level == floor and (i == 0 or run[i - 1].level > floor)
}

fn is_trough(run: [Reading], i: Size) -> Bool {
  0 < i < run.size - 1 and run[i - 1].level > run[i].level and run[i].level <= run[i + 1].level
}
