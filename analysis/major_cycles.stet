// Follows the floor from one major collection to the next.
//
// Troughs scatter, mostly because a reading comes some time after its collection. If they scatter
// by a fair part of what a major collection frees, the low points keep the troughs of minor ones
// too, and each major one then looks like noise that's large enough to hide a leak.

import ./floor { Floor }
import ./input { Reading }
import ./runs { Run }
import ./steps
import ./trace { Trace, find_longest, is_moved, large, percentile }

// Troughs are thinned to about this many, which smooths out noise and leaves long cycles plain.
// Shorter cycles are merged, and the lowest of several is just as good a low point.
const blocks_per_run = 64

// The fewest readings, on each side of a low point, that say how fast the gauge climbed there.
const least_reach = 30

// From least to most.
pub type Rise =
  // The floor stayed level, or had stopped rising by the end.
  | stopped
  // It was still rising, but not plainly enough to measure a leak by.
  | doubtful
  | clear

pub data MajorCycles {
  // Each run's floor, with the lowest reading of each major cycle as its low points.
  floors: List<Floor>,
  // The most that any of them was still rising.
  rise: Rise,
  // Where a run's last cycle began, if one more major collection could clear all that it has
  // gained.
  open_cycles: Map<Run, Size>,
}

// One run's troughs once they're thinned, and the lowest of each major cycle, as positions in its
// trace.
data Course { troughs: List<Size>, lows: List<Size> } where not lows.is_empty()

fn Course.last_low(self) -> Size { @lows[@lows.size - 1] }

// Runs are compared by their traces, so only by how far each rose or fell within itself.
pub fn find(floors: [Floor]) -> MajorCycles {
  claim every major in result.floors { major.is_in_any(floors) }

  traces = floor.traces_of(floors)
  (courses, rise) = follow(traces)
  majors = List.filled_by(floors.size, i => floors[i].with_lows(courses[i].lows))
  open = List.filled_by(floors.size, i => i).filter(i => ends_mid_cycle(traces[i], courses[i]))
  open_cycles = Map.of(open, i => (majors[i].run, majors[i].last_low()))
  MajorCycles { floors: majors, rise, open_cycles }
}

// No jump at a restart, in level or in time, can change what's found.
pub proof fn ignores_jumps(a: [Reading], b: [Reading], live_runs: [Run]) {
  require every run in live_runs { is_moved(a, b, run) }
  claim if find(floor.find(a, live_runs)) returns one {
    if find(floor.find(b, live_runs)) returns other { one == other }
  }

  floor.ignores_jumps(a, b, live_runs)
}

fn follow(traces: [Frozen<Trace>]) -> (List<Course>, Rise) {
  claim result.0.size == traces.size
  claim every i, course in result.0 {
    every low in course.lows { low == 0 or low < traces[i].size() }
  }

  // A short run may end before its first major collection, so the longest says what one looks like.
  longest = find_longest(traces) else return ([], :stopped)
  stride = max(1, traces[longest].troughs.size.ceil_div(blocks_per_run))
  blocks = traces.map(each => {
    steps.lowest_in_blocks(each.troughs, each.troughs.size.ceil_div(stride), at => each.heights[at])
  })

  depths = List.filled_by(traces.size, i => typical_depth(traces[i], blocks[i]))
  courses = List.filled_by(traces.size, i => {
    depth = max(depths[i], depths[longest] / 2)
    Course { troughs: blocks[i], lows: lowest_of_cycles(traces[i], blocks[i], depth) }
  })

  scatter = trough_scatter(traces[longest], courses[longest])
  var found = late_rise(traces[longest], courses[longest], scatter)
  for i, course in courses {
    if outgrows(traces[i], course, traces[longest], courses[longest])
        and late_rise(traces[i], course, scatter) is :clear {
      found = :clear
    }
  }

  // Falls that are within the scatter may not be collections at all.
  if found is :clear and depths[longest] <= scatter { found = :doubtful }
  (courses, found)
}

// How far a trough usually is above a later one, which is a little over half of what a major
// collection frees. It's 0 if few of them are, since a passing bump isn't a cycle.
fn typical_depth(trace: Trace, troughs: [Size]) -> Int {
  var heights = List<Int>(), lowest_later = Int.max_value()
  for at in reverse troughs {
    level = trace.heights[at]
    if level > lowest_later { heights.push(level - lowest_later) }
    lowest_later = min(lowest_later, level)
  }

  if heights.size * 4 < troughs.size { 0 } else { percentile(heights, 60) }
}

// The first cycle begins with the run, and each other where the troughs have fallen by `depth`.
fn lowest_of_cycles(trace: Trace, troughs: [Size], depth: Int) -> List<Size> {
  claim every low in result { low == 0 or troughs.has(low) }

  if depth == 0 { return [0] }

  var lows = List<Size>(), low: Size = 0, top = Int.min_value()
  for at in troughs {
    level = trace.heights[at]
    top = max(top, level)
    if top - level >= depth {
      lows.push(low)
      low = at
      top = level
    } else if level < trace.heights[low] {
      low = at
    }
  }

  lows.push(low)

  // The readings may have begun partway up a cycle, and so missed its floor.
  if lows is [first, second, ..] and trace.rise(first, second) < 0 { _ = lows.remove(0) }
  lows
}

// Whether the troughs since the last low point have climbed by not much more than a major
// collection usually frees.
fn ends_mid_cycle(trace: Trace, course: Course) -> Bool {
  lows = course.lows
  if lows.size < 2 { return false }
  freed = List.filled_by(lows.size - 1, i => {
    trace.rise(lows[i + 1], highest_trough(trace, course, lows[i], lows[i + 1]))
  })

  climb =
    trace.rise(course.last_low(), highest_trough(trace, course, course.last_low(), trace.size()))
  F64(climb) <= 1.5 * F64(percentile(freed, 50))
}

fn highest_trough(trace: Trace, course: Course, from: Size, to: Size) -> Size {
  course.troughs.filter(at => from <= at < to).max_by(at => trace.heights[at]) else from
}

// How far above the floor a trough can be. That's as far as the gauge climbs between two readings,
// unless the troughs are far more even than that, as when readings are taken at each collection.
// Unlike `Moves.scatter`, it goes by the climbs alone, and by the spread of the minor troughs.
fn trough_scatter(trace: Trace, course: Course) -> Int {
  climb = large(trace.moves().climbs)

  // The largest falls are the major collections.
  between = trace.changes(course.troughs).sorted()
  [least, .., most] = between[min(between.size, course.lows.size)..] else return climb
  spread = most / 2 - least / 2
  if spread < climb / 10 { spread } else { climb }
}

// A leak slows down with the load, as a cache does when it's full. So a rise has only stopped if it
// has by the load as well as by the time.
fn late_rise(trace: Trace, course: Course, run_scatter: Int) -> Rise {
  // Only the last low point's scatter can feign a rise, and it's smaller under a light load.
  last = course.last_low()
  reach = max(least_reach, trace.size() / 16)
  nearby = large(trace.moves_in(max(0, last - reach), min(last + reach, trace.size())).climbs)
  scatter = min(run_scatter, nearby)

  by_time = late_rise_by(trace.clock(), trace, course, scatter)
  by_load = late_rise_by(trace.load(), trace, course, scatter)
  if Int(by_load) > Int(by_time) { by_load } else { by_time }
}

// Judges the second half of a run, which leaves out most warm-up. The clock says how far the run
// had got at each reading.
fn late_rise_by(clock: [F64], trace: Trace, course: Course, scatter: Int) -> Rise {
  middle = low_nearest(clock, course, 0.5) else return :stopped
  lows = course.lows
  risen = trace.rise(lows[middle], course.last_low())

  // A long cycle may only be a stretch in which the troughs were level, and so never fell.
  last_quarter =
    trace.heights_at(course.troughs.last_items(max(2, course.troughs.size / 4))).sorted()
  if last_quarter is [least, .., most] and most - least < risen / 4 { return :stopped }

  is_above_scatter = lows[..=middle].all(low => trace.rise(low, course.last_low()) > scatter)
  keeps_pace = pace_since(clock, trace, course, 0.75) > pace_since(clock, trace, course, 0.5) / 4
  if is_above_scatter and keeps_pace { return :clear }

  // Anything less has to come in every cycle.
  if lows.size < 3 or trace.changes(lows).any(change => change <= 0) { return :stopped }

  // Troughs also creep up as two timers drift apart, but never by more than they scatter, and that
  // doesn't lift the rest of the cycle.
  lifts_cycles = lift(clock, trace, lows[middle..]) > 0.6 * F64(risen)
  if is_above_scatter or (risen > scatter / 5 and lifts_cycles) { :doubtful } else { :stopped }
}

// A shorter run may just have ended during its warm-up, so it has to rise twice as much as the
// longest did at the same age.
fn outgrows(trace: Trace, course: Course, longest: Trace, its_course: Course) -> Bool {
  from = course.lows[low_nearest(trace.clock(), course, 0.5) else return false]
  to = course.last_low()
  start = trace.age(from)
  end = trace.age(to)
  lows = its_course.lows
  before = lows.last_where(low => longest.age(low) <= start) else lows[0]
  after = lows.first_where(low => longest.age(low) >= end) else its_course.last_low()
  trace.rise(from, to) / 2 > longest.rise(before, after)
}

// The rise for each unit of the clock, over what's left after some part of the way to the last low
// point.
fn pace_since(clock: [F64], trace: Trace, course: Course, part: F64) -> F64 {
  from = course.lows[low_nearest(clock, course, part) else return 0]
  to = course.last_low()
  F64(trace.rise(from, to)) / (clock[to] - clock[from])
}

// Which low point is nearest to some part of the way to the last one, apart from the last itself.
fn low_nearest(clock: [F64], course: Course, part: F64) -> Size? {
  wanted = part * clock[course.last_low()]
  earlier = course.lows[..course.lows.size - 1]
  earlier.find_min_by(low => (clock[low] - wanted).abs())
}

// How much the cycles rose from the first to the last, going by all their readings. Each is
// compared with the one before, as far into both by the clock, until the shorter of the two ends.
fn lift(clock: [F64], trace: Trace, lows: [Size]) -> F64 {
  var total = 0.0, pairs = 0
  for i in 1..lows.size {
    var earlier = lows[i - 1]
    for later in lows[i]..(lows.get(i + 1) else trace.size()) {
      wanted = clock[lows[i - 1]] + (clock[later] - clock[lows[i]])
      while earlier < lows[i] and clock[earlier + 1] - wanted < wanted - clock[earlier] {
        earlier += 1
      }

      if earlier == lows[i] { break }
      total += F64(trace.rise(earlier, later))
      pairs += 1
    }
  }

  total / F64(pairs) * F64(lows.size - 1)
}
