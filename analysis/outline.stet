// Picks the readings that bound a run's floor, and says how far above it they may be.
//
// A verdict's low points won't always do. They may include the troughs of minor collections, or
// leave out troughs that crept down with two timers, and either could hide a leak.

import ./floor { Floor, many_cycles }
import ./runs { Run }
import ./steps
import ./timers/timing
import ./trace { Trace, large, percentile }

// More lows than this would cost time and add little.
const most_lows = 256

// Fewer troughs than this don't show how widely they scatter.
const fewest_for_scatter = 8

pub data Outline {
  run: Run,
  trace: Frozen<Trace>,
  // Positions in the trace, in order.
  lows: List<Size>,
  // How far one of them may be above the floor.
  scatter: F64,
  // Whether the collections are on a timer that the readings don't keep step with.
  is_out_of_step: Bool,
  // How many troughs or low points they were picked from.
  sightings: Size,
  // How much garbage had been collected by each reading.
  freed: List<F64>,
}

// For each low, the previous one or the run's start, and itself, as positions in all the readings.
pub fn Outline.legs(self) -> List<(Size, Size)> {
  List.filled_by(@lows.size, i => (@run.start + (@lows.get(i - 1) else 0), @run.start + @lows[i]))
}

// How far the floor rose, over the fewest lows that span two ages.
pub fn Outline.rise_around(self, from_age: F64, to_age: F64) -> F64 {
  from = @lows.last_where(low => @trace.age(low) <= from_age) else 0
  to = @lows.first_where(low => @trace.age(low) >= to_age) else @lows[@lows.size - 1]
  F64(@trace.rise(from, to))
}

// One outline for each run that took any time.
pub fn find(floors: [Floor], runaways: [Run]) -> List<Outline> {
  floors
    .map(each => Outline(each, runaways.has(each.run)))
    .filter(each => takes_time(each.trace, each.lows))
}

fn Outline.new(known: Floor, is_runaway: Bool) -> Outline {
  run = known.run
  trace = known.trace
  troughs = trace.troughs
  freed = if troughs.size < many_cycles { List.filled(trace.size(), 0.0) } else { trace.freed() }

  // Troughs scatter less in a quiet end than they did when half of the work had been done.
  half_done = freed.find_where(so_far => so_far > freed[freed.size - 1] / 2) else trace.size()
  start = min(half_done, trace.size() / 2)
  late = troughs.last_items(max(2 * fewest_for_scatter, troughs.count(at => at >= start)))
  scatter = late_scatter(trace, start, late)
  low_points: List<Size> = known.low_points.map(low => low - run.start)
  bottoms = major_lows(trace, troughs, scatter) else without_bumps(troughs, low_points)

  var lows = lowest_few(trace, bottoms, most_lows)
  if is_runaway { lows.push_unique(trace.size() - 1) }
  if not takes_time(trace, lows) { lows = [0, trace.size() - 1] }
  Outline {
    run,
    trace,
    lows,
    scatter,
    is_out_of_step: timing.of(late) is :out_of_step,
    sightings: max(troughs.size, low_points.size),
    freed,
  }
}

fn takes_time(trace: Trace, lows: [Size]) -> Bool {
  lows is [first, .., last] and trace.age(first) < trace.age(last)
}

// At most so many of the lows, each the lowest in its block.
fn lowest_few(trace: Trace, lows: [Size], most: Size) -> List<Size> {
  steps.lowest_in_blocks(lows, min(lows.size, most), at => trace.heights[at])
}

// The low points leave out a passing bump. If they leave out most of the troughs, it isn't one.
fn without_bumps(troughs: [Size], low_points: [Size]) -> List<Size> {
  if low_points.size * 2 <= troughs.size { return troughs }
  low_points + troughs.filter(at => at > low_points[low_points.size - 1])
}

// The lowest trough after each fall that the scatter can't explain, or none if those aren't major
// collections. major_cycles.stet merges short cycles, and so can't say where the last one began.
fn major_lows(trace: Trace, troughs: [Size], scatter: F64) -> List<Size>? {
  changes = trace.changes(troughs)
  var cycles = List<List<Size>>(), falls = List<Int>()
  for i, change in changes {
    if F64(-change) > 1.25 * scatter {
      cycles.push([])
      falls.push(-change)
    }

    if edit cycles.last() is some(cycle) { cycle.push(troughs[i + 1]) }
  }

  // A floor that wanders has such falls too, but they don't stand out from its other steps.
  usual_step = percentile(changes.map(change => change.abs()), 50)
  stands_out = F64(percentile(falls, 50)) >= min(2 * scatter, 3 * F64(usual_step))
  if cycles.size < 2 or not stands_out { return none }

  finished = cycles[..cycles.size - 1]
  lows = cycles.flat_map(cycle => lowest_few(trace, cycle, 1))

  // Minor troughs climb all through a cycle, where those between two spikes stay on the floor.
  climbing = finished.count(cycle => {
    climb_over(trace, cycle[..=cycle.size / 2]) > max(0, climb_over(trace, cycle) / 4)
  })

  if climbing * 2 < finished.size { return none }

  // The last cycle's troughs only count once they outlast or outgrow what a collection would clear.
  open = cycles[cycles.size - 1]
  usual_climb = percentile(finished.map(cycle => climb_over(trace, cycle)), 50)
  is_overdue = finished.all(cycle => open.size > 2 * cycle.size)
    or F64(climb_over(trace, open)) > 1.5 * F64(usual_climb) + scatter
  if is_overdue { lows[..finished.size] + lowest_few(trace, open, 16) } else { lows }
}

fn climb_over(trace: Trace, troughs: [Size]) -> Int {
  trace.rise(troughs[0], troughs[troughs.size - 1])
}

// The scatter of the troughs from `start` on, of which `late` has the last. Unlike `Moves.scatter`,
// this is less if the troughs are more even than that, unless they're on a timer, whose drift can
// cancel a leak as evenly as it comes.
fn late_scatter(trace: Trace, start: Size, late: [Size]) -> F64 {
  moves = trace.moves_in(start, trace.size())

  // Levels are whole numbers, so even one that never moved may have gained nearly 1.
  if moves.climbs.size <= 1 { return 1 }
  if late.size < fewest_for_scatter { return F64(large(moves.climbs)) + 1 }

  garbage = F64(moves.scatter())
  seen = 3 * floor.typical_bend(trace.heights_at(late))
  (if timing.of(late) is :uneven { min(garbage, seen) } else { garbage }) + 1
}
