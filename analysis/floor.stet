// Finds the floor of each run: the readings that show what the gauge never gave back.

import ./input { Reading }
import ./runs { Run }
import ./trace { Trace, cycle_lengths, is_moved }

// With this many cycles, their troughs are enough to follow the floor, however shallow they are.
pub const many_cycles = 16

// A fall is followed over this many bands, which smooths out noise.
const falling_bands = 8

pub data Floor {
  run: Run,
  trace: Frozen<Trace>,
  // Positions in the list of readings, in order.
  low_points: List<Size>,
  // How many more there would have been, if the gauge hadn't gone lower afterward.
  undercut: Int,
  // Whether the gauge came down, and never settled higher again in the second half.
  has_fallen: Bool,
} where not low_points.is_empty() and trace.size() == run.end - run.start

pub spec fn Floor.is_within_run(self) -> Bool {
  every low in @low_points { @run.start <= low < @run.end }
}

// Whether all of its low points are in the run of one of some floors.
pub spec fn Floor.is_in_any(self, floors: [Floor]) -> Bool {
  @is_within_run() and any each in floors { each.run == @run }
}

pub fn Floor.last_low(self) -> Size { @low_points[@low_points.size - 1] }

// The same floor with other low points, which are given as positions in its trace.
pub fn Floor.with_lows(self, lows: [Size]) -> Floor {
  Floor { ..self, low_points: lows.map(low => @run.start + low) }
}

pub fn traces_of(floors: [Floor]) -> List<Frozen<Trace>> { floors.map(floor => floor.trace) }

// How far the gauge got above a low point, in a stretch of `length` readings that began there.
pub data Climb { from: Size, length: Int, height: Int }

// The climb to the peak of each cycle, from one low point to the next.
pub fn Floor.cycles(self, readings: [Reading]) -> List<Climb> {
  List.filled_by(@low_points.size - 1, i => {
    from = @low_points[i]
    own = readings[from..@low_points[i + 1]]
    peak = own.max_by(reading => reading.level) else panic("low points are in order")
    Climb { from, length: own.size, height: peak.level - readings[from].level }
  })
}

// The climb from the last low point to the run's last reading.
pub fn Floor.last_climb(self, readings: [Reading]) -> Climb {
  from = @last_low()
  last = @run.end - 1
  Climb { from, length: last - from, height: readings[last].level - readings[from].level }
}

// Whether the run ends higher than it got in the later half of the way to its last low point.
pub fn Floor.ends_highest(self, readings: [Reading]) -> Bool {
  later = readings[(@run.start + @last_low()) / 2..=@last_low()]
  later.all(reading => reading.level < readings[@run.end - 1].level)
}

// The same floor, without any low point that's higher than another.
pub fn Floor.leveled(self, readings: [Reading]) -> Floor {
  claim result.run == @run and every low in result.low_points { @low_points.has(low) }

  lowest = @low_points.map(low => readings[low].level).min()
  Floor { ..self, low_points: @low_points.filter(low => readings[low].level == lowest) }
}

// A run's low points before its unfinished cycle is cut off, as positions within the run.
// `longest_excursion` counts the readings from one low point to the next, where the gauge seemed to
// settle higher in between and then came down.
data Draft {
  lows: List<Size>,
  has_cycles: Bool,
  longest_excursion: Int,
  undercut: Int,
  has_fallen: Bool,
}

pub fn find(readings: [Reading], live_runs: [Run]) -> List<Floor> {
  claim result.size == live_runs.size and every i, floor in result { floor.run == live_runs[i] }
  claim every floor in result { floor.is_within_run() }

  from_traces(live_runs, live_runs.map(run => Frozen.of(Trace(readings, run))))
}

// No jump at a restart, in level or in time, can change the floors.
pub proof fn ignores_jumps(a: [Reading], b: [Reading], live_runs: [Run]) {
  require every run in live_runs { is_moved(a, b, run) }
  claim if find(a, live_runs) returns one {
    if find(b, live_runs) returns other { identical(one, other) }
  }

  prove every run in live_runs {
    if Trace(a, run) returns one {
      if Trace(b, run) returns other { identical(one, other) }
    }
  }
}

fn from_traces(live_runs: [Run], traces: [Frozen<Trace>]) -> List<Floor> {
  claim result.size == live_runs.size and every i, floor in result { floor.run == live_runs[i] }
  claim every floor in result { floor.is_within_run() }

  drafts = traces.map(each => draft(each))

  // A short run may end before its first collection, so the other runs say how long one can take.
  longest_excursion = drafts.map(each => each.longest_excursion).max() else 0
  longest_cycle =
    drafts.filter(each => each.has_cycles).map(each => widest_gap(each.lows)).max() else 0

  var floors = List<Floor>()
  for i, run in live_runs {
    cycle = if drafts[i].has_cycles {
      longest_excursion
    } else {
      max(longest_excursion, longest_cycle)
    }

    lows = without_unfinished_cycle(drafts[i].lows, run.end - run.start, cycle)
    floors.push(Floor {
      run,
      trace: traces[i],
      low_points: lows.map(low => run.start + low),
      undercut: drafts[i].undercut,
      has_fallen: drafts[i].has_fallen,
    })
  }

  floors
}

fn draft(trace: Trace) -> Draft {
  claim every low in result.lows { low < trace.size() }

  has_cycles = is_cycling(trace)
  candidates: List<Size> = if has_cycles {
    trace.troughs
  } else {
    List.filled_by(trace.size(), i => i)
  }

  settled = trace.heights_at(candidates)
  is_kept = never_undercut(settled)

  var lows = List<Size>(), longest_excursion = 0
  for i, at in candidates {
    if not is_kept[i] { continue }
    if i > 0 and not is_kept[i - 1] {
      longest_excursion = max(longest_excursion, at - (lows.last() else 0))
    }

    lows.push(at)
  }

  Draft {
    lows,
    has_cycles,
    longest_excursion,
    undercut: candidates.size - lows.size,
    has_fallen: has_fallen(settled),
  }
}

// A gauge that mostly just climbs, as a count of handles may, is its own floor. Its few dips would
// give too few low points.
fn is_cycling(trace: Trace) -> Bool {
  [first, .., last] = trace.troughs else return false
  if (last - first) * 3 < trace.size() { return false }
  if trace.troughs.size >= many_cycles { return true }

  var gained = 0.0, given_back = 0.0
  for i in 1..trace.size() {
    change = F64(trace.rise(i - 1, i))
    if change > 0 { gained += change } else { given_back -= change }
  }

  given_back >= gained / 10
}

// Says which heights the gauge never went far below afterward. This drops the troughs of minor
// collections, which climb until a major one clears them. Dips of the size of the noise don't
// count, since keeping only the heights that are never undercut would turn noise into a rise.
fn never_undercut(heights: [Int]) -> List<Bool> {
  allowance = 4 * typical_bend(heights)  // For normal noise, this is over six standard deviations.
  var is_kept = List.filled(heights.size, true), lowest_later = Int.max_value()
  for i, height in reverse heights {
    lowest_later = min(lowest_later, height)

    // The start of a climb that's dropped goes with it, though it's within the allowance.
    leads_up = height > lowest_later and not is_kept[i + 1] and i > 0 and heights[i - 1] < height
    is_kept[i] = F64(height - lowest_later) <= allowance and not leads_up
  }

  is_kept
}

// The median change of slope, which measures noise and ignores both a trend and rare collections.
pub fn typical_bend(heights: [Int]) -> F64 {
  if heights.size < 3 { return 0 }
  var bends = List.filled_by(heights.size - 2, i => {
    (F64(heights[i + 2] - heights[i + 1]) - F64(heights[i + 1] - heights[i])).abs()
  })

  bends.sort_by(bend => bend)
  bends[(bends.size - 1) / 2]
}

// The two ends alone don't show a fall, since start-up may have a spike, and a crash leaves a low
// reading.
fn has_fallen(heights: [Int]) -> Bool {
  late = bands(heights[heights.size / 2..])
  if any i in 1..late.size { late[i].top > late[i - 1].top } { return false }

  // After a warm-up the gauge may never get back to where it began, so a long fall will do instead.
  heights.last() == heights.min()
    or (late.size == falling_bands
      and every i in 1..late.size { late[i].bottom < late[i - 1].bottom })
}

// The lowest and the highest of some heights in a row.
data Band { bottom: Int, top: Int }

fn bands(heights: [Int]) -> List<Band> {
  count = min(falling_bands, heights.size)
  List.filled_by(count, i => {
    own = heights[i * heights.size / count..(i + 1) * heights.size / count].sorted()
    Band { bottom: own[0], top: own[own.size - 1] }
  })
}

pub fn widest_gap(lows: [Size]) -> Int { cycle_lengths(lows).max() else 0 }

// Nothing has undercut a run's last low points, but perhaps only because the run ended first. So
// they're dropped back to the end of the last long cycle, unless the next one is far overdue.
// Cycles vary, and a heap that doubles makes each twice as long as the last.
fn without_unfinished_cycle(lows: [Size], run_size: Int, cycle: Int) -> [Size] {
  var last_end = 0
  for i in 1..lows.size {
    if (lows[i] - lows[i - 1]) * 2 >= cycle { last_end = i }
  }

  if run_size - 1 - lows[last_end] <= 2 * cycle { lows[..=last_end] } else { lows }
}
