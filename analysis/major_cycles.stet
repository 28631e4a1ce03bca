// Follows the floor from one major collection to the next.
//
// Troughs scatter, mostly because a reading comes some time after its collection. If they scatter
// by a fair part of what a major collection frees, the low points keep the troughs of minor ones
// too, and each major one then looks like noise that's large enough to hide a leak.

import ./floor { Floor }
import ./input { Reading }
import ./runs { Run }
import ./steps

// Troughs are thinned to about this many, which smooths out noise and leaves long cycles plain.
// Shorter cycles are merged, and the lowest of several is just as good a low point.
const blocks_per_run = 64

pub type Rise =
  // The floor stayed level, or had stopped rising by the end.
  | stopped
  // It was still rising, but not plainly enough to measure a leak by.
  | doubtful
  | clear

// Each run's floor, with the lowest reading of each major cycle as its low points, and the most
// that any of them was still rising.
pub data MajorCycles { floors: List<Floor>, rise: Rise }

pub fn find(readings: [Reading], floors: [Floor]) -> MajorCycles {
  claim every major in result.floors {
    major.is_within_run() and any each in floors { each.run == major.run }
  }

  // A short run may end before its first major collection, so the longest says what one looks like.
  longest = floors.find_max_by(each => age(readings, each.run, each.run.end - 1))
    else return MajorCycles { floors: [], rise: :stopped }
  troughs = floors.map(each => troughs_in(readings, each.run))
  stride = max(1, troughs[longest].size.ceil_div(blocks_per_run))
  blocks = troughs.map(own => steps.lowest_in_blocks(readings, own, own.size.ceil_div(stride)))
  depths = blocks.map(own => typical_depth(readings, own))

  var majors = List<Floor>()
  for i, each in floors {
    depth = max(depths[i], depths[longest] / 2)
    majors.push(Floor {
      ..each,
      low_points: lowest_of_cycles(readings, each.run, blocks[i], depth),
    })
  }

  scatter = trough_scatter(readings, majors[longest], blocks[longest])
  var found = late_rise(readings, majors[longest], blocks[longest], scatter)
  for i, major in majors {
    if outgrows(readings, major, majors[longest])
        and late_rise(readings, major, blocks[i], scatter) is :clear {
      found = :clear
    }
  }

  // Falls that are within the scatter may not be collections at all.
  if found is :clear and depths[longest] <= scatter { found = :doubtful }
  MajorCycles { floors: majors, rise: found }
}

fn troughs_in(readings: [Reading], run: Run) -> List<Size> {
  claim every at in result { run.start <= at < run.end }

  floor.troughs(readings[run.start..run.end].map(reading => reading.level))
    .map(at => run.start + at)
}

// How far a trough usually is above a later one, which is a little over half of what a major
// collection frees. It's 0 if few of them are, since a passing bump isn't a cycle.
fn typical_depth(readings: [Reading], troughs: [Size]) -> Int {
  var heights = List<Int>(), lowest_later = Int.max_value()
  for at in reverse troughs {
    level = readings[at].level
    if level > lowest_later { heights.push(level - lowest_later) }
    lowest_later = min(lowest_later, level)
  }

  if heights.size * 4 < troughs.size { 0 } else { percentile(heights, 60) }
}

// The first cycle begins with the run, and each other where the troughs have fallen by `depth`.
fn lowest_of_cycles(readings: [Reading], run: Run, troughs: [Size], depth: Int) -> List<Size> {
  claim every low in result { low == run.start or troughs.has(low) }

  if depth == 0 { return [run.start] }

  var lows = List<Size>(), low = run.start, top = 0
  for at in troughs {
    level = readings[at].level
    top = max(top, level)
    if top - level >= depth {
      lows.push(low)
      low = at
      top = level
    } else if level < readings[low].level {
      low = at
    }
  }

  lows.push(low)

  // The readings may have begun partway up a cycle, and so missed its floor.
  if lows is [first, second, ..] and rise(readings, first, second) < 0 { _ = lows.remove(0) }
  lows
}

// How far above the floor a trough can be. That's as far as the gauge climbs between two readings,
// unless the troughs are far more even than that, as when readings are taken at each collection.
fn trough_scatter(readings: [Reading], major: Floor, troughs: [Size]) -> Int {
  whole_run: List<Size> = List.filled_by(major.run.end - major.run.start, i => major.run.start + i)
  climb = percentile(changes(readings, whole_run).filter(change => change > 0), 95)

  // The largest falls are the major collections.
  between = changes(readings, troughs).sorted()
  [least, .., most] = between[min(between.size, major.low_points.size)..] else return climb
  spread = most / 2 - least / 2
  if spread < climb / 10 { spread } else { climb }
}

// Judges the second half of a run, which leaves out most warm-up.
fn late_rise(readings: [Reading], major: Floor, troughs: [Size], scatter: Int) -> Rise {
  middle = low_nearest(readings, major, 0.5) else return :stopped
  lows = major.low_points
  risen = rise(readings, lows[middle], major.last_low())

  // A long cycle may only be a stretch in which the troughs were level, and so never fell.
  last_quarter = troughs.last_items(max(2, troughs.size / 4)).map(at => readings[at].level).sorted()
  if last_quarter is [least, .., most] and most - least < risen / 4 { return :stopped }

  is_above_scatter = lows[..=middle].all(low => rise(readings, low, major.last_low()) > scatter)
  keeps_pace = pace_since(readings, major, 0.75) > pace_since(readings, major, 0.5) / 4
  if is_above_scatter and keeps_pace { return :clear }

  // Anything less has to come in every cycle.
  if lows.size < 3 or changes(readings, lows).any(change => change <= 0) { return :stopped }

  // Troughs also creep up as two timers drift apart, but never by more than they scatter, and that
  // doesn't lift the rest of the cycle.
  lifts_cycles = lift(readings, lows[middle..], major.run.end) > 0.6 * F64(risen)
  if is_above_scatter or (risen > scatter / 5 and lifts_cycles) { :doubtful } else { :stopped }
}

// A shorter run may just have ended during its warm-up, so it has to rise twice as much as the
// longest did at the same age.
fn outgrows(readings: [Reading], major: Floor, longest: Floor) -> Bool {
  from = major.low_points[low_nearest(readings, major, 0.5) else return false]
  to = major.last_low()
  start = age(readings, major.run, from)
  end = age(readings, major.run, to)
  lows = longest.low_points
  before = lows.last_where(low => age(readings, longest.run, low) <= start) else lows[0]
  after = lows.first_where(low => age(readings, longest.run, low) >= end) else longest.last_low()
  rise(readings, from, to) / 2 > rise(readings, before, after)
}

// The rise in each second, over what's left after some part of the way to the last low point.
fn pace_since(readings: [Reading], major: Floor, part: F64) -> F64 {
  from = major.low_points[low_nearest(readings, major, part) else return 0]
  to = major.last_low()
  F64(rise(readings, from, to)) / (readings[to].at - readings[from].at).float_seconds()
}

// Which low point is nearest to some part of the way to the last one, apart from the last itself.
fn low_nearest(readings: [Reading], major: Floor, part: F64) -> Size? {
  wanted = part * age(readings, major.run, major.last_low())
  earlier = major.low_points[..major.low_points.size - 1]
  earlier.find_min_by(low => (age(readings, major.run, low) - wanted).abs())
}

// How much the cycles rose from the first to the last, going by all their readings. Each is
// compared with the one before, as far as the shorter of the two goes.
fn lift(readings: [Reading], lows: [Size], run_end: Size) -> F64 {
  var total = 0.0, pairs = 0
  for i in 1..lows.size {
    shared = min(lows[i] - lows[i - 1], (lows.get(i + 1) else run_end) - lows[i])
    for offset in 0..shared {
      total += F64(rise(readings, lows[i - 1] + offset, lows[i] + offset))
    }

    pairs += shared
  }

  total / F64(pairs) * F64(lows.size - 1)
}

fn rise(readings: [Reading], from: Size, to: Size) -> Int {
  readings[to].level - readings[from].level
}

// The rise from each of some readings to the next.
fn changes(readings: [Reading], positions: [Size]) -> List<Int> {
  List.filled_by(max(0, positions.size - 1), i => rise(readings, positions[i], positions[i + 1]))
}

// The seconds since the run's first reading.
fn age(readings: [Reading], run: Run, at: Size) -> F64 {
  (readings[at].at - readings[run.start].at).float_seconds()
}

fn percentile(amounts: [Int], percent: Int) -> Int {
  if amounts.is_empty() { 0 } else { amounts.sorted()[(amounts.size - 1) * percent / 100] }
}
