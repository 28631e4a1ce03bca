// One run's readings, with nothing that would place them against another run's.

import ./input { Reading }
import ./runs { Run }

// For each reading, how far it's above the run's first, and how long after.
pub data Trace { heights: List<Int>, ages: List<Duration> }

pub fn Trace.new(readings: [Reading], run: Run) -> Trace {
  own = readings[run.start..run.end]
  Trace {
    heights: own.map(reading => reading.level - own[0].level),
    ages: own.map(reading => reading.at - own[0].at),
  }
}

pub fn Trace.size(self) -> Size { @heights.size }

pub fn Trace.rise(self, from: Size, to: Size) -> Int { @heights[to] - @heights[from] }

// The rise from each of some readings to the next.
pub fn Trace.changes(self, positions: [Size]) -> List<Int> {
  List.filled_by(max(0, positions.size - 1), i => @rise(positions[i], positions[i + 1]))
}

// The lowest height among the readings in `start..end`.
pub fn Trace.lowest(self, start: Size, end: Size) -> Int {
  @heights[start..end].min() else panic("a stretch has readings")
}

// How far a reading can miss the floor by. That's what the gauge climbs between two of them, but
// for what it never gives back.
pub fn Trace.scatter(self) -> Int {
  changes = @changes(List.filled_by(@size(), i => i))
  climbs = changes.filter(change => change > 0)
  falls = changes.filter(change => change < 0).map(change => -change)
  min(percentile(climbs, 95), percentile(falls, 95))
}

// The seconds since the run's first reading.
pub fn Trace.age(self, at: Size) -> F64 { @ages[at].float_seconds() }

pub fn Trace.seconds(self) -> List<F64> { @ages.map(age => age.float_seconds()) }

// How much work had been done by each reading, going by how far the gauge had climbed in all. The
// counts wouldn't do, since they may be missing, and don't say how heavy each operation is.
pub fn Trace.load(self) -> List<F64> {
  var totals: List<F64> = [0], climb = 0
  for i in 1..@size() {
    // A fall hides the climb that came with it, which is taken to be like the one before.
    if @rise(i - 1, i) >= 0 { climb = @rise(i - 1, i) }
    totals.push(totals[i - 1] + F64(climb))
  }

  totals
}

// How far the gauge had come down in all by each reading. Unlike the load, that leaves out a cache.
// A rare fall, such as a spike's, only counts as much as a large ordinary one.
pub fn Trace.freed(self) -> List<F64> {
  falls = List.filled_by(@size() - 1, i => max(0, @rise(i + 1, i)))
  ordinary = percentile(falls.filter(fall => fall > 0), 95)
  var totals: List<F64> = [0]
  for i, fall in falls { totals.push(totals[i] + F64(min(fall, ordinary))) }
  totals
}

// Whether a run is the same in two sets of readings, but for being moved up or down as a whole, or
// to another time.
pub spec fn is_moved(a: [Reading], b: [Reading], run: Run) -> Bool {
  run.end <= min(a.size, b.size) and every i in run.start..run.end {
    a[i].level - a[run.start].level == b[i].level - b[run.start].level
      and a[i].at - a[run.start].at == b[i].at - b[run.start].at
  }
}

pub fn percentile(amounts: [Int], percent: Int) -> Int {
  if amounts.is_empty() { 0 } else { amounts.sorted()[(amounts.size - 1) * percent / 100] }
}
