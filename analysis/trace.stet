// One run's readings, with nothing that would place them against another run's, and the measures
// that are taken of them. floor.find makes each trace once, and all the later steps share it.

import ./input { Reading }
import ./runs { Run }

pub type Trace {
  // For each reading, how far it's above the run's first, and how long after.
  pub readonly heights: List<Int>,
  pub readonly ages: List<Duration>,
  // The positions at which each fall ended.
  pub readonly troughs: List<Size>,
}
  claim every at in @troughs { at < @heights.size }

pub fn Trace.new(readings: [Reading], run: Run) -> Trace {
  own = readings[run.start..run.end]
  heights = own.map(reading => reading.level - own[0].level)
  Trace { troughs: troughs_in(heights), heights, ages: own.map(reading => reading.at - own[0].at) }
}

// Where each fall ended. A fall that's still under way at the last reading hasn't ended.
pub fn troughs_in(heights: [Int]) -> List<Size> {
  claim every at in result { at < heights.size }

  var found = List<Size>(), fell_to: Size? = none
  for i in 1..heights.size {
    if heights[i] < heights[i - 1] {
      fell_to = i
    } else if (heights[i] > heights[i - 1] or i == heights.size - 1)
        and fell_to.take() is some(at) {
      found.push(at)
    }
  }

  found
}

// How many readings there were from each of some troughs or low points to the next.
pub fn cycle_lengths(lows: [Size]) -> List<Int> {
  List.filled_by(max(0, lows.size - 1), i => lows[i + 1] - lows[i])
}

pub fn Trace.size(self) -> Size { @heights.size }

// The seconds from the run's first reading to one of the others, or to each.
pub fn Trace.age(self, at: Size) -> F64 { @ages[at].float_seconds() }
pub fn Trace.clock(self) -> List<F64> { @ages.map(age => age.float_seconds()) }

// How long the run lasted.
fn Trace.length(self) -> Duration { @ages[@size() - 1] }
pub fn Trace.seconds(self) -> F64 { @length().float_seconds() }

// Which of some runs lasted longest.
pub fn find_longest(traces: [Frozen<Trace>]) -> Size? { traces.find_max_by(each => each.length()) }

pub fn Trace.rise(self, from: Size, to: Size) -> Int { @heights[to] - @heights[from] }

pub fn Trace.heights_at(self, positions: [Size]) -> List<Int> { positions.map(at => @heights[at]) }

// The rise from each of some readings to the next.
pub fn Trace.changes(self, positions: [Size]) -> List<Int> {
  List.filled_by(max(0, positions.size - 1), i => @rise(positions[i], positions[i + 1]))
}

// The lowest height among the readings in `start..end`.
pub fn Trace.lowest(self, start: Size, end: Size) -> Int {
  @heights[start..end].min() else panic("a stretch has readings")
}

// How far the gauge went up from one reading to the next each time that it did, and how far down.
pub data Moves { climbs: List<Int>, falls: List<Int> }

// Its moves among the readings in `start..end`.
pub fn Trace.moves_in(self, start: Size, end: Size) -> Moves {
  var climbs = List<Int>(), falls = List<Int>()
  for at in start + 1..end {
    change = @rise(at - 1, at)
    if change > 0 { climbs.push(change) } else if change < 0 { falls.push(-change) }
  }

  Moves { climbs, falls }
}

pub fn Trace.moves(self) -> Moves { @moves_in(0, @size()) }

// How far a reading can miss the floor by. That's what the gauge climbs between two of them, but
// for what it never gives back.
//
// This goes by the moves alone, so it holds for any reading. `scatter` means the same everywhere,
// but three modules know more about their own lows, and say how: outline.stet, major_cycles.stet
// and late_climb.stet.
pub fn Moves.scatter(self) -> Int { min(large(@climbs), large(@falls)) }

// The size of a large move, though not of a rare one such as a spike's.
pub fn large(moves: [Int]) -> Int { percentile(moves, 95) }

// How much work had been done by each reading, going by how far the gauge had climbed in all. The
// counts wouldn't do, since they may be missing, and don't say how heavy each operation is.
pub fn Trace.load(self) -> List<F64> {
  var totals: List<F64> = [0], climb = 0
  for i in 1..@size() {
    // A fall hides the climb that came with it, which is taken to be like the one before.
    if @rise(i - 1, i) >= 0 { climb = @rise(i - 1, i) }
    totals.push(totals[i - 1] + F64(climb))
  }

  totals
}

// How far the gauge had come down in all by each reading. Unlike the load, that leaves out a cache.
// A rare fall, such as a spike's, only counts as much as a large ordinary one.
pub fn Trace.freed(self) -> List<F64> {
  ordinary = large(@moves().falls)
  var totals: List<F64> = [0]
  for i in 1..@size() {
    totals.push(totals[i - 1] + F64(@rise(i, i - 1).clamp(0, ordinary)))
  }

  totals
}

// Whether a run is the same in two sets of readings, but for being moved up or down as a whole, or
// to another time.
pub spec fn is_moved(a: [Reading], b: [Reading], run: Run) -> Bool {
  run.end <= min(a.size, b.size) and every i in run.start..run.end {
    a[i].level - a[run.start].level == b[i].level - b[run.start].level
      and a[i].at - a[run.start].at == b[i].at - b[run.start].at
  }
}

pub fn percentile(amounts: [Int], percent: Int) -> Int {
  if amounts.is_empty() { 0 } else { amounts.sorted()[(amounts.size - 1) * percent / 100] }
}
