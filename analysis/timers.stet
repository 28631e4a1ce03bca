// Recognizes a rise that two timers could feign.
//
// If collections and readings each come on a timer, a reading may come a little longer after each
// collection than it did after the last. The troughs then creep up as evenly as a leak would lift
// them, though never by more than the gauge climbs between two readings. They also rise if the
// readings get further apart.

import ./floor { Floor }
import ./growth { Growth }
import ./model { sum_at }
import ./trace { Trace, large, percentile }

// A pace of readings has to last for most of this many, which a blackout's gap doesn't.
const gaps_per_pace = 9

// A fit can overstate the creep, by carrying it back through a warm-up.
const creep_margin = 1.5

// Whether most of the growth could be that creep, which has nothing to do with the operations.
pub fn could_feign(growth: Growth, floors: [Floor]) -> Bool {
  traces = Map.of(floors, each => (each.run, each.trace))
  leaked = growth.leaked()
  var feigned = 0.0
  for own in growth.model.runs() {
    first = growth.model.steps[own[0]]
    trace = traces.get(first.run) else panic("each run has a floor")
    ends = [first.from] + own.map(step => growth.model.steps[step].to)
    lows: List<Size> = ends.map(at => at - first.run.start)
    gained = sum_at(leaked, own)
    schedule = Schedule(trace)
    if schedule.may_drift(trace) and schedule.could_lift(trace, lows, gained) { feigned += gained }
  }

  feigned > growth.total() / 2 and not growth.follows_operations()
}

// When a run was read: the microseconds from each reading to the next, and how far apart they were
// at their fastest pace and at their slowest.
data Schedule { gaps: List<Int>, fastest: Int, slowest: Int }

fn Schedule.new(trace: Trace) -> Schedule {
  gaps = List.filled_by(trace.size() - 1, i => (trace.ages[i + 1] - trace.ages[i]).micros())
  timed = gaps.filter(gap => gap > 0)
  count = max(1, timed.size / gaps_per_pace)
  paces = List.filled_by(count, i => {
    percentile(timed[i * timed.size / count..(i + 1) * timed.size / count], 50)
  })

  Schedule { gaps, fastest: percentile(paces, 0), slowest: percentile(paces, 100) }
}

fn Schedule.may_drift(self, trace: Trace) -> Bool {
  troughs = trace.troughs
  if troughs.size < 2 or @fastest == 0 { return false }

  // Far slower readings may miss whole cycles, and lift the troughs even if there's no timer.
  if @slowest - @fastest >= @fastest / 2 { return true }

  // Keeping step at one pace says nothing about another.
  has_one_pace = @slowest == @fastest and @gaps.all(gap => gap % @fastest == 0)
  if has_one_pace and keeps_step(trace.heights_at(troughs)) { return false }

  // Each collection came in the gap before its trough. On a timer, one length then fits all the
  // cycles. The longest and the shortest are ignored, since a collection may have been missed.
  var shortest = List<Int>(), longest = List<Int>()
  for i in 1..troughs.size {
    (from, to) = (troughs[i - 1], troughs[i])
    shortest.push((trace.ages[to - 1] - trace.ages[from]).micros())
    longest.push((trace.ages[to] - trace.ages[from - 1]).micros())
  }

  percentile(shortest, 90) < percentile(longest, 10)
}

// Whether some of the run's low points could seem to gain this much, just from when they were read.
fn Schedule.could_lift(self, trace: Trace, lows: [Size], gained: F64) -> Bool {
  moves = trace.moves()
  if gained <= most_creep(moves.climbs) { return true }
  if @slowest == @fastest { return false }

  // The slowest readings leave the most room for creep, up to the height of a cycle. Only the
  // fastest show how steeply the gauge climbs, since slower ones may each be in another cycle.
  var climbs = List<Int>()
  for i, gap in @gaps {
    change = trace.rise(i, i + 1)
    if change > 0 and 0 < gap <= @fastest + @fastest / 2 { climbs.push(change) }
  }

  tallest = most_creep(climbs) + creep_margin * F64(percentile(moves.falls, 100))
  if gained > min(most_creep(climbs) * F64(@slowest) / F64(@fastest), tallest) { return false }

  // Less than that is still real if a low point is higher than its own gap can account for.
  steepest = F64(large(climbs)) / F64(@fastest)
  lowest = lows.min_by(at => trace.heights[at]) else return true
  lows.all(at => {
    at <= lowest or F64(trace.rise(lowest, at)) <= steepest * F64(@gaps[at - 1] + @fastest / 2)
  })
}

// How far the troughs could seem to creep, given the climbs from one reading to the next.
pub fn most_creep(climbs: [Int]) -> F64 { creep_margin * F64(percentile(climbs, 50)) }

// The same for readings at one pace. Takes the troughs' levels, and how many readings each cycle
// had.
pub fn may_drift(troughs: [Int], lengths: [Int]) -> Bool {
  // A timer's cycles all hold the same number of readings, give or take one. The longest and the
  // shortest are ignored, since a reading may have been missed.
  troughs.size >= 2
    and not keeps_step(troughs)
    and percentile(lengths, 90) - percentile(lengths, 10) <= 1
}

// Troughs that stay exactly level for long show that the readings keep step with the collections.
fn keeps_step(troughs: [Int]) -> Bool {
  troughs.chunks_by(level => level).any(same => same.size > max(2, troughs.size / 3))
}
