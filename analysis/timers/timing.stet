// Recognizes collections and readings that come on two timers.
//
// A reading may then come a little longer after each collection than it did after the last. The
// troughs creep up as evenly as a leak would lift them, though never by more than the gauge climbs
// between two readings, and then drop back. They also rise if the readings get further apart.
//
// So withdraw_leak.stet withdraws a leak that could be that creep, grant_pass.stet grants a pass if
// the troughs keep dropping back to one floor, and the range allows for a leak that the creep could
// have canceled.

import ../trace { Trace, cycle_lengths, percentile }

// A pace of readings has to last for most of this many, which a blackout's gap doesn't.
const gaps_per_pace = 9

// Fewer troughs than this could be evenly spaced by chance.
const fewest_for_timing = 8

pub type Timing = uneven | in_step | out_of_step

// How some troughs are timed, for the range. Unlike the tests for drift below, this compares each
// cycle with the next, since the timer may go by a load that changes.
pub fn of(troughs: [Size]) -> Timing {
  if troughs.size < fewest_for_timing { return :uneven }
  lengths = cycle_lengths(troughs)
  differences = List.filled_by(lengths.size - 1, i => (lengths[i + 1] - lengths[i]).abs())
  if percentile(differences, 80) > 1 { return :uneven }
  if differences.all(difference => difference == 0) { :in_step } else { :out_of_step }
}

// When a run was read: the microseconds from each reading to the next, and how far apart they were
// at their fastest pace and at their slowest.
pub data Schedule { gaps: List<Int>, fastest: Int, slowest: Int }

pub fn Schedule.new(trace: Trace) -> Schedule {
  gaps = List.filled_by(trace.size() - 1, i => (trace.ages[i + 1] - trace.ages[i]).micros())
  timed = gaps.filter(gap => gap > 0)
  count = max(1, timed.size / gaps_per_pace)
  paces = List.filled_by(count, i => {
    percentile(timed[i * timed.size / count..(i + 1) * timed.size / count], 50)
  })

  Schedule { gaps, fastest: percentile(paces, 0), slowest: percentile(paces, 100) }
}

// Whether a run's troughs may creep, going by the times at which it was read.
pub fn may_drift_by_time(trace: Trace, schedule: Schedule) -> Bool {
  Schedule { gaps, fastest, slowest } = schedule
  troughs = trace.troughs
  if troughs.size < 2 or fastest == 0 { return false }

  // Far slower readings may miss whole cycles, and lift the troughs even if there's no timer.
  if slowest - fastest >= fastest / 2 { return true }

  // Keeping step at one pace says nothing about another.
  has_one_pace = slowest == fastest and gaps.all(gap => gap % fastest == 0)
  if has_one_pace and keeps_step(trace.heights_at(troughs)) { return false }

  // Each collection came in the gap before its trough. On a timer, one length then fits all the
  // cycles. The longest and the shortest are ignored, since a collection may have been missed.
  var shortest = List<Int>(), longest = List<Int>()
  for i in 1..troughs.size {
    (from, to) = (troughs[i - 1], troughs[i])
    shortest.push((trace.ages[to - 1] - trace.ages[from]).micros())
    longest.push((trace.ages[to] - trace.ages[from - 1]).micros())
  }

  percentile(shortest, 90) < percentile(longest, 10)
}

// The same for a run with blackouts, whose gaps would make its cycles seem uneven. This takes the
// heights of the troughs that were seen, and how many readings each whole cycle had.
pub fn may_drift_by_count(troughs: [Int], lengths: [Int]) -> Bool {
  // A timer's cycles all hold the same number of readings, give or take one. The longest and the
  // shortest are ignored, since a reading may have been missed.
  troughs.size >= 2
    and not keeps_step(troughs)
    and percentile(lengths, 90) - percentile(lengths, 10) <= 1
}

// Troughs that stay exactly level for long show that the readings keep step with the collections.
fn keeps_step(troughs: [Int]) -> Bool {
  troughs.chunks_by(level => level).any(same => same.size > max(2, troughs.size / 3))
}
