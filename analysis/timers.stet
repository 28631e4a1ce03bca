// Recognizes a rise that two timers could feign.
//
// If collections and readings each come on a timer, a reading may come a little longer after each
// collection than it did after the last. The troughs then creep up as evenly as a leak would lift
// them, though never by more than the gauge climbs between two readings.

import ./floor
import ./growth { Growth }
import ./input { Reading }
import ./model { sum_at }
import ./trace { Trace, percentile }

// Whether most of the growth could be that creep, which has nothing to do with the operations.
pub fn could_feign(growth: Growth, readings: [Reading]) -> Bool {
  leaked = growth.leaked()
  var feigned = 0.0
  for own in growth.model.runs() {
    trace = Trace(readings, growth.model.steps[own[0]].run)
    gained = sum_at(leaked, own)
    troughs = floor.troughs(trace.heights)
    lengths = List.filled_by(max(0, troughs.size - 1), i => troughs[i + 1] - troughs[i])
    if not may_drift(troughs.map(at => trace.heights[at]), lengths) { continue }
    if gained <= most_creep(trace.changes(List.filled_by(trace.size(), i => i))) {
      feigned += gained
    }
  }

  feigned > growth.total() / 2 and not growth.follows_operations()
}

// A fit can overstate the creep, by carrying it back through a warm-up.
pub fn most_creep(changes: [Int]) -> F64 {
  1.5 * F64(percentile(changes.filter(change => change > 0), 50))
}

// Takes the troughs' levels, and how many readings each cycle had.
pub fn may_drift(troughs: [Int], lengths: [Int]) -> Bool {
  if troughs.size < 2 { return false }

  // Troughs that stay exactly level for long show that the readings keep step with the collections.
  for same in troughs.chunks_by(level => level) {
    if same.size > max(2, troughs.size / 3) { return false }
  }

  // A timer's cycles all hold the same number of readings, give or take one. The longest and the
  // shortest are ignored, since a reading may have been missed.
  percentile(lengths, 90) - percentile(lengths, 10) <= 1
}
