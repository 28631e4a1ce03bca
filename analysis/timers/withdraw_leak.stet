// Withdraws a leak whose rise two timers could have feigned. timing.stet says how they do that.

import ../blind_spots { View }
import ../floor { Floor }
import ../growth { Growth }
import ../model { sum_at }
import ../trace { Trace, large, percentile }
import ./timing { Schedule }

// A fit can overstate the creep, by carrying it back through a warm-up.
const creep_margin = 1.5

// Whether most of the growth could be the troughs' creep, which has nothing to do with the
// operations.
pub fn could_feign(growth: Growth, floors: [Floor]) -> Bool {
  traces = Map.of(floors, each => (each.run, each.trace))
  leaked = growth.leaked()
  var feigned = 0.0
  for own in growth.model.runs() {
    first = growth.model.steps[own[0]]
    trace = traces.get(first.run) else panic("each run has a floor")
    ends = [first.from] + own.map(step => growth.model.steps[step].to)
    lows: List<Size> = ends.map(at => at - first.run.start)
    gained = sum_at(leaked, own)
    schedule = Schedule(trace)
    if timing.may_drift_by_time(trace, schedule) and could_lift(schedule, trace, lows, gained) {
      feigned += gained
    }
  }

  feigned > growth.total() / 2 and not growth.follows_operations()
}

// Whether some of the run's low points could seem to gain this much, just from when they were read.
fn could_lift(schedule: Schedule, trace: Trace, lows: [Size], gained: F64) -> Bool {
  Schedule { gaps, fastest, slowest } = schedule
  moves = trace.moves()
  if gained <= most_creep(moves.climbs) { return true }
  if slowest == fastest { return false }

  // The slowest readings leave the most room for creep, up to the height of a cycle. Only the
  // fastest show how steeply the gauge climbs, since slower ones may each be in another cycle.
  var climbs = List<Int>()
  for i, gap in gaps {
    change = trace.rise(i, i + 1)
    if change > 0 and 0 < gap <= fastest + fastest / 2 { climbs.push(change) }
  }

  tallest = most_creep(climbs) + creep_margin * F64(percentile(moves.falls, 100))
  if gained > min(most_creep(climbs) * F64(slowest) / F64(fastest), tallest) { return false }

  // Less than that is still real if a low point is higher than its own gap can account for.
  steepest = F64(large(climbs)) / F64(fastest)
  lowest = lows.min_by(at => trace.heights[at]) else return true
  lows.all(at => {
    at <= lowest or F64(trace.rise(lowest, at)) <= steepest * F64(gaps[at - 1] + fastest / 2)
  })
}

// How far the troughs could seem to creep, given the climbs from one reading to the next.
fn most_creep(climbs: [Int]) -> F64 { creep_margin * F64(percentile(climbs, 50)) }

// Whether some run has a blackout, and the troughs that were seen only crept as two timers would
// take them. A shorter run may have too few.
pub fn could_feign_in_blackouts(views: [View]) -> Bool {
  longest = blind_spots.longest_of(views) else return false
  views.any(view => view.has_blackout)
    and only_creeps(longest)
    and views.all(view => view.troughs.size < 3 or only_creeps(view))
}

// The first quarter is left out as warm-up, and so is a quarter of what two timers could feign.
fn only_creeps(view: View) -> Bool {
  settled = view.troughs_after(2)
  [lowest, .., highest] = settled.sorted_by(at => view.trace.heights[at]) else return false

  // A few dips that are close together say nothing about the rest of a climb.
  spans_the_run = settled.size > view.troughs_after(4).size and not view.troughs_after(6).is_empty()
  spans_the_run
    and timing.may_drift_by_count(view.trace.heights_at(view.troughs), view.cycle_lengths)
    and F64(view.trace.rise(lowest, highest)) <= 0.75 * most_creep(view.climbs)
}
