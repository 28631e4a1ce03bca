// Recognizes a run that ends in a climb that dwarfs the cycles.

import ./floor { Floor }
import ./input { Reading }
import ./runs { Run }
import ./trace { percentile }

// The runs whose climb from their last low point is twice as long as any cycle from one low point
// to the next, and twice as high as the usual one. That climb may have dips.
pub fn after_low_points(readings: [Reading], floors: [Floor]) -> List<Run> {
  cycles = floors.flat_map(each => each.cycles(readings))
  longest = cycles.map(cycle => cycle.length).max() else return []

  // The highest cycle is no guide, since start-up may have a spike.
  usual_height = percentile(cycles.map(cycle => cycle.height), 50)
  floors.filter_map(each => {
    climb = each.last_climb(readings)
    if climb.length > 2 * longest and climb.height / 2 > usual_height { each.run } else { none }
  })
}

// The same with every trough as a low point, and so for a climb with no dips.
pub fn after_troughs(readings: [Reading], floors: [Floor]) -> List<Run> {
  after_low_points(readings, floors.map(each => {
    each.with_lows(if each.trace.troughs.is_empty() { [0] } else { each.trace.troughs })
  }))
}
