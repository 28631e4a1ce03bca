// Carries the fitted costs over to readings that the fit may not have covered.

import math
import ./growth { Growth }
import ./input { Reading }
import ./runs { Run }
import ./trend { Trend }

// What leaks for each second, and for each call of some operations.
pub type Pace { per_second: F64, per_call: List<(Size, F64)> }

pub fn Pace.new(growth: Growth, readings: [Reading], live_runs: [Run]) -> Pace {
  model = growth.model
  fitted_seconds = model.total(model.time())
  all_seconds = runs.seconds(readings, live_runs)
  var per_second = growth.fit.weights[model.time()], per_call = List<(Size, F64)>()
  for column, operation in model.counted {
    cost = growth.fit.weights[column]
    if cost == 0 { continue }
    fitted_rate = model.total(column) / fitted_seconds
    calls = math.sum_of(live_runs, run => operation_calls(readings[run.start..run.end], operation))

    // An operation may have got its cost by chance, and a burst of it elsewhere would multiply
    // that. So its part of the leak is then taken to go on as it was measured.
    if calls / all_seconds > 2 * fitted_rate and not growth.needs(column) {
      per_second += cost * fitted_rate
    } else {
      per_call.push((operation, cost))
    }
  }

  Pace { per_second, per_call }
}

// What leaked from the first of some readings to the last.
pub fn Pace.leaked_over(self, readings: [Reading]) -> F64 {
  [first, .., last] = readings else return 0
  @per_second * (last.at - first.at).float_seconds()
    + math.sum_of(@per_call, ((operation, cost)) => cost * operation_calls(readings, operation))
}

fn operation_calls(readings: [Reading], operation: Size) -> F64 {
  math.sum_of(readings[1..], reading => F64(reading.counts[operation]))
}

// What a trend says is leaking, which is nothing unless it's a leak.
pub data Leakage {
  pace: Pace,
  // What leaked in a second, under the whole test's average workload.
  average: F64,
  // The same, but higher if the leak had sped up by the end. A forecast goes by this.
  latest: F64,
}

pub fn Leakage.new(trend: Trend, readings: [Reading], live_runs: [Run]) -> Leakage {
  :growing(growth) = trend
    else return Leakage { pace: Pace { per_second: 0, per_call: [] }, average: 0, latest: 0 }

  pace = Pace(growth, readings, live_runs)
  average = math.sum_of(live_runs, run => pace.leaked_over(readings[run.start..run.end]))
    / runs.seconds(readings, live_runs)
  Leakage { pace, average, latest: average * growth.speed_up() }
}
