// Says when a leak will use up the resource.

import ./floor { Floor }
import ./input { Level, Reading }
import ./least_squares { System }
import ./model { clear_evidence }
import ./pace { Leakage, Pace }
import ./trace { find_longest }

// Both times count from the last reading that's in no blackout or shutdown, and suppose the test's
// average workload and no restart. If the leak has sped up, they go by its latest pace.
pub data Forecast {
  // Until the peaks reach the limit. A resource with a hard limit, such as handles, runs out then.
  peaks_reach_limit: Duration,
  // Until the floor does. A heap that's collected whenever it fills lasts until then at most.
  floor_reaches_limit: Duration,
}

pub fn until(
  limit: Level,
  pace: Pace,
  per_second: F64,
  readings: [Reading],
  floors: [Floor],
) -> Forecast {
  last = floors.last() else panic("a rate was measured in some run")
  longest = floors[find_longest(floor.traces_of(floors)) else panic("there is a last run")]

  // A process that was just restarted hasn't yet warmed up or shown its peaks, but an older one
  // has.
  level = floor_at_end(pace, readings, last) + warm_up_to_come(pace, readings, last, longest)
  peaks = max(peak_height(pace, readings, last), peak_height(pace, readings, longest))
  peaks_per_second = per_second + peak_growth(readings, longest)
  Forecast {
    peaks_reach_limit: time_to_use(F64(limit) - level - peaks, peaks_per_second),
    floor_reaches_limit: time_to_use(F64(limit) - level, per_second),
  }
}

// How soon the peaks could reach the limit if the floor gained the most. It counts as a forecast
// does, so from before any shutdown.
pub fn safe_time(
  limit: Level?,
  most_per_hour: F64?,
  leakage: Leakage,
  readings: [Reading],
  floors: [Floor],
) -> Duration? {
  // The most covers the forecast's rate, but could round to just below it.
  per_second = max((try most_per_hour) / 3600, leakage.latest)
  until(try limit, leakage.pace, per_second, readings, floors).peaks_reach_limit
}

fn age(readings: [Reading], floor: Floor, at: Size) -> Duration {
  readings[at].at - readings[floor.run.start].at
}

// The last low point, and what has leaked since.
fn floor_at_end(pace: Pace, readings: [Reading], floor: Floor) -> F64 {
  low = floor.last_low()
  F64(readings[low].level) + pace.leaked_over(readings[low..floor.run.end])
}

// How much the older run's floor rose once it was the younger's age, apart from what leaked.
fn warm_up_to_come(pace: Pace, readings: [Reading], younger: Floor, older: Floor) -> F64 {
  so_far = age(readings, younger, younger.last_low())
  from =
    older.low_points.last_where(low => age(readings, older, low) <= so_far) else older.low_points[0]
  to = older.last_low()
  max(0, F64(readings[to].level - readings[from].level) - pace.leaked_over(readings[from..=to]))
}

// How far the highest peak in a run's second half stood above its floor. The first half is left out
// because start-up often has a peak that never comes again.
fn peak_height(pace: Pace, readings: [Reading], floor: Floor) -> F64 {
  var highest = 0.0
  for i in (floor.run.start + floor.run.end) / 2..floor.run.end {
    // An earlier peak would be higher now, by what has leaked since.
    if i > floor.run.start { highest += pace.leaked_over(readings[i - 1..=i]) }
    highest = max(highest, F64(readings[i].level))
  }

  max(0, highest - floor_at_end(pace, readings, floor))
}

// How much taller a run's cycles get in a second, as they do if the heap may grow to a multiple of
// what's live. It's 0 unless that's clear. The first quarter is left out, as warm-up.
fn peak_growth(readings: [Reading], floor: Floor) -> F64 {
  from = floor.run.start + (floor.run.end - floor.run.start) / 4
  cycles = floor.cycles(readings).filter(cycle => cycle.from >= from)
  if cycles.size < 4 { return 0 }

  first = readings[cycles[0].from].at
  ages = cycles.map(cycle => (readings[cycle.from].at - first).float_seconds())
  system = System([cycles.map(_ => 1.0), ages], cycles.map(cycle => F64(cycle.height)))
  level = system.fit([0])
  sloping = system.fit([0, 1])
  rounding = F64(cycles.size) / 12 + system.target_squared * 1e-13
  evidence = F64(cycles.size - 3) * ((level.error + rounding) / (sloping.error + rounding)).ln()
  if evidence > clear_evidence { sloping.weights[1] } else { 0 }
}

fn time_to_use(room: F64, per_second: F64) -> Duration { duration(max(0, room) / per_second) }

// A time too long for a Duration, which holds 36,000 years, is given as the longest one.
pub fn duration(seconds: F64) -> Duration {
  Duration.from_float_seconds(seconds) else Duration.from_seconds(Int.max_value())
}
