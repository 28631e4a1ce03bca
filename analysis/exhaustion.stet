// Recognizes a floor that rose to the limit. It may then stop as a cache would, but only because
// the resource has run out.

import ./floor { Floor }
import ./input { Level, Reading }
import ./trace { Trace, cycle_lengths, find_longest, percentile }

// A level counts as being at the limit from this many hundredths of it.
const full_percent = 95

pub data Exhaustion {
  // The most that the floor gained in a second on its way, or none if the readings don't show it.
  pace: F64?,
}

// Readings in a row that are all at the limit, as positions in one run's trace.
data Stay { run: Size, first: Size, last: Size, seconds: F64, ends_the_run: Bool }

// This is none unless some run's floor rose to the limit.
pub fn find(readings: [Reading], floors: [Floor], limit: Level) -> Exhaustion? {
  traces = floor.traces_of(floors)
  all = List.filled_by(floors.size, i => i).flat_map(i => {
    stays(readings[floors[i].run.start..floors[i].run.end], i, limit)
  })

  if all.is_empty() { return none }
  longest_run = traces[try find_longest(traces)].seconds()
  cycle = percentile(traces.flat_map(each => cycle_lengths(each.troughs)), 50)
  peaks = all.filter(stay => not stay.ends_the_run).sorted_by(stay => -stay.seconds)

  var paces = List<F64?>()
  for stay in all {
    // A peak may be at the limit too, but soon comes down, or is one of many that are as long.
    own = floors[stay.run]
    holds_floor = stay.last - stay.first > cycle or own.last_low() == own.run.start + stay.last
    other_peak = peaks.first_where(peak => peak != stay)?.seconds else 0
    is_floor = stay.seconds > longest_run / 5
      or (stay.seconds >= 2 * other_peak
        and if stay.ends_the_run { holds_floor } else { stay.seconds > longest_run / 16 })
    if not is_floor { continue }

    // A run may begin at the limit, and its floor has then only risen if that shows.
    approach = Approach(traces[stay.run], stay)
    if stay.first > 0 or approach.rise > approach.scatter {
      paces.push(approach.pace(traces[stay.run]))
    }
  }

  if paces.is_empty() { return none }
  known = paces.filter_map(pace => pace)
  Exhaustion { pace: if known.size == paces.size { known.max_by(pace => pace) } else { none } }
}

fn stays(own: [Reading], run: Size, limit: Level) -> List<Stay> {
  var found = List<Stay>(), first: Size = 0
  for at, reading in own {
    if not is_full(reading, limit) {
      first = at + 1
    } else if at == own.size - 1 or not is_full(own[at + 1], limit) {
      seconds = (reading.at - own[first].at).float_seconds()
      found.push(Stay { run, first, last: at, seconds, ends_the_run: at == own.size - 1 })
    }
  }

  found
}

fn is_full(reading: Reading, limit: Level) -> Bool {
  100 * i128(reading.level) >= full_percent * i128(limit)
}

// A floor's way up to the last quarter of a stay, which begins at `end`.
data Approach { end: Size, top: Int, rise: Int, scatter: Int }

fn Approach.new(trace: Trace, stay: Stay) -> Approach {
  end = stay.last - (stay.last - stay.first) / 4
  top = trace.lowest(end, stay.last + 1)
  Approach {
    end,
    top,
    rise: top - trace.lowest(0, stay.last + 1),
    scatter: trace.moves().scatter(),
  }
}

// The steepest line to the last reading that's clearly below the top. It's from the later half of
// the way there, unless that's too little of a rise to measure.
fn Approach.pace(self, trace: Trace) -> F64? {
  margin = max(@scatter, @rise / 20)
  to = try trace.heights[..@end].find_last_where(height => @top - height > margin)

  var steepest: F64? = none, lowest = to
  for from in reverse 0..to {
    if trace.heights[from] >= trace.heights[lowest] { continue }
    if steepest is not none and from < to / 2 { break }
    lowest = from
    rise = trace.rise(from, to)
    if rise >= margin and rise / 4 >= @scatter and @pace_between(trace, from, to) is some(pace) {
      steepest = max(pace, steepest else pace)
    }
  }

  steepest else @pace_between(trace, lowest, to)
}

fn Approach.pace_between(self, trace: Trace, from: Size, to: Size) -> F64? {
  seconds = trace.age(to) - trace.age(from)
  if seconds > 0 { (F64(trace.rise(from, to)) + F64(@scatter)) / seconds } else { none }
}
