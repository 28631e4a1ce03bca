// Ways to say how far a test had got, since a leak may go by the work done and not by the time.

import math
import ./input { Reading }
import ./outline { Outline }
import ./pace { Pace }
import ./trace { find_longest }

// Start-up is this part of the longest run.
const start_up_part = 0.125

// For each outline, how far its run had got at each low, in seconds of the test's average workload.
pub type Progress = List<List<F64>>

pub fn by_time(outlines: [Outline]) -> Progress {
  outlines.map(each => each.lows.map(low => each.trace.age(low)))
}

// Goes by what a leak's costs add up to.
pub fn by_leak(outlines: [Outline], readings: [Reading], pace: Pace, average: F64) -> Progress {
  outlines.map(each => {
    legs = each.legs().map(((from, to)) => pace.leaked_over(readings[from..=to]))
    running_totals(legs, average)
  })
}

// Goes by the garbage that was collected, which shows the load even if no counts were given. It's
// none if no run has cycles.
pub fn by_garbage(outlines: [Outline]) -> Progress? {
  total = math.sum_of(outlines, each => each.freed[each.freed.size - 1])
  if total == 0 { return none }
  average = total / seconds(outlines)
  outlines.map(each => each.lows.map(low => each.freed[low] / average))
}

// Goes by the calls of each group, apart from any that mostly ran at start-up. Unless the fit found
// a leak, what came with those calls is taken for a cache.
pub fn by_calls(outlines: [Outline], readings: [Reading], groups: [List<Size>]) -> List<Progress> {
  longest = outlines[find_longest(outlines.map(each => each.trace)) else return []]
  at_start_up = outlines.map(each => {
    end = each.trace.clock().partition_point(age => age <= start_up_part * longest.trace.seconds())
    group_calls(readings[each.run.start..each.run.start + end], groups)
  })

  in_all = outlines.map(each => group_calls(readings[each.run.start..each.run.end], groups))
  in_legs = outlines.map(each => {
    each.legs().map(((from, to)) => group_calls(readings[from..=to], groups))
  })

  var found = List<Progress>()
  for group in 0..groups.size {
    total = math.sum_of(in_all, calls => calls[group])
    if math.sum_of(at_start_up, calls => calls[group]) >= 0.75 * total { continue }
    average = total / seconds(outlines)
    found.push(in_legs.map(legs => running_totals(legs.map(calls => calls[group]), average)))
  }

  found
}

fn seconds(outlines: [Outline]) -> F64 { math.sum_of(outlines, each => each.trace.seconds()) }

// How often each group ran, from the first of some readings to the last.
fn group_calls(readings: [Reading], groups: [List<Size>]) -> List<F64> {
  var calls = List.filled(groups.size, 0.0)
  for reading in readings[1..] {
    for i, group in groups { calls[i] += F64(reading.counts[group[0]]) }
  }

  calls
}

fn running_totals(amounts: [F64], unit: F64) -> List<F64> {
  var totals = List<F64>(), so_far = 0.0
  for amount in amounts {
    so_far += amount
    totals.push(so_far / unit)
  }

  totals
}
