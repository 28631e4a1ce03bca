// Grants a pass to a floor that stays put while its readings and collections are on two timers.
//
// Each trough is then above the floor by whatever the gauge climbed before it was read, as
// timing.stet explains. That goes in a pattern, which undercuts most of the low points and which no
// fit takes for noise. So this fits nothing, and asks whether the troughs keep coming back down to
// one floor.

import ../floor { Floor }
import ../trace { Moves, Trace, large, percentile }

const fewest_for_plateau = 16

pub data Settled {
  // Each run's floor, with all of its troughs as its low points.
  floors: List<Floor>,
  // Whether some run's floor rose before it settled.
  has_warmed_up: Bool,
}

// This is none unless each run keeps coming back to its floor, or is too short to show that.
pub fn find(floors: [Floor]) -> Settled? {
  traces = floor.traces_of(floors)

  // Everything here counts readings and not time, so the longest run is the one with the most.
  longest = try traces.max_by(each => each.size())
  known = try find_plateau(longest)

  var has_warmed_up = false
  for each in traces {
    is_overdue = each.size() - (each.troughs.last() else 0) > 2 * known.cycle
    if is_overdue { return none }
    if find_plateau(each) is some(own) {
      if own.start > 0 { has_warmed_up = true }
    } else if not is_cut_short(each, longest, known) {
      return none
    }
  }

  with_troughs = floors.map(each => {
    if each.trace.troughs.is_empty() { each } else { each.with_lows(each.trace.troughs) }
  })

  Settled { floors: with_troughs, has_warmed_up }
}

// The part of a run that follows its warm-up.
data Plateau {
  start: Size,
  // The height of its floor, and how far the troughs rose to get there.
  bottom: Int,
  risen: Int,
  slope: Slope,
  // The readings in an average cycle.
  cycle: Int,
}

// This is none unless the troughs are out of step, and keep coming back to one floor.
fn find_plateau(trace: Trace) -> Plateau? {
  size = trace.size()
  heights = trace.heights

  // Everything is measured against the end, since that's where a leak would show.
  late = size * 3 / 4
  slope = Slope(trace.moves_in(late, size))
  late_bottom = try trace.troughs.filter(at => at >= late).map(at => heights[at]).min()

  // A rise that's both small and slow may be the start of a leak, and isn't taken for a warm-up.
  last_below = trace.troughs.last_where(at => late_bottom - heights[at] > slope.slack())
  start: Size = last_below.map(at => at + 1) else 0
  risen = late_bottom - (try trace.heights_at(trace.troughs).min())
  longest_warm_up = if risen > slope.usual { size / 2 } else { size / 8 }
  if start > longest_warm_up { return none }

  troughs = trace.troughs.filter(at => at >= start)
  if troughs.size < fewest_for_plateau or not slope.shows_in(trace, troughs) { return none }

  bottom = try trace.heights_at(troughs).min()
  cycle = (troughs[troughs.size - 1] - troughs[0]).ceil_div(troughs.size - 1)
  plateau = Plateau { start, bottom, risen, slope, cycle }
  if plateau.holds(trace, troughs) { plateau } else { none }
}

// Whether the troughs come back to the floor in each quarter, and stray no further than the timers
// would take them.
fn Plateau.holds(self, trace: Trace, troughs: [Size]) -> Bool {
  returns = troughs.filter(at => @above_floor(trace, at) <= @slope.slack())
  quarters = Set.of(returns.map(at => 4 * (at - @start) / (trace.size() - @start)))
  if quarters.size < 4 { return false }

  // Timers spread the troughs over at least half of a reading's climb, and at most all of it. A few
  // may be higher, as in a spike, so long as a later one came back down.
  spread = percentile(troughs.map(at => @above_floor(trace, at)), 80)
  if spread < @slope.usual / 3 or not @slope.explains(spread) { return false }
  for at in troughs.filter(each => each > returns[returns.size - 1]) {
    if not @slope.explains(@above_floor(trace, at), intervals_before(trace, at)) { return false }
  }

  // If they're overdue to come back, a fifth of a climb is already a clear rise.
  due_after = troughs[troughs.size - 1] - floor.widest_gap(returns)
  troughs.any(at => at > due_after and @above_floor(trace, at) <= @slope.usual / 5)
}

fn Plateau.above_floor(self, trace: Trace, at: Size) -> Int { trace.heights[at] - @bottom }

// How many of the average intervals came just before a reading. It's 1 unless some were missed.
fn intervals_before(trace: Trace, at: Size) -> F64 {
  last = trace.size() - 1
  max(1, (trace.age(at) - trace.age(at - 1)) * F64(last) / trace.age(last))
}

// Whether this looks like the beginning of the longest run, and has risen no further than that had.
fn is_cut_short(trace: Trace, longest: Trace, known: Plateau) -> Bool {
  if trace.size() > longest.size() / 2 { return false }
  if trace.troughs.size >= fewest_for_plateau and not known.slope.shows_in(trace, trace.troughs) {
    return false
  }

  var risen = 0, lowest = Int.max_value()
  for at in trace.troughs {
    lowest = min(lowest, trace.heights[at])
    risen = max(risen, trace.heights[at] - lowest)
  }

  last = trace.troughs.last() else return true
  same_age = longest.troughs[longest.troughs.partition_point(at => at < last)]
  still_to_rise = max(0, known.bottom - longest.heights[same_age])
  known.slope.explains(risen - max(0, known.risen - still_to_rise))
}

// How far the gauge moves between two readings of one cycle: usually, and at most. That's a climb,
// unless collections come so often that the readings see the cycles run backward.
data Slope { usual: Int, steepest: Int, is_backward: Bool }

fn Slope.new(moves: Moves) -> Slope {
  is_backward = moves.falls.size > moves.climbs.size
  along = if is_backward { moves.falls } else { moves.climbs }
  Slope { usual: percentile(along, 50), steepest: large(along), is_backward }
}

// Troughs that are this close count as being on the same floor.
fn Slope.slack(self) -> Int { @usual / 8 }

// Whether a trough could be this far above the floor just because of when it was read.
fn Slope.explains(self, height: Int, intervals: F64 = 1) -> Bool {
  F64(height) <= intervals * F64(@steepest) + F64(@slack())
}

// Whether the longer cycles end further along the slope than the others, as they do if they were
// only read later. Otherwise something else moves the troughs, and a small rise in them is real.
fn Slope.shows_in(self, trace: Trace, troughs: [Size]) -> Bool {
  ages = troughs.map(at => trace.age(at))
  mean = (ages[ages.size - 1] - ages[0]) / F64(ages.size - 1)
  var long = List<Int>(), short = List<Int>()
  for i, change in trace.changes(troughs) {
    along = if @is_backward { -change } else { change }
    if ages[i + 1] - ages[i] > mean { long.push(along) } else { short.push(along) }
  }

  if long.is_empty() or short.is_empty() { return false }
  F64(percentile(long, 50)) - F64(percentile(short, 50)) > F64(@usual) / 3
}
