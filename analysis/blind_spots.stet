// Says whether a verdict could be down to what the blackouts hid.
//
// The reading after a blackout may be anywhere in its cycle, and looks like a trough if it's lower
// than the one before. The cycles around it seem uneven, too. So this only goes by the troughs
// whose falls were seen.

import ./floor { Floor }
import ./timers
import ./trace { Trace, cycle_lengths, find_longest, large, troughs_in }

// What one run shows between its blackouts.
pub type View {
  trace: Frozen<Trace>,
  has_blackout: Bool = false,
  // The troughs whose falls were seen, which aren't all of the trace's.
  troughs: List<Size> = [],
  // How many readings each whole cycle had.
  cycle_lengths: List<Int> = [],
  // The climbs from one reading to the next, but for those across a blackout.
  climbs: List<Int> = [],
}

// `positions` says where each of the kept readings is in the caller's list.
pub fn View.new(floor: Floor, positions: [Size]) -> View {
  var view = View { trace: floor.trace }
  all: List<Size> = List.filled_by(view.trace.size(), at => at)
  for unbroken in all.chunks_by(at => positions[floor.run.start + at] - at) {
    if unbroken.size < all.size { view.has_blackout = true }
    (start, end) = (unbroken[0], unbroken[0] + unbroken.size)
    seen = troughs_in(view.trace.heights[start..end])
    for at in seen { view.troughs.push(start + at) }
    view.cycle_lengths.append(cycle_lengths(seen))
    view.climbs.append(view.trace.moves_in(start, end).climbs)
  }

  view
}

fn longest_of(views: [View]) -> read View? {
  views[try find_longest(views.map(view => view.trace))]
}

// The troughs that come after some eighths of the run's readings.
fn View.troughs_after(self, eighths: Int) -> List<Size> {
  @troughs.filter(at => at * 8 >= @trace.size() * eighths)
}

// Whether the troughs only crept as two timers would take them. A shorter run may have too few.
pub fn could_feign_leak(views: [View]) -> Bool {
  longest = longest_of(views) else return false
  views.any(view => view.has_blackout)
    and longest.only_creeps()
    and views.all(view => view.troughs.size < 3 or view.only_creeps())
}

// The first quarter is left out as warm-up, and so is a quarter of what two timers could feign.
fn View.only_creeps(self) -> Bool {
  settled = @troughs_after(2)
  [lowest, .., highest] = settled.sorted_by(at => @trace.heights[at]) else return false

  // A few dips that are close together say nothing about the rest of a climb.
  spans_the_run = settled.size > @troughs_after(4).size and not @troughs_after(6).is_empty()
  spans_the_run
    and timers.may_drift(@trace.heights_at(@troughs), @cycle_lengths)
    and F64(@trace.rise(lowest, highest)) <= 0.75 * timers.most_creep(@climbs)
}

// Whether the longest run's floor was clearly rising to the end. A shorter one may be warming up.
pub fn could_hide_leak(views: [View]) -> Bool {
  longest = longest_of(views) else return false
  longest.has_blackout and longest.keeps_rising()
}

// Goes by the lowest trough that's still to come, since a blackout may hide a major collection.
fn View.keeps_rising(self) -> Bool {
  lows =
    [2, 4, 6, 7].filter_map(eighths => { @troughs_after(eighths).min_by(at => @trace.heights[at]) })

  [early, middle, late, last] = lows else return false
  @trace.rise(early, late) > large(@climbs)
    and @pace(middle, late) > @pace(early, late) / 2
    and @pace(late, last) > @pace(early, late) / 4
}

fn View.pace(self, from: Size, to: Size) -> F64 {
  seconds = @trace.age(to) - @trace.age(from)
  if seconds > 0 { F64(@trace.rise(from, to)) / seconds } else { 0 }
}
