// Looks at a run between its blackouts, and says whether they could have hidden a leak. Whether
// they could have feigned one is up to timers/withdraw_leak.stet.
//
// The reading after a blackout may be anywhere in its cycle, and looks like a trough if it's lower
// than the one before. The cycles around it seem uneven, too. So this only goes by the troughs
// whose falls were seen.

import ./floor { Floor }
import ./trace { Trace, cycle_lengths, find_longest, large, troughs_in }

// What one run shows between its blackouts.
pub type View {
  pub readonly trace: Frozen<Trace>,
  pub readonly has_blackout: Bool = false,
  // The troughs whose falls were seen, which aren't all of the trace's.
  pub readonly troughs: List<Size> = [],
  // How many readings each whole cycle had.
  pub readonly cycle_lengths: List<Int> = [],
  // The climbs from one reading to the next, but for those across a blackout.
  pub readonly climbs: List<Int> = [],
}

// `positions` says where each of the kept readings is in the caller's list.
pub fn View.new(floor: Floor, positions: [Size]) -> View {
  var view = View { trace: floor.trace }
  all: List<Size> = List.filled_by(view.trace.size(), at => at)
  for unbroken in all.chunks_by(at => positions[floor.run.start + at] - at) {
    if unbroken.size < all.size { view.has_blackout = true }
    (start, end) = (unbroken[0], unbroken[0] + unbroken.size)
    seen = troughs_in(view.trace.heights[start..end])
    for at in seen { view.troughs.push(start + at) }
    view.cycle_lengths.append(cycle_lengths(seen))
    view.climbs.append(view.trace.moves_in(start, end).climbs)
  }

  view
}

pub fn longest_of(views: [View]) -> read View? {
  views[try find_longest(views.map(view => view.trace))]
}

// The troughs that come after some eighths of the run's readings.
pub fn View.troughs_after(self, eighths: Int) -> List<Size> {
  @troughs.filter(at => at * 8 >= @trace.size() * eighths)
}

// Whether the longest run's floor was clearly rising to the end. A shorter one may be warming up.
pub fn could_hide_leak(views: [View]) -> Bool {
  longest = longest_of(views) else return false
  longest.has_blackout and longest.keeps_rising()
}

// Goes by the lowest trough that's still to come, since a blackout may hide a major collection.
fn View.keeps_rising(self) -> Bool {
  lows =
    [2, 4, 6, 7].filter_map(eighths => { @troughs_after(eighths).min_by(at => @trace.heights[at]) })

  [early, middle, late, last] = lows else return false
  @trace.rise(early, late) > large(@climbs)
    and @pace(middle, late) > @pace(early, late) / 2
    and @pace(late, last) > @pace(early, late) / 4
}

fn View.pace(self, from: Size, to: Size) -> F64 {
  seconds = @trace.age(to) - @trace.age(from)
  if seconds > 0 { F64(@trace.rise(from, to)) / seconds } else { 0 }
}
