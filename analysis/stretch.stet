// Bounds what one run's floor gained toward its end.

import ./outline { Outline }

// The standard deviations of drift that are allowed for. Two would do if its size were known.
const drift_deviations = 3.0

// From one of a run's lows to its last.
pub data Stretch {
  // Positions in the run's trace.
  from: Size,
  to: Size,
  // How far the clock went, which all the paces here are measured by.
  ticks: F64,
  rise: F64,
  // What the verdict says leaked, which is 0 unless it's a leak.
  expected: F64,
  // How far the rise may be from what the floor really gained.
  doubt: F64,
  // The furthest that the lows came down, in the later half of the run.
  fall: F64,
}

pub fn Stretch.pace(self) -> F64 { @rise / @ticks }

// The pace that the readings show for certain. It's negative if they show none.
pub fn Stretch.sure_pace(self) -> F64 { (@rise - max(@doubt, @fall)) / @ticks }

// The fastest pace that the readings allow.
fn Stretch.top_pace(self) -> F64 { (@rise + max(@doubt, @fall)) / @ticks }

pub fn Stretch.least(self) -> F64 { min(@sure_pace(), (@expected - @doubt) / @ticks) }

pub fn Stretch.most(self) -> F64 { max(@top_pace(), (@expected + @doubt) / @ticks) }

// The stretches that give the least and the most.
pub data Ending { lower: Stretch, upper: Stretch }

// Goes by the later half of the run, unless the floor's pace changed in that. The clock says how
// far the run had got at each low, and `leak` is the verdict's pace. It's none if the clock stood
// still.
pub fn ending(outline: Outline, clock: [F64], leak: F64) -> Ending? {
  whole = clock[clock.size - 1]
  middle = clock.find_last_where(ticks => ticks <= whole / 2) else 0
  all = stretches(outline, clock, leak, middle)
  half = try all.first()

  // In a shorter stretch, one stray trough would look like a flood.
  fastest = all.filter(each => each.ticks >= whole / 16).max_by(each => each.sure_pace()) else half
  recent = if fastest.sure_pace() > max(0, half.pace()) { fastest } else { half }

  // A cache has filled if the floor has been far slower for the last quarter. Less than that could
  // be the pause between two stairs.
  long = all.first_items(all.count(each => each.ticks > whole / 4) + 1)
  slower = long.filter(each => {
    each.from > recent.from and each.sure_pace() - leak <= max(0, recent.pace() - leak) / 2
  })

  var upper = ([recent] + slower).min_by(each => each.most()) else recent
  if upper.from > recent.from and upper.pace() < recent.pace() / 2 {
    // How unevenly the cache filled says nothing about the floor since.
    filled = outline.lows.find(upper.from) else panic("a stretch begins at a low")
    since = stretches(outline, clock, leak, filled).first_items(middle + long.size - filled)
    upper = since.min_by(each => each.most()) else panic("it's one of the long stretches")
  }

  // It's safe to lower the least on less evidence than that.
  slowest = all.filter(each => each.ticks >= whole / 8).min_by(each => each.top_pace()) else half
  Ending { lower: if slowest.top_pace() < half.sure_pace() { slowest } else { half }, upper }
}

// One stretch for each low from the `first` on, so from the longest to the shortest.
fn stretches(outline: Outline, clock: [F64], leak: F64, first: Size) -> List<Stretch> {
  whole = clock[clock.size - 1]
  last = clock.partition_point(ticks => ticks < whole)
  if first >= last { return [] }

  lows = outline.lows[first..=last]
  heights = lows.map(low => F64(outline.trace.rise(outline.lows[last], low)))
  fall = furthest_fall(heights)
  drift = drift_per_step(outline, heights, clock[first..=last])
  List.filled_by(last - first, i => {
    ticks = whole - clock[first + i]
    Stretch {
      from: lows[i],
      to: outline.lows[last],
      ticks,
      rise: -heights[i],
      expected: leak * ticks,
      doubt: outline.scatter + drift_deviations * drift * F64(last - first - i).sqrt(),
      fall,
    }
  })
}

// A leak that strikes at random takes the floor away from its trend for good, so lows that are far
// apart are further out of line than neighbors are. This is the standard deviation that a step
// adds. It goes by medians, which ignore the corner where a cache filled or a leak began.
fn drift_per_step(outline: Outline, heights: [F64], clock: [F64]) -> F64 {
  reach = heights.size / 8
  if reach == 0 { return 0 }
  far = typical_offset(heights, clock, reach)
  near = typical_offset(heights, clock, 1)

  // Noise alone makes one this many times the other about once in a hundred.
  by_chance = (4.5 / F64(heights.size).sqrt()).exp()

  // Two timers take the troughs out of line in the same way, but never by more than the scatter.
  grows_with_reach = far > by_chance * near and not outline.is_out_of_step
  if far <= outline.scatter and not grows_with_reach { return 0 }
  far / 0.6745 * (2 / F64(reach)).sqrt()  // 0.6745 is the median size of a standard normal.
}

// How far a low usually is from the line between those that are `reach` places to each side.
fn typical_offset(heights: [F64], clock: [F64], reach: Int) -> F64 {
  found = List.filled_by(heights.size - 2 * reach, from => {
    middle = from + reach
    to = middle + reach
    if clock[to] == clock[from] { return 0.0 }
    part = (clock[middle] - clock[from]) / (clock[to] - clock[from])
    (heights[middle] - heights[from] - part * (heights[to] - heights[from])).abs()
  })

  // Those around a corner are many enough to move the median.
  rough = median(found)
  median(found.filter(offset => offset <= 5 * rough))
}

fn median(amounts: [F64]) -> F64 { amounts.sorted_by(amount => amount)[amounts.size / 2] }

fn furthest_fall(heights: [F64]) -> F64 {
  var top = heights[0], furthest = 0.0
  for height in heights {
    top = max(top, height)
    furthest = max(furthest, top - height)
  }

  furthest
}
