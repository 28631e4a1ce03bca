// Bounds what one run's floor gained toward its end.

import ./outline { Outline }

// From one of a run's lows to its last.
pub data Stretch {
  // Positions in the run's trace.
  from: Size,
  to: Size,
  // How far the clock went, which all the paces here are measured by.
  ticks: F64,
  rise: F64,
  // What the verdict says leaked, which is 0 unless it's a leak.
  expected: F64,
  // How far the rise may be from what the floor really gained.
  doubt: F64,
  // The furthest that the lows came down, in the later half of the run.
  fall: F64,
}

pub fn Stretch.pace(self) -> F64 { @rise / @ticks }

// The pace that the readings show for certain. It's negative if they show none.
pub fn Stretch.sure_pace(self) -> F64 { (@rise - max(@doubt, @fall)) / @ticks }

pub fn Stretch.least(self) -> F64 { min(@sure_pace(), (@expected - @doubt) / @ticks) }

pub fn Stretch.most(self) -> F64 { max(@rise + max(@doubt, @fall), @expected + @doubt) / @ticks }

// The stretches that give the least and the most.
pub data Ending { lower: Stretch, upper: Stretch }

// Goes by the later half of the run, unless the floor's pace changed in that. The clock says how
// far the run had got at each low, and `leak` is the verdict's pace. It's none if the clock stood
// still.
pub fn ending(outline: Outline, clock: [F64], leak: F64) -> Ending? {
  all = stretches(outline, clock, leak)
  half = try all.first()
  whole = clock[clock.size - 1]

  // In a shorter stretch, one stray trough would look like a flood.
  fastest = all.filter(each => each.ticks >= whole / 16).max_by(each => each.sure_pace()) else half
  recent = if fastest.sure_pace() > max(0, half.pace()) { fastest } else { half }

  // A cache has filled if the floor has been far slower for the last quarter. Less than that could
  // be the pause between two stairs.
  long = all.first_items(all.count(each => each.ticks > whole / 4) + 1)
  slower = long.filter(each => {
    each.from > recent.from and each.sure_pace() - leak <= max(0, recent.pace() - leak) / 2
  })

  upper = ([recent] + slower).min_by(each => each.most()) else recent
  Ending { lower: if upper.most() < half.sure_pace() { upper } else { half }, upper }
}

// From the longest, which begins at the last low in the clock's first half, to the shortest.
fn stretches(outline: Outline, clock: [F64], leak: F64) -> List<Stretch> {
  whole = clock[clock.size - 1]
  first = clock.find_last_where(ticks => ticks <= whole / 2) else 0
  last = clock.partition_point(ticks => ticks < whole)
  if first >= last { return [] }

  lows = outline.lows[first..=last]
  heights = lows.map(low => F64(outline.trace.rise(outline.lows[last], low)))
  fall = furthest_fall(heights)
  List.filled_by(last - first, i => {
    ticks = whole - clock[first + i]
    Stretch {
      from: lows[i],
      to: outline.lows[last],
      ticks,
      rise: -heights[i],
      expected: leak * ticks,
      doubt: outline.scatter,
      fall,
    }
  })
}

fn furthest_fall(heights: [F64]) -> F64 {
  var top = heights[0], furthest = 0.0
  for height in heights {
    top = max(top, height)
    furthest = max(furthest, top - height)
  }

  furthest
}
