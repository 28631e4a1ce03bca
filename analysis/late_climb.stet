// Recognizes a floor that's still climbing when its run ends.
//
// The low points may stop hours before the end, since what follows them could be an unfinished
// cycle. So this goes by all of the readings, and takes the lowest in each block of them. Short
// blocks show a climb that has only just begun, and long ones see past minor collections and bumps.

import ./trace { Trace, cycle_lengths, find_longest, percentile }

// The floor has to rise by this many times as much as it could by chance.
const clear_margin = 1.5

// One run may take this many times as long as another to warm up.
const warm_up_leeway = 1.5

// The longest run is divided into at least this many blocks, unless it has fewer cycles.
const fewest_blocks = 6

pub fn is_in_any(traces: [Frozen<Trace>]) -> Bool {
  longest = find_longest(traces) else return false
  scales = traces.map(each => Scale(each))

  var width = scales[longest].cycle
  widest = max(width, traces[longest].size() / fewest_blocks)
  while width <= widest {
    known = Blocks(traces[longest], scales[longest], width)
    for i, each in traces {
      if scales[i].cycle > width or 3 * width > each.size() { continue }
      own = Blocks(each, scales[i], width)
      chance = clear_margin * F64(max(own.scatter, known.scatter))
      rise = own.final_rise() else continue
      if F64(rise.to - rise.from) <= chance { continue }
      if i == longest or F64(rise.beyond_warm_up(known)) > chance { return true }
    }

    width += width.ceil_div(4)
  }

  false
}

// What a run's blocks of any width are measured by: the readings in its usual cycle, the scatter of
// one reading, and its lowest height.
data Scale { cycle: Int, scatter: Int, bottom: Int }

fn Scale.new(trace: Trace) -> Scale {
  Scale {
    cycle: max(1, percentile(cycle_lengths(trace.troughs), 50)),
    scatter: trace.moves().scatter(),
    bottom: trace.lowest(0, trace.size()),
  }
}

data Blocks {
  // How far each block's lowest reading is above the run's. The last block ends with the run.
  lows: List<Int>,
  // The run's age at the start of each.
  ages: List<F64>,
  // How far one of them may be above the floor.
  scatter: Int,
}

fn Blocks.new(trace: Trace, scale: Scale, width: Int) -> Blocks {
  size = trace.size()
  starts: List<Size> = List.filled_by(size / width, i => size % width + i * width)
  lows = starts.map(start => trace.lowest(start, start + width) - scale.bottom)
  ages = starts.map(start => trace.age(start))

  // Blocks that began elsewhere might have missed more collections, so these overlap. The first
  // quarter is left out as warm-up.
  var possible = List<Int>()
  for start in size / 4..=size - width by width.ceil_div(4) {
    possible.push(trace.lowest(start, start + width))
  }

  Blocks { lows, ages, scatter: block_scatter(possible, scale.scatter) }
}

// The blocks' lows may scatter by more than `Moves.scatter`, which is the `least`, since what they
// have given back before, they may again. But a fall that dwarfs all the others is the end of a
// bump, and only counts as three of them.
fn block_scatter(lows: [Int], least: Int) -> Int {
  deepest = deepest_fall(lows)

  // Several falls may lie between the highest and the lowest, and then there's a climb between
  // them.
  others = [lows[..deepest.from], lows[deepest.from..deepest.to].reversed(), lows[deepest.to..]]
  var usual = least
  for part in others { usual = max(usual, deepest_fall(part).depth) }
  if deepest.depth / 3 > usual { 3 * usual } else { max(usual, deepest.depth) }
}

data Fall { from: Size = 0, to: Size = 0, depth: Int = 0 }

fn deepest_fall(lows: [Int]) -> Fall {
  var deepest = Fall {}, top: Size = 0
  for i, low in lows {
    if low >= lows[top] { top = i }
    if lows[top] - low > deepest.depth {
      deepest = Fall { from: top, to: i, depth: lows[top] - low }
    }
  }

  deepest
}

// From one block's low to the last block's, and the ages at which those blocks began.
data FinalRise { from: Int, to: Int, from_age: F64, to_age: F64 }

// The rise in the last fifth of the run, or none unless the last blocks rose with little slowing.
// A thousandth of the whole rise is only the tail of a cache.
fn Blocks.final_rise(self) -> FinalRise? {
  [.., a, b, c] = @lows else return none
  late = @lows.size - max(3, @lows.size / 5)
  base = late + (@lows[late..].find_min_by(low => low) else panic("there are three blocks"))
  if b <= a or c - b <= (b - a) / 2 or c - @lows[base] <= c / 1000 { return none }
  FinalRise { from: @lows[base], to: c, from_age: @ages[base], to_age: @ages[@ages.size - 1] }
}

// A shorter run may warm up as the longest did, and somewhat faster or slower.
fn FinalRise.beyond_warm_up(self, longest: Blocks) -> Int {
  @to
    - longest.risen_by(@to_age * warm_up_leeway)
    + max(0, longest.risen_by(@from_age / warm_up_leeway) - @from)
}

fn Blocks.risen_by(self, age: F64) -> Int {
  @lows[..@ages.partition_point(start => start <= age)].max() else 0
}
