// Joins low points into steps, which are all that a trend is measured from.

import ./floor { Floor }
import ./input { Reading }
import ./runs { Run }

// However many runs there are, each keeps enough low points to show whether its rise slows down.
const fewest_lows = 16

// What happened from one low point to a later one of the same run. The fit is given these and no
// readings, and only this module can make one.
pub type Step {
  pub readonly run: Run,
  // Positions in the list of readings.
  pub readonly from: Size,
  pub readonly to: Size,
  pub readonly rise: Int,
  // The time since the run's first reading, at each end.
  pub readonly from_age: Duration,
  pub readonly to_age: Duration,
  // How often each operation ran.
  pub readonly calls: List<i128>,
}

// Whether both ends of a step are in its run, and it holds just what those readings say. The counts
// of its first reading are left out, since that work came before it.
pub spec fn Step.is_measured_in(self, readings: [Reading]) -> Bool {
  @run.start <= @from <= @to < min(@run.end, readings.size)
    and @rise == readings[@to].level - readings[@from].level
    and @from_age == readings[@from].at - readings[@run.start].at
    and @to_age == readings[@to].at - readings[@run.start].at
    and every operation, calls in @calls {
      calls == readings[@from + 1..@to + 1].sum(reading => reading.count(operation))
    }
}

pub spec fn Step.is_measured_on(self, readings: [Reading], floors: [Floor]) -> Bool {
  @is_measured_in(readings) and any floor in floors { floor.run == @run }
}

fn Step.new(readings: [Reading], run: Run, from: Size, to: Size) -> Step {
  proved require run.start <= from and to < run.end
  claim result.run == run and result.is_measured_in(readings)

  start = readings[run.start].at
  during = readings[from + 1..to + 1]
  Step {
    run,
    from,
    to,
    rise: readings[to].level - readings[from].level,
    from_age: readings[from].at - start,
    to_age: readings[to].at - start,
    calls: List.filled_by(readings[to].counts.size, operation => {
      during.sum(reading => i128(reading.counts[operation]))
    }),
  }
}

pub fn Step.seconds(self) -> F64 { (@to_age - @from_age).float_seconds() }

// The seconds from the run's first reading to the step's start and to its end.
pub fn Step.ages(self) -> (F64, F64) { (@from_age.float_seconds(), @to_age.float_seconds()) }

// If there would be more than about `wanted` steps, each uses the lowest of several low points.
pub fn join(readings: [Reading], floors: [Floor], wanted: Size) -> List<Step> {
  require wanted > 0
  proved require every floor in floors { floor.is_within_run() }

  // Each step is measured within one of the runs.
  claim every step in result { step.is_measured_on(readings, floors) }

  stride = max(1, floors.sum(floor => floor.low_points.size) / wanted)
  var steps = List<Step>()
  for floor in floors {
    lows = lowest_in_strides(readings, floor.low_points, stride)
    for i in 1..lows.size { steps.push(Step(readings, floor.run, lows[i - 1], lows[i])) }
  }

  steps
}

fn lowest_in_strides(readings: [Reading], lows: [Size], stride: Int) -> List<Size> {
  claim every low in result { lows.has(low) }

  blocks = min(lows.size, max(fewest_lows, lows.size / stride))

  // Low points may crowd into the warm-up. Then one block would hold all of the rest of the run,
  // and its lowest would make the run seem to end while it was still rising.
  widest = (lows[lows.size - 1] - lows[0] + 1).ceil_div(4)
  lowest_in_blocks(lows, blocks, low => readings[low].level, widest)
}

// The blocks are of even size, since the lowest of a short last block would tend to be higher. One
// that spans more than `widest` readings is divided.
pub fn lowest_in_blocks(
  lows: [Size],
  blocks: Size,
  level: pure fn(Size) -> Int,
  widest: Int = Int.max_value(),
) -> List<Size> {
  claim every low in result { lows.has(low) }

  var lowest = List<Size>()
  for i in 0..blocks {
    block = lows[i * lows.size / blocks..(i + 1) * lows.size / blocks]
    for part in block.chunks_by(low => (low - block[0]) / widest) {
      lowest.push(part.min_by(low => level(low)) else panic("no part is empty"))
    }
  }

  lowest
}

// The steps that start after some part of the longest run's time.
pub fn after(steps: [Step], part: F64) -> List<Step> {
  claim every step in result { steps.has(step) }

  longest = steps.map(step => step.ages().1).max_by(age => age) else return []
  steps.filter(step => step.ages().0 >= part * longest)
}
