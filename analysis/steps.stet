// Joins low points into steps, which are all that a trend is measured from.

import ./floor { Floor }
import ./input { Reading }
import ./runs { Run }

// However many runs there are, each keeps enough steps to show whether its rise slows down.
const fewest_blocks = 16

// From one low point to a later one of the same run. Both are positions in the list of readings.
pub data Step { run: Run, from: Size, to: Size }

pub fn Step.rise(self, readings: [Reading]) -> Int { readings[@to].level - readings[@from].level }

pub fn Step.seconds(self, readings: [Reading]) -> F64 {
  (readings[@to].at - readings[@from].at).float_seconds()
}

// The seconds from the run's first reading to the step's start and to its end.
pub fn Step.ages(self, readings: [Reading]) -> (F64, F64) {
  start = readings[@run.start].at
  ((readings[@from].at - start).float_seconds(), (readings[@to].at - start).float_seconds())
}

// How often an operation ran during the step.
pub fn Step.calls(self, readings: [Reading], operation: Size) -> F64 {
  readings[@from + 1..=@to].sum(reading => F64(reading.counts[operation]))
}

// If there would be more than about `wanted` steps, each uses the lowest of several low points.
pub fn join(readings: [Reading], floors: [Floor], wanted: Size) -> List<Step> {
  require wanted > 0
  proved require every floor in floors { floor.is_within_run() }

  // Both ends of each step are in one of the runs.
  claim every step in result {
    (any floor in floors { floor.run == step.run })
      and step.run.start <= step.from < step.run.end
      and step.run.start <= step.to < step.run.end
  }

  stride = max(1, floors.sum(floor => floor.low_points.size) / wanted)
  var steps = List<Step>()
  for floor in floors {
    lows = thinned(readings, floor.low_points, stride)
    for i in 1..lows.size {
      steps.push(Step { run: floor.run, from: lows[i - 1], to: lows[i] })
    }
  }

  steps
}

fn thinned(readings: [Reading], lows: [Size], stride: Int) -> List<Size> {
  claim every low in result { lows.has(low) }

  lowest_in_blocks(readings, lows, min(lows.size, max(fewest_blocks, lows.size / stride)))
}

// The blocks are of even size, since the lowest of a short last block would tend to be higher.
pub fn lowest_in_blocks(readings: [Reading], lows: [Size], blocks: Size) -> List<Size> {
  claim every low in result { lows.has(low) }

  List.filled_by(blocks, i => {
    block = lows[i * lows.size / blocks..(i + 1) * lows.size / blocks]
    block.min_by(low => readings[low].level) else panic("there are no more blocks than low points")
  })
}

// The steps that start after some part of the longest run's time.
pub fn after(readings: [Reading], steps: [Step], part: F64) -> List<Step> {
  longest = steps.map(step => step.ages(readings).1).max_by(age => age) else return []
  steps.filter(step => step.ages(readings).0 >= part * longest)
}
