// Decides what the floor is doing.

import math
import ./floor { Floor }
import ./input { Reading }
import ./least_squares { Fit }
import ./model { Model }
import ./steps { Step }

const fewest_steps = 4

// More steps than this would cost time and add little, unless there are many costs to fit.
const fine_steps = 1000
const steps_per_group = 10

// The evidence that growth needs, before an allowance for each column that was picked to show it.
const clear_evidence = 12.0

// Why the readings don't settle the question.
pub table Doubt      | explanation: Str {
  too_few_low_points | "there are too few low points between restarts"
  unfinished_cycle   | "the gauge climbed for long without finishing a cycle"
  unclear_growth     | "the floor rose, but too unevenly to call it a leak"
}

// The fit that shows a leak, and the model that it belongs to.
pub data Growth { model: Model, fit: Fit }

pub fn Growth.per_second(self) -> F64 {
  math.sum(@model.rises_from(@fit, @model.sources())) / @model.total(@model.time())
}

pub type Trend = steady | growing(Growth) | undecided(Doubt)

pub fn judge(readings: [Reading], floors: [Floor], groups: [List<Size>]) -> Trend {
  fine = steps.join(readings, floors, max(fine_steps, steps_per_group * groups.size))
  if fine.size < fewest_steps { return :undecided(:too_few_low_points) }

  model = Model(readings, groups, fine)
  if leak_fit(model) is some(fit) { return :growing(Growth { model, fit }) }
  if math.sum(model.rises) > jitter(model) { return :undecided(:unclear_growth) }
  if has_long_unfinished_cycles(readings, floors) { return :undecided(:unfinished_cycle) }
  :steady
}

// With few steps, many operations can fit anything, so time alone gets a try as well.
fn leak_fit(model: Model) -> Fit? {
  fit = model.fit(model.sources())
  nothing = model.fit([])
  if is_clear(model, fit, nothing) or is_clear(model, model.fit([model.time()]), nothing) {
    fit
  } else {
    none
  }
}

fn is_clear(model: Model, fit: Fit, over: Fit) -> Bool {
  picked = fit.weights[..=model.time()].count(weight => weight > 0)
  model.evidence(fit, over) > clear_evidence + 2 * F64(picked) * F64(model.group_count + 1).ln()
}

// How far the floor could seem to rise by chance: its largest fall, allowing for several runs.
fn jitter(model: Model) -> F64 {
  runs = model.steps.chunks_by(step => step.run.start).size
  -min(0, model.rises.min_by(rise => rise) else 0) * F64(runs).sqrt()
}

// Whether over a third of the readings come after their run's last low point and end above it.
fn has_long_unfinished_cycles(readings: [Reading], floors: [Floor]) -> Bool {
  unfinished = floors.sum(floor => {
    last_low = floor.low_points.last() else return 0
    last = floor.run.end - 1
    if readings[last].level > readings[last_low].level { last - last_low } else { 0 }
  })

  unfinished * 3 > readings.size
}
