// Explains the rise of each step as a nonnegative blend of columns: one for each group of
// operations, one for the time that passed, and one for each shape of warm-up.
//
// Two kinds of noise disturb a floor. Jitter moves one low point, so the next step takes it back.
// Drift stays. Mistaking drift for jitter makes chance look like a trend, and the opposite mistake
// hides a slow leak, so the model estimates the mix and fits by generalized least squares.

import math
import ./least_squares { Fit, System, Weight }
import ./steps { Step }
import ./warm_up

// The mixes that are tried, as a typical step's drift over a low point's jitter, in variance.
const drift_ratios = [1000.0, 3, 0.5, 0.1, 0.02, 0.004, 0.0008, 0.0001, 0]

// Less drift is only believed if it fits this much better, in twice the log of the likelihood.
const likelihood_margin = 4.0

// Two levels of `Model.evidence`. Chance seldom gives the first, and hardly ever the second.
pub const slight_evidence = 6.0
pub const clear_evidence = 12.0

pub type Model {
  pub readonly steps: List<Step>,
  pub readonly rises: List<F64>,
  // For each group's column, the operation whose counts it holds. The others are in proportion.
  pub readonly counted: List<Size>,
  // The columns for all shapes of warm-up, for the quick ones, and for those that ease off.
  pub readonly warm_ups: List<Size>,
  pub readonly quick_warm_ups: List<Size>,
  pub readonly easing_warm_ups: List<Size>,
  columns: List<List<F64>>,
  noise: Noise,
}

// The steps' system under one mix of noise. An error below `least_error` is only rounding.
data Noise { system: System, least_error: F64, log_determinant: F64 }

pub fn Model.new(groups: [List<Size>], take steps: List<Step>) -> Model {
  require steps.any(step => step.seconds() > 0)
  claim result.steps == old steps

  rises = steps.map(step => F64(step.rise))
  seconds = steps.map(step => step.seconds())
  counted = groups.map(group => group[0])
  var columns = counted.map(operation => steps.map(step => F64(step.calls[operation])))
  columns.push(seconds)

  // Each run starts cold, and is taken to warm up in the same way.
  ages = steps.map(step => step.ages())
  run_seconds = ages.max_by(age => age.1)?.1 else panic("there is a step")
  var warm_ups = List<Size>(), quick_warm_ups = List<Size>(), easing_warm_ups = List<Size>()
  for curve in warm_up.curves(run_seconds) {
    warm_ups.push(columns.size)
    if curve.is_quick(run_seconds) { quick_warm_ups.push(columns.size) }
    if curve is :easing(_) { easing_warm_ups.push(columns.size) }
    columns.push(ages.map(((from, to)) => curve.filled(to) - curve.filled(from)))
  }

  mixes = drift_ratios.map(ratio => Noise(steps, seconds, ratio, columns, rises))
  noise = likeliest(mixes, List.filled_by(columns.size, i => i), steps.size)
  Model { steps, rises, counted, warm_ups, quick_warm_ups, easing_warm_ups, columns, noise }
}

// The columns that stand for operations, which come first.
pub fn Model.groups(self) -> List<Size> { List.filled_by(@counted.size, i => i) }

// The column for growth that goes on whatever the operations do.
pub fn Model.time(self) -> Size { @counted.size }

// The columns that would be a leak.
pub fn Model.sources(self) -> List<Size> { @groups() + [@time()] }

// How long each step took.
pub fn Model.seconds(self) -> [F64] { @columns[@time()] }

// A column's sum over all of the steps.
pub fn Model.total(self, column: Size) -> F64 { math.sum(@columns[column]) }

pub fn Model.fit(self, columns: [Size], near: [Weight] = []) -> Fit {
  @noise.system.fit(columns, near)
}

// The best fit in which one of the columns has at least the given weight.
pub fn Model.fit_with_least(
  self,
  columns: [Size],
  column: Size,
  weight: F64,
  near: [Weight],
) -> Fit {
  var fit = @noise.system.less(column, weight).fit(columns, near)
  fit.weights[column] += weight
  fit
}

// How strongly the steps favor one fit over another, on the scale of chi-squared. It's negative if
// the first is the worse fit.
pub fn Model.evidence(self, fit: Fit, over: Fit) -> F64 {
  freedom = max(0, @steps.size - fit.weights.count(weight => weight > 0) - 1)
  F64(freedom) * ((over.error + @noise.least_error) / (fit.error + @noise.least_error)).ln()
}

// How much of each step's rise a fit puts down to the given columns.
pub fn Model.rises_from(self, fit: Fit, columns: [Size]) -> List<F64> {
  List.filled_by(@steps.size, step => {
    math.sum_of(columns, column => fit.weights[column] * @columns[column][step])
  })
}

// The evidence that the floor's rise is slowing down, beyond a quick warm-up.
pub fn Model.bend(self) -> F64 {
  -@evidence(@fit(@sources() + @quick_warm_ups), over: @fit(@sources() + @warm_ups))
}

// The positions of each run's steps.
pub fn Model.runs(self) -> List<List<Size>> {
  var runs = List<List<Size>>()
  for i, step in @steps {
    if i == 0 or step.run != @steps[i - 1].run { runs.push([]) }
    runs[runs.size - 1].push(i)
  }

  runs
}

// How far the floor could seem to rise by chance: its largest fall, allowing for several runs.
pub fn Model.jitter(self) -> F64 {
  -min(0, @rises.min_by(rise => rise) else 0) * F64(@runs().size).sqrt()
}

// The positions of the steps that hold the last quarter of each run's total of some amount.
pub fn Model.last_quarter_steps(self, amounts: [F64]) -> List<Size> {
  var late = List<Size>()
  for run in @runs() {
    var left = sum_at(amounts, run) / 4
    for step in reverse run {
      if left <= 0 { break }
      late.push(step)
      left -= amounts[step]
    }
  }

  late
}

pub fn sum_at(amounts: [F64], positions: [Size]) -> F64 { math.sum_of(positions, i => amounts[i]) }

// Steps that share a low point share its jitter, so their covariance is tridiagonal. Dividing by
// its Cholesky factor leaves rows whose noise is independent.
fn Noise.new(
  steps: [Step],
  seconds: [F64],
  drift_ratio: F64,
  columns: [List<F64>],
  rises: [F64],
) -> Noise {
  typical_seconds = math.sum(seconds) / F64(steps.size)
  var factor = List<FactorRow>()
  for i, step in steps {
    length = if typical_seconds > 0 { seconds[i] / typical_seconds } else { 1.0 }
    below = if i > 0 and steps[i - 1].to == step.from { -1 / factor[i - 1].diagonal } else { 0.0 }
    factor.push(FactorRow { below, diagonal: (2 + drift_ratio * length - below * below).sqrt() })
  }

  system = System(columns.map(column => whitened(column, factor)), whitened(rises, factor))

  // Levels are whole numbers, which gives each a variance of 1/12, and floats lose a little too.
  rounding = F64(steps.size) / 12 * 2 / (2 + drift_ratio) + system.target_squared * 1e-13
  log_determinant = 2 * math.sum_of(factor, row => row.diagonal.ln())
  Noise { system, least_error: rounding, log_determinant }
}

data FactorRow { below: F64, diagonal: F64 }

fn whitened(values: [F64], factor: [FactorRow]) -> List<F64> {
  var out = List<F64>(), previous = 0.0
  for i, row in factor {
    previous = (values[i] - row.below * previous) / row.diagonal
    out.push(previous)
  }

  out
}

// The mixes go from most drift to least, and a near tie goes to the earlier, more cautious one.
fn likeliest(mixes: [Noise], columns: [Size], step_count: Size) -> Noise {
  misfits = mixes.map(mix => {
    F64(step_count) * (mix.system.fit(columns).error + mix.least_error).ln() + mix.log_determinant
  })

  var chosen = misfits.find_min_by(misfit => misfit) else panic("some mixes are always tried")
  least = misfits[chosen]
  while chosen > 0 and misfits[chosen - 1] <= least + likelihood_margin { chosen -= 1 }
  mixes[chosen]
}
