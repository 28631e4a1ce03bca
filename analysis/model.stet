// Explains the rise of each step as a nonnegative blend of columns: one for each group of
// operations, and one for the time that passed.
//
// Two kinds of noise disturb a floor. Jitter moves one low point, so the next step takes it back.
// Drift stays. Mistaking drift for jitter makes chance look like a trend, and the opposite mistake
// hides a slow leak, so the model estimates the mix and fits by generalized least squares.

import math
import ./input { Reading }
import ./least_squares { Fit, System }
import ./steps { Step }

// The mixes that are tried, as a typical step's drift over a low point's jitter, in variance.
const drift_ratios = [1000.0, 3, 0.5, 0.1, 0.02, 0.004, 0.0008, 0.0001, 0]

// Less drift is only believed if it fits this much better, in twice the log of the likelihood.
const drift_margin = 4.0

pub type Model {
  pub readonly steps: List<Step>,
  pub readonly rises: List<F64>,
  pub readonly group_count: Size,
  columns: List<List<F64>>,
  noise: Noise,
}

// The steps' system under one mix of noise. An error below `least_error` is only rounding.
data Noise { system: System, least_error: F64, log_determinant: F64 }

pub fn Model.new(readings: [Reading], groups: [List<Size>], take steps: List<Step>) -> Model {
  rises = steps.map(step => F64(step.rise(readings)))
  seconds = steps.map(step => step.seconds(readings))
  var columns = groups.map(group => steps.map(step => step.calls(readings, group[0])))
  columns.push(seconds)

  mixes = drift_ratios.map(ratio => Noise(steps, seconds, ratio, columns, rises))
  noise = likeliest(mixes, List.filled_by(columns.size, i => i), steps.size)
  Model { steps, rises, group_count: groups.size, columns, noise }
}

// The columns that stand for operations, which come first.
pub fn Model.groups(self) -> List<Size> { List.filled_by(@group_count, i => i) }

// The column for growth that goes on whatever the operations do.
pub fn Model.time(self) -> Size { @group_count }

// The columns that would be a leak.
pub fn Model.sources(self) -> List<Size> { @groups() + [@time()] }

// A column's sum over all of the steps.
pub fn Model.total(self, column: Size) -> F64 { math.sum(@columns[column]) }

pub fn Model.fit(self, columns: [Size]) -> Fit { @noise.system.fit(columns) }

// How strongly the steps favor one fit over another. It's on the scale of chi-squared, so chance
// seldom gives 4 and hardly ever 16. It's negative if the first is the worse fit.
pub fn Model.evidence(self, fit: Fit, over: Fit) -> F64 {
  freedom = max(0, @steps.size - fit.weights.count(weight => weight > 0) - 1)
  F64(freedom) * ((over.error + @noise.least_error) / (fit.error + @noise.least_error)).ln()
}

// How much of each step's rise a fit puts down to the given columns.
pub fn Model.rises_from(self, fit: Fit, columns: [Size]) -> List<F64> {
  List.filled_by(@steps.size, step => {
    math.sum_of(columns, column => fit.weights[column] * @columns[column][step])
  })
}

// Steps that share a low point share its jitter, so their covariance is tridiagonal. Dividing by
// its Cholesky factor leaves rows whose noise is independent.
fn Noise.new(
  steps: [Step],
  seconds: [F64],
  drift_ratio: F64,
  columns: [List<F64>],
  rises: [F64],
) -> Noise {
  typical_seconds = math.sum(seconds) / F64(steps.size)
  var factor = List<FactorRow>()
  for i, step in steps {
    length = if typical_seconds > 0 { seconds[i] / typical_seconds } else { 1.0 }
    below = if i > 0 and steps[i - 1].to == step.from { -1 / factor[i - 1].diagonal } else { 0.0 }
    factor.push(FactorRow { below, diagonal: (2 + drift_ratio * length - below * below).sqrt() })
  }

  system = System(columns.map(column => whitened(column, factor)), whitened(rises, factor))

  // Levels are whole numbers, which gives each a variance of 1/12, and floats lose a little too.
  rounding = F64(steps.size) / 12 * 2 / (2 + drift_ratio) + system.target_squared * 1e-13
  log_determinant = 2 * math.sum_of(factor, row => row.diagonal.ln())
  Noise { system, least_error: rounding, log_determinant }
}

data FactorRow { below: F64, diagonal: F64 }

fn whitened(values: [F64], factor: [FactorRow]) -> List<F64> {
  var out = List<F64>(), previous = 0.0
  for i, row in factor {
    previous = (values[i] - row.below * previous) / row.diagonal
    out.push(previous)
  }

  out
}

// The mixes go from most drift to least, and a near tie goes to the earlier, more cautious one.
fn likeliest(mixes: [Noise], columns: [Size], step_count: Size) -> Noise {
  misfits = mixes.map(mix => {
    F64(step_count) * (mix.system.fit(columns).error + mix.least_error).ln() + mix.log_determinant
  })

  var chosen = misfits.find_min_by(misfit => misfit) else panic("some mixes are always tried")
  least = misfits[chosen]
  while chosen > 0 and misfits[chosen - 1] <= least + drift_margin { chosen -= 1 }
  mixes[chosen]
}
