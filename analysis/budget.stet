// Judges a range against the growth that a team can live with.

import math
import ./forecast
import ./range { Range }

// A range doesn't narrow evenly, so the estimate asks for this much more than would just do.
const time_margin = 1.5

// There's no estimate if it would be more than this many times the test so far.
const longest_extension = 100.0

// The budget wasn't a finite number above 0.
pub data BadBudget {}

BadBudget is Shown {
  fn text(self) -> Text { "a budget has to be a finite number above 0" }
}

// From best to worst.
pub type Outcome =
  // The most is no more than the budget.
  | within
  // `run_for` is about how much longer the last run should go on, with the same workload. It's none
  // if there's no most, or if a hundred times the test so far wouldn't do.
  | unsettled(run_for: Duration?)
  // The least is more than the budget.
  | over

pub data Budget { per_hour: F64, outcome: Outcome }

// `uptimes` has the length of each run without its shutdown.
pub fn outcome(range: Range, per_hour: F64, uptimes: [Duration]) -> Outcome {
  claim (result is :within) == (range.most is some(most) and most <= per_hour)
  claim (result is :over) == (range.least > per_hour)

  if range.least > per_hour { return :over }
  most = range.most else return :unsettled(none)
  if most <= per_hour { return :within }

  // The range is taken to close in on the best guess, in proportion to the longest run's length.
  far_end = if per_hour >= range.best_guess { most } else { range.least }
  narrowing = (far_end - range.best_guess) / (per_hour - range.best_guess)
  :unsettled(time_to_narrow(narrowing, uptimes))
}

fn time_to_narrow(narrowing: F64, uptimes: [Duration]) -> Duration? {
  longest = (try uptimes.max()).float_seconds()
  seconds = time_margin * narrowing * longest - (try uptimes.last()).float_seconds()
  so_far = math.sum_of(uptimes, length => length.float_seconds())
  if seconds <= longest_extension * so_far { max(1us, forecast.duration(seconds)) } else { none }
}
