// Nonnegative least squares, by Lawson and Hanson's active set method.

import math

// A column that's this close to a blend of others, in squared length, differs only by rounding.
const least_independence = 1e-13

// A column is only tried if it leans toward what's unexplained by this much of the target's length.
const least_slope = 1e-10

pub type Weight = F64 where it >= 0

// One weight for each column, and the sum of the squared residuals.
pub data Fit { weights: List<Weight>, error: F64 }

// Holds just the columns' dot products, so a fit takes the same time however many rows there were.
// Each column is scaled to length 1, since counts, seconds and fractions differ wildly in size.
pub type System {
  lengths: List<F64>,
  products: List<List<F64>>,
  with_target: List<F64>,
  pub readonly target_squared: F64,
}

pub fn System.new(columns: [List<F64>], target: [F64]) -> System {
  lengths = columns.map(column => math.dot(column, column).sqrt())
  size = columns.size
  var products = List.filled(size, List.filled(size, 0.0)), with_target = List.filled(size, 0.0)
  for i in 0..size {
    if lengths[i] == 0 { continue }
    with_target[i] = math.dot(columns[i], target) / lengths[i]
    for j in 0..=i {
      if lengths[j] == 0 { continue }
      products[i][j] = math.dot(columns[i], columns[j]) / lengths[i] / lengths[j]
      products[j][i] = products[i][j]
    }
  }

  System { lengths, products, with_target, target_squared: math.dot(target, target) }
}

// The system that's left once one column's share, at the given weight, is taken off the target.
pub fn System.less(self, column: Size, weight: F64) -> System {
  scaled = weight * @lengths[column]
  System {
    ..self,
    with_target: List.filled_by(
      @lengths.size,
      i => @with_target[i] - scaled * @products[column][i],
    ),
    target_squared: max(0, @target_squared - 2 * scaled * @with_target[column] + scaled * scaled),
  }
}

// The best fit that uses only the allowed columns. It's found sooner from weights that are near it.
pub fn System.fit(self, allowed: [Size], near: [Weight] = []) -> Fit {
  columns = allowed.filter(column => column < near.size and near[column] > 0)
  start = Active { columns, weights: columns.map(column => near[column] * @lengths[column]) }
  var best = @settled(start) else Active {}
  var error = @error_of(best)

  // Rounding can make a column look useful when it isn't. It's set aside until the fit changes.
  var set_aside = List<Size>()
  while @steepest(allowed, best, set_aside) is some(column) {
    if @adding(copy best, column) is some(next) and @error_of(next) < error {
      error = @error_of(next)
      best = next
      set_aside.clear()
    } else {
      set_aside.push(column)
    }
  }

  var weights = List.filled(@lengths.size, Weight(0))
  for i, column in best.columns { weights[column] = best.weights[i] / @lengths[column] }
  Fit { weights, error: max(0, error) }
}

// The columns in use, their scaled weights, and the rows of their products' Cholesky factor.
data Active { columns: List<Size> = [], weights: List<F64> = [], factor: List<List<F64>> = [] }

// The unused column that would lower the error fastest.
fn System.steepest(self, allowed: [Size], active: Active, set_aside: [Size]) -> Size? {
  var found: Size? = none, steepest = least_slope * @target_squared.sqrt()
  for column in allowed {
    slope = @with_target[column] - @with_fit(column, active)
    if slope > steepest and not active.columns.has(column) and not set_aside.has(column) {
      found = column
      steepest = slope
    }
  }

  found
}

// A column's dot product with the fitted values.
fn System.with_fit(self, column: Size, active: Active) -> F64 {
  row = @products[column]
  math.sum_of_pairs(active.columns, active.weights, (other, weight) => row[other] * weight)
}

fn System.error_of(self, active: Active) -> F64 {
  @target_squared + math.sum_of_pairs(active.columns, active.weights, (column, weight) => {
    weight * (@with_fit(column, active) - 2 * @with_target[column])
  })
}

fn System.adding(self, take active: Active, column: Size) -> Active? {
  active.columns.push(column)
  active.weights.push(0)
  @settled(active)
}

// Moves toward the unconstrained fit, dropping each column whose weight reaches zero on the way.
// Returns none if the columns depend on each other.
fn System.settled(self, take active: Active) -> Active? {
  loop {
    decreases active.columns.size

    if not @complete_factor(edit active.factor, active.columns) { return none }
    goal = solve(active.factor, active.columns.map(each => @with_target[each]))
    (blocker, part) = first_to_reach_zero(active.weights, goal)
      else return Active { ..active, weights: goal }

    for i, edit weight in active.weights { weight += part * (goal[i] - weight) }
    _ = active.columns.remove(blocker)
    _ = active.weights.remove(blocker)
    active.factor.truncate(blocker)
  }
}

// Which weight does so on the way to the goal, and after what part of the way.
fn first_to_reach_zero(weights: [F64], goal: [F64]) -> (Size, F64)? {
  var first: (Size, F64)? = none
  for i, weight in weights {
    if goal[i] > 0 { continue }
    part = if weight > 0 { weight / (weight - goal[i]) } else { 0.0 }
    if first is some((_, earliest)) and earliest <= part { continue }
    first = (i, part)
  }

  first
}

// Adds the rows that the factor lacks. Returns false if a column depends on the earlier ones.
fn System.complete_factor(self, edit factor: List<List<F64>>, columns: [Size]) -> Bool {
  for i in factor.size..columns.size {
    products = @products[columns[i]]
    var row = solve_lower(factor, columns[..i].map(other => products[other]))
    independence = products[columns[i]] - math.dot(row, row)
    if not (independence > least_independence) { return false }
    row.push(independence.sqrt())
    factor.push(row)
  }

  true
}

fn solve_lower(factor: [List<F64>], take values: List<F64>) -> List<F64> {
  for i, row in factor {
    values[i] = (values[i] - math.dot(row[..i], values[..i])) / row[i]
  }

  values
}

fn solve(factor: [List<F64>], take values: List<F64>) -> List<F64> {
  var solution = solve_lower(factor, values)
  for i, row in reverse factor {
    solution[i] /= row[i]
    for j in 0..i { solution[j] -= row[j] * solution[i] }
  }

  solution
}
