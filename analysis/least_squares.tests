import random

test "an exact blend is recovered, whatever the columns' sizes" {
  system = System([[1e9, 0, 1e9], [0, 1e-3, 1e-3], [0, 0, 0]], [2, 3, 5])
  fit = system.fit([0, 1, 2])
  expect fit.weights[0].is_near(2e-9, 1e-18) and fit.weights[1].is_near(3000, 1e-6)
  expect fit.weights[2] == 0 and fit.error < 1e-12
}

test "a weight that would be negative is zero" {
  fit = System([[1, 0], [0, 1]], [-4, 3]).fit([0, 1])
  expect fit.weights == [0, 3] and fit.error == 16
}

test "a column that isn't allowed isn't used" {
  system = System([[1, 0], [0, 1]], [4, 3])
  expect system.fit([1]).weights == [0, 3]
  expect system.fit([1], near: [4, 3]).weights == [0, 3]
}

test "taking a share off the target leaves the rest to be fitted" {
  system = System([[2, 0], [0, 1]], [4, 3])
  expect system.less(0, 0.5).fit([0, 1]).weights == [1.5, 3]
  expect system.less(0, 3).fit([0, 1]).error == 4
}

// These conditions hold at the optimum and nowhere else. Small whole numbers make many of the
// columns repeat or depend on each other.
test "no weight can be moved so as to lower the error" (seed: u32) {
  var rng = random.new(seed)
  rows = rng.between(1, 8)
  size = rng.between(1, 10)
  columns = List.filled_by(size, _ => List.filled_by(rows, _ => F64(rng.between(-1, 3))))
  target = List.filled_by(rows, _ => F64(rng.between(-5, 20)))
  near = if each(false, true) {
    List.filled_by(size, _ => Weight(F64(rng.below(3))))
  } else {
    List<Weight>()
  }

  fit = System(columns, target).fit(List.filled_by(size, i => i), near)

  var residuals = copy target
  for i, column in columns {
    for row in 0..rows { residuals[row] -= fit.weights[i] * column[row] }
  }

  expect fit.error.is_near(math.dot(residuals, residuals), 1e-6)
  for i, column in columns {
    slope = math.dot(column, residuals)
    expect slope < 1e-5 and (fit.weights[i] == 0 or slope > -1e-5)
  }
}
