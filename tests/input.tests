import leakfinder { Problem, Reading, analyze }
import ./helpers { gauge, minute }

test "two operations can't share a name" {
  expect analyze(["get", "put", "get"], []) fails :repeated_operation("get")
}

test "readings out of order are refused" {
  var readings = gauge([1, 2, 3])
  readings.swap(1, 2)
  expect analyze([], readings) fails :out_of_order(2)
}

test "readings may share a time" {
  reading = Reading { at: minute(0), level: 1, counts: [] }
  expect analyze([], [reading, reading]) succeeds
}

test "a reading needs one count for each operation" {
  readings = [
    Reading { at: minute(0), level: 1, counts: [0] },
    Reading { at: minute(1), level: 1, counts: each([], [1, 2]) },
  ]

  expect analyze(["get"], readings) fails :wrong_number_of_counts(1)
}

test "a refusal says what's wrong" {
  expect "{Problem.repeated_operation("get")}" == "two operations are named get"
  expect "{Problem.out_of_order(2)}" == "reading 2 is earlier than the one before it"
  expect "{Problem.wrong_number_of_counts(1)}" == "reading 1 needs one count for each operation"
}

test "no four readings are enough to pass" {
  levels = List.filled_by(each(0..=4), _ => each(0, 1, 2, 1000))
  restarts = List.filled_by(each(0, 1), _ => minute(each(1..4)) - 1s)
  expect analyze([], gauge(levels), restarts).verdict is :undecided(:too_few_low_points)
}

test "readings that all share one time never pass" {
  change = each(-1, 0, 1)
  readings = List.filled_by(50, i => Reading { at: minute(0), level: 100 + change * i, counts: [] })
  expect analyze([], readings).verdict is :undecided(:too_few_low_points)
}
