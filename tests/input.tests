import leakfinder { Reading, analyze }
import ./helpers { gauge, minute }

test "two operations can't share a name" {
  expect analyze(["get", "put", "get"], []) fails :repeated_operation("get")
}

test "readings out of order are refused" {
  var readings = gauge([1, 2, 3])
  readings.swap(1, 2)
  expect analyze([], readings) fails :out_of_order(2)
}

test "readings may share a time" {
  reading = Reading { at: minute(0), level: 1, counts: [] }
  expect analyze([], [reading, reading]) succeeds
}

test "a reading needs one count for each operation" {
  readings = [
    Reading { at: minute(0), level: 1, counts: [0] },
    Reading { at: minute(1), level: 1, counts: each([], [1, 2]) },
  ]

  expect analyze(["get"], readings) fails :wrong_number_of_counts(1)
}
