test "a cycle under half the load is compared with the one before by the work done" {
  heights = List.filled_by(50, i => 20 * i) + List.filled_by(100, i => 300 + 10 * i)
  trace = Trace { heights, ages: List.filled_by(150, i => 1m * i) }
  expect lift(trace.seconds(), trace, [0, 50]) == 55
  expect lift(trace.load(), trace, [0, 50]).is_near(300, 10)
}
