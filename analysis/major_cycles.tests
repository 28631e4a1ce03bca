test "a cycle under half the load is compared with the one before by the work done" {
  heights = List.filled_by(50, i => 20 * i) + List.filled_by(100, i => 300 + 10 * i)
  readings =
    List.filled_by(150, i => Reading { at: Moment.epoch() + 1m * i, level: heights[i], counts: [] })
  trace = Trace(readings, Run { start: 0, end: 150 })
  expect lift(trace.clock(), trace, [0, 50]) == 55
  expect lift(trace.load(), trace, [0, 50]).is_near(300, 10)
}
