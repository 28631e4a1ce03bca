// Gauges that are collected on one timer and read on another.
import leakfinder { analyze }
import ./helpers { gauge }

test "a floor that never moves isn't a leak, though each reading is later in its cycle" {
  // It's collected every 5 minutes, and read by a loop that takes 50 ms longer than its minute.
  levels = List.filled_by(1000, i => 200_000 + 60_050 * i % 300_000)
  expect analyze([], gauge(levels)).verdict is not :leak(_)
}
