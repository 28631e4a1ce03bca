// Gauges that run into the limit that they were given.
import leakfinder { Level, Reading, Report, analyze }
import ./helpers { gauge, minute, outcome, passes }

// Either the most covers the floor's pace before it stopped, or there's none.
fn expect_used_up(found: Report, per_hour: F64) {
  expect found.verdict is :leak(_) | :undecided(_)
  expect if found.verdict is :leak(_) {
    found.range.most is some(most) and most >= per_hour
  } else {
    found.range.most is none
  }

  expect outcome(found, 0.85 * per_hour) is not :within
  expect found.summary("handles").contains("reached its limit")
}

fn capped(minutes: Size, wobble: Int = 0) -> List<Int> {
  List.filled_by(minutes, m => min(4096 - wobble * (m % 7), 100 + 8 * m))
}

test "a leak that uses up the resource doesn't pass, however long the test goes on" {
  levels = capped(each(500, 505, 520, 560, 600, 800, 1440), each(0, 5))
  expect_used_up(analyze([], gauge(levels), limit: 4096), 470)
}

test "nor does it pass if the process is then restarted" {
  readings = gauge(capped(1440) + capped(10))
  expect_used_up(analyze([], readings, [minute(1440) - 30s], limit: 4096), 470)
}

test "nor does it pass if the operation that leaks goes on" {
  var readings = List<Reading>(), leaked = 0
  for m in 0..1440 {
    uploads = m * m % 11
    leaked += 2 * uploads
    readings.push(Reading {
      at: minute(m),
      level: min(4096, leaked),
      counts: [m * 7 % 31, uploads],
    })
  }

  expect_used_up(analyze(["download", "upload"], readings, limit: 4096), 470)
}

test "a leak that has only just reached the limit is measured as before" {
  found = analyze([], gauge(capped(500)), limit: 4096)
  expect found.verdict is :leak(_) and found.range == analyze([], gauge(capped(500))).range
}

test "a floor that stops short of the limit has leveled off" {
  limit: Level? = each(none, some(8192), some(4312))
  expect analyze([], gauge(capped(1440)), limit: limit).verdict is :leveled_off
  expect not passes(analyze([], gauge(capped(1440)), limit: 4311).verdict)
}

test "peaks that reach the limit over a level floor are steady" {
  levels = List.filled_by(1440, m => 1096 + 600 * (m % 6))
  expect analyze([], gauge(levels), limit: 4096).verdict is :steady
}
