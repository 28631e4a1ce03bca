// The range is for the test's average workload, however the load was spread.
import leakfinder { Reading, Report, analyze }
import ./helpers { TimedHeap, gauge, heaps, holds, minute, outcome, most_in, timer, with_cache }

// One operation runs 30 times a minute by day, and `at_night` times after that. Each call leaks 5.
fn by_day_and_night(heap: TimedHeap, at_night: Int) -> List<Reading> {
  List.filled_by(1441, m => {
    calls = 30 * min(m, 720) + at_night * max(0, m - 720)
    level = heap.level_at(3 * calls) + 5 * calls
    Reading { at: minute(m), level, counts: [if m <= 720 { 30 } else { at_night }] }
  })
}

test "a quiet night doesn't hide a leak" {
  found = heaps.map(heap => analyze(["serve"], by_day_and_night(heap, 10)))
  expect found.count(each => holds(each, 6000)) >= 194
  expect found.count(each => outcome(each, 3000) is :within) == 0
}

test "a quiet night doesn't hide a leak when no counts are given" {
  at_night = each(10, 2, 0)
  found = heaps.map(heap => {
    analyze([], gauge(by_day_and_night(heap, at_night).map(reading => reading.level)))
  })

  expect found.count(each => holds(each, F64(150 * (30 + at_night)))) >= 194
}

test "the range holds a leak whose operation alone dies down" {
  until = each(480, 720, 1000)
  found = heaps.map(heap => {
    readings = List.filled_by(1441, m => Reading {
      at: minute(m),
      level: heap.level_at(60 * m) + 300 * min(m, until),
      counts: [100, if m <= until { 3 } else { 0 }],
    })

    analyze(["browse", "export"], readings)
  })

  expect found.count(each => holds(each, F64(300 * until) / 24)) >= 194
}

fn with_odd_operations(levels: [Int]) -> Report {
  readings = List.filled_by(1440, m => Reading {
    at: minute(m),
    level: levels[m],
    counts: [100, if m < 10 { 50 } else { 0 }, if m % 500 == 30 { 1 } else { 0 }],
  })

  analyze(["browse", "sign_in", "backup"], readings)
}

test "an operation that runs at start-up, or rarely, doesn't make a filled cache count" {
  found = with_odd_operations(with_cache(timer(907)))
  expect found.verdict is :leveled_off and found.range == with_odd_operations(timer(907)).range
}
