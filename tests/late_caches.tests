// Caches that begin to fill late in a run, and are full for hours before it ends.
import leakfinder { Report, analyze }
import ./helpers { gauge, outcome, passes, timer }

fn expect_no_leak(found: Report) {
  expect found.verdict is not :leak(_) and outcome(found, 100) is not :over
}

// Adds a cache that gains `pace` a minute, from minute `from` to minute `to`.
fn filling(levels: [Int], pace: Int, from: Int, to: Int) -> List<Int> {
  List.filled_by(levels.size, m => levels[m] + pace * (m.clamp(from, to) - from))
}

test "a cache that has been full for the last six hours isn't a leak" {
  levels = filling(List.filled_by(1440, m => 200_000 + 1000 * (m % 5)), 5000, 1020, 1080)
  expect_no_leak(analyze([], gauge(levels), limit: 1_000_000))
}

test "a cache that has been full for the last five hours is a leak on no timer" {
  set_time_limit(120s)
  for period in 180..=1800 {
    expect_no_leak(analyze([], gauge(filling(timer(period), 12_500, 900, 1140))))
  }
}

test "the same rise is still a leak on most timers if it never stops, and passes on none" {
  set_time_limit(120s)
  found = List.filled_by(1621, i => {
    analyze([], gauge(filling(timer(180 + i), 12_500, 900, 1440))).verdict
  })

  expect found.count(each => each is :leak(_)) >= 1050 and not found.any(passes)
}
