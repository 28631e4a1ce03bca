import leakfinder { Verdict, analyze }
import ./helpers { gauge, is_within }

fn verdict(levels: [Int]) -> Verdict { analyze([], gauge(levels)).verdict }

// A heap in kB that's read once a minute, and collected on a timer. Each minor collection leaves
// 8,000 behind until the next major one. A reading is up to 42,000 above the trough before it.
fn timed_heap(leak: Int, minor_seconds: Int, minors: Int, minutes: Size = 1440) -> List<Int> {
  List.filled_by(minutes, m => {
    collections = 60 * m / minor_seconds
    200_000 + leak * m + 8000 * (collections % minors) + 700 * (60 * m % minor_seconds)
  })
}

fn with_cache(levels: [Int]) -> List<Int> {
  List.filled_by(levels.size, m => levels[m] + min(2500 * m, 300_000))
}

test "a floor that triples over eight major cycles is a leak" {
  expect verdict(timed_heap(400, 437, 25)) is :leak(leak)
    and is_within(leak.per_hour, 15, of: 24_000)
}

test "a cache doesn't hide a leak over eight major cycles" {
  expect verdict(with_cache(timed_heap(400, 437, 25))) is :leak(leak)
    and is_within(leak.per_hour, 15, of: 24_000)
}

test "a floor that rises unevenly over six major cycles is undecided" {
  expect verdict(timed_heap(200, 383, 40)) is :undecided(:unclear_growth)
}

test "the same heaps pass without their leaks" {
  expect verdict(timed_heap(0, 437, 25)) is :steady
  expect verdict(with_cache(timed_heap(0, 437, 25))) is :leveled_off
  expect verdict(timed_heap(0, 383, 40)) is :steady
}

test "a second day measures the leak more closely" {
  expect verdict(timed_heap(400, 437, 25, 2880)) is :leak(leak)
    and is_within(leak.per_hour, 5, of: 24_000)
}
