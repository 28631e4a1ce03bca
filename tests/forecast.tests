import leakfinder { Count, Forecast, Level, Reading, analyze }
import random
import ./helpers { gauge, is_within, leak_in, minute, operations, soak, traffic, whole }

fn forecast(levels: [Int], limit: Level, restarts: [Moment] = []) -> Forecast {
  leak_in(analyze([], gauge(levels), restarts, limit)).forecast else panic("there's a limit")
}

// The floor rises by 10 a minute, and the peaks are 4,000 above it.
fn sawtooth(age: Int) -> Int { 10 * age + 1000 * (age % 5) }

fn is_about(time: Duration, minutes: Int) -> Bool { (time - 1m * minutes).abs() < 1s }

test "the peaks reach the limit before the floor does" {
  found = forecast(List.filled_by(203, sawtooth), 10_020)
  expect is_about(found.floor_reaches_limit, 800) and is_about(found.peaks_reach_limit, 400)
}

test "a limit that's been passed leaves no time" {
  found = forecast(List.filled_by(203, sawtooth), 1000)
  expect found == Forecast { peaks_reach_limit: 0s, floor_reaches_limit: 0s }
}

test "a limit that's ages away is as good as forever" {
  expect forecast(List.filled_by(203, sawtooth), Int.max_value()).peaks_reach_limit
    > 24h * 365 * 30_000
}

test "there's no forecast without a limit" {
  expect leak_in(analyze([], gauge(List.filled_by(203, sawtooth)))).forecast is none
}

test "after a restart, the forecast allows for the cache and the peaks that are still to come" {
  levels = List.filled_by(403, i => sawtooth(i % 400) + 100 * min(i % 400, 40))
  found = forecast(levels, 20_020, [minute(400) - 1s])
  expect is_within(found.floor_reaches_limit.float_seconds() / 60, 4, of: 1600)
  expect is_within(found.peaks_reach_limit.float_seconds() / 60, 5, of: 1200)
}

test "the forecast comes true when the test goes on" {
  seed = each(0..5)
  counts = traffic(seed, 5000)
  readings = soak(seed, counts, 1e4, (_, done) => 200 * done[2])
  leak = leak_in(analyze(operations, readings[..1000], limit: 1_040_000_000))

  var checkouts = 0, minutes = 0
  while 200 * checkouts < 40_000_000 {
    checkouts += counts[minutes][2]
    minutes += 1
  }

  expect leak.forecast is some(found)
    and is_within(found.floor_reaches_limit.float_seconds() / 60, 10, of: F64(minutes - 1000))
}

test "a burst of an innocent operation at start-up doesn't swell the leak" {
  var counts = traffic(1, 600)
  for i, edit row in counts {
    row[1] = if i < 4 { 1_000_000 } else { 2 }
  }

  leak = leak_in(analyze(operations, soak(1, counts, 1e3, (time, _) => 1e4 * time)))
  expect is_within(leak.per_hour, 5, of: 6e5)
}

// Searches run at a trickle, but for a burst in the first minutes of each run, which lasts 600.
fn with_bursts(seed: Int, minutes: Size, burst_minutes: Int) -> List<List<Count>> {
  var counts = traffic(seed, minutes, [600, 2, 50])
  for i, edit row in counts {
    if i % 600 < burst_minutes { row[1] = 1_000_000 }
  }

  counts
}

test "no burst of an innocent operation changes the rate or the forecast" {
  seed = each(0..8)
  counts = with_bursts(seed, each(600, 603), each(4, 60))
  cache = each(0.0, 1e7)
  readings = soak(seed, counts, 1e4, (time, done) => {
    200 * done[2] + cache * (min(time.floor_mod(600), 120) / 40).floor()
  })

  leak = leak_in(analyze(operations, readings[..600], limit: 1_100_000_000))
  expect is_within(leak.per_hour, 15, of: 6e5)

  // A stub of a run adds a burst that no step covers. Its garbage counts as floor, so the limit is
  // far off.
  restarted = leak_in(analyze(operations, readings, [minute(600) - 1s], limit: 11_000_000_000))
  expect restarted.forecast is some(left)
    and is_within(left.floor_reaches_limit.float_seconds() / 3600, 15, of: 1e10 / 6e5)
}

test "a burst of the operation that leaks does count" {
  counts = with_bursts(1, 600, 4)
  leak = leak_in(analyze(operations, soak(1, counts, 1e3, (_, done) => 5000 * done[1])))
  expect is_within(leak.per_hour, 5, of: 5000 * 3e6 / 10)
}

test "peaks that are twice the floor rise twice as fast" {
  // The peaks reach 1,000,000 when the floor is at 500,000, in minute 4,000.
  levels = List.filled_by(1000, i => (100_000 + 100 * i) * (4 + i % 5) / 4)
  found = forecast(levels, 1_000_000)
  expect is_within(found.peaks_reach_limit.float_seconds() / 60, 2, of: 3000)
}

// The minutes after the first 1,000 until a level first reaches the limit.
fn minutes_left(levels: [Int], limit: Int) -> F64 {
  F64(levels[1000..].find_where(level => level >= limit) else panic("it gets there"))
}

test "the peaks reach the limit about when they were forecast to, however they grow" {
  var rng = random.new(each(0..5)), levels = List<Int>()
  (fixed, percent) = each((50_000, 0), (0, 50), (0, 100), (50_000, 300))
  while levels.size < 5000 {
    length = rng.between(5, 12)
    floor = 100_000 + 100 * levels.size
    height = (fixed + floor * percent / 100) * rng.between(95, 105) / 100
    levels += List.filled_by(length, i => floor + 100 * i + height * i / (length - 1))
  }

  // With a near limit, the peaks' scatter would decide when they reach it.
  limit = levels[..5000].max() else panic("there are levels")
  found = forecast(levels[..1000], limit).peaks_reach_limit
  expect is_within(found.float_seconds() / 60, 15, of: minutes_left(levels, limit))
}

test "peaks that only scatter aren't taken to be growing" {
  seed = each(0..20)
  readings = soak(seed, traffic(seed, 1000), 1e4, (_, done) => 200 * done[2])
  found = leak_in(analyze(operations, readings, limit: 11_000_000_000)).forecast
  expect found is some(left) and left.peaks_reach_limit > left.floor_reaches_limit * 9 / 10
}

test "a leak that began late is forecast at the pace that it has now" {
  levels = List.filled_by(1000, i => 1000 * (i % 5) + 100 * max(0, i - 800))
  expect is_within(forecast(levels, 120_000).floor_reaches_limit.float_seconds() / 60, 5, of: 1000)
}

test "the floor reaches the limit about when it was forecast to, whenever the leak began" {
  seed = each(0..4)
  counts = traffic(seed, 4000)
  onset = each(0.0, 300, 500, 650, 750)
  before = each(0.0, 2e3)
  retained = List.filled_by(4000, m => before * F64(m) + 1e4 * max(0, F64(m) - onset))
  readings = soak(seed, counts[..1000], 1e4, (time, _) => retained[whole(time)])
  leak = leak_in(analyze(operations, readings, limit: whole(1e9 + retained[3999])))
  expect leak.forecast is some(left)
    and is_within(left.floor_reaches_limit.float_seconds() / 60, 20, of: 3000)
}
