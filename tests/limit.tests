// Gauges that run into the limit that they were given.
import leakfinder { Level, Report, analyze, analyze_with_blackouts }
import random
import ./helpers {
  Garbage, blackouts, gauge, handles, leak_in, minute, most_in, outcome, passes, rounds_to, stuck,
  timer,
}

// Either the most covers the floor's pace before it stopped, or there's none.
fn expect_used_up(found: Report, per_hour: F64) {
  expect found.verdict is :leak(_) | :undecided(_)
  expect if found.verdict is :leak(_) {
    found.range.most is some(most) and most >= per_hour
  } else {
    found.range.most is none
  }

  expect outcome(found, 0.85 * per_hour) is not :within
  expect found.summary("handles").contains("reached its limit")
}

fn capped(minutes: Size, wobble: Int = 0) -> List<Int> {
  List.filled_by(minutes, m => min(4096 - wobble * (m % 7), 100 + 8 * m))
}

test "a leak that uses up the resource doesn't pass, however long the test goes on" {
  levels = capped(each(500, 505, 520, 560, 600, 800, 1440), each(0, 5))
  expect_used_up(analyze([], gauge(levels), limit: 4096), 470)
}

test "nor does it pass if the process is then restarted" {
  readings = gauge(capped(1440) + capped(10))
  expect_used_up(analyze([], readings, [minute(1440) - 30s], limit: 4096), 470)
}

test "nor does it pass if the operation that leaks goes on" {
  var readings = handles(1440, in_use: 0)
  for edit reading in readings { reading.level = min(4096, reading.level) }
  expect_used_up(analyze(["download", "upload"], readings, limit: 4096), 470)
}

test "a leak that has only just reached the limit has the range that it would without one" {
  found = analyze([], gauge(capped(500)), limit: 4096)
  expect found.verdict is :leak(_) and found.range == analyze([], gauge(capped(500))).range
}

test "a leak says whether it has reached the limit" {
  reached = analyze([], gauge(capped(500)), limit: 4096)
  expect leak_in(reached).reached_limit
  expect reached.summary("bytes") == """
    Leaking 480 bytes an hour.
      confirmed: time alone (100% of the leak)
    The gauge reached its limit.
    Peaks reach the limit in 0.5 min, and the floor in 0.5 min.
    """

  halfway = analyze([], gauge(capped(500)), limit: 8192)
  expect not leak_in(halfway).reached_limit
  expect halfway.summary("bytes") == """
    Leaking 480 bytes an hour.
      confirmed: time alone (100% of the leak)
    Peaks reach the limit in 8.54 h, and the floor in 8.54 h.
    """
}

test "a leak that a blackout could have feigned keeps its most, unless it reached the limit" {
  leaking = timer(1319, 50)
  readings = gauge(List.filled_by(1440, m => leaking[m] + 400_000 * min(m, 100)))
  during = blackouts([(950, 1429)])
  unlimited = analyze_with_blackouts([], readings, during)
  expect unlimited.verdict is :undecided(:unclear_growth) and unlimited.left_out == 480
  expect rounds_to(most_in(unlimited), 10_700)

  limited = analyze_with_blackouts([], readings, during, limit: 42_000_000)
  expect limited.verdict is :undecided(:reached_limit)
  expect limited.range.most is none and limited.safe_time is none
  expect analyze([], readings[..950] + readings[1430..], limit: 42_000_000).verdict is :leak(_)
}

test "a floor that stops short of the limit has leveled off" {
  limit: Level? = each(none, some(8192), some(4312))
  expect analyze([], gauge(capped(1440)), limit: limit).verdict is :leveled_off
  expect not passes(analyze([], gauge(capped(1440)), limit: 4311).verdict)
}

test "peaks that reach the limit over a level floor are steady" {
  levels = List.filled_by(1440, m => 1096 + 600 * (m % 6))
  expect analyze([], gauge(levels), limit: 4096).verdict is :steady
}

type Sequel = nothing | shutdown | release | restart | blackout

test "no floor that rose to the limit passes, or gets a most below its pace" {
  set_time_limit(120s)
  (kind, sequel) = (each(Garbage.all), each(Sequel.all))
  for seed in 0..30 {
    var rng = random.new(seed)
    limit = 20_000_000
    (start, top) = (rng.between(1, 16_000_000), rng.between(19_000_000, limit))
    (onset, rising, stopped) = (rng.below(600), rng.between(30, 800), rng.between(130, 600))
    pace = (top - start).ceil_div(rising)
    garbage = kind.draw(seed, onset + rising + stopped)
    var levels = List.filled_by(garbage.size, m => {
      min(limit, min(top, start + pace * max(0, m - onset)) + garbage[m])
    })

    restarts = List.filled(if sequel is :restart { 1 } else { 0 }, minute(levels.size) - 30s)
    if sequel is :shutdown { levels += List.filled(rng.between(1, 100), 0) }
    if sequel is :release | :restart { levels += garbage[..130].map(level => start + level) }
    during = blackouts(if sequel is :blackout { [(onset + 5, onset + 9)] } else { [] })
    found = analyze_with_blackouts([], stuck(gauge(levels), during), during, restarts, limit)
    expect_used_up(found, 0.98 * 60 * F64(pace))
  }
}

test "no peaks over a low, level floor change the verdict by reaching the limit" {
  kind = each(Garbage.all)
  for seed in 0..60 {
    var rng = random.new(seed)
    garbage = kind.draw(seed, 1440)
    tallest = garbage.max() else panic("there are readings")
    limit = 1000 + tallest * rng.between(80, 100) / 100
    if tallest == 0 { continue }

    // The last run may end at any point of a cycle.
    levels = garbage.map(level => min(limit, 1000 + level))
    readings = gauge(levels + levels[..rng.below(300)])
    restarts = [minute(1440) - 30s]
    found = analyze([], readings, restarts, limit)
    expect not found.summary("bytes").contains("reached its limit")
    expect passes(found.verdict) == passes(analyze([], readings, restarts).verdict)
  }
}

test "a floor that was always at the limit hasn't risen to it" {
  levels = each(Garbage.all).draw(each(0..10), 1440).map(level => 20_000_000 + level)
  expect analyze([], gauge(levels), limit: 20_500_000).verdict == analyze([], gauge(levels)).verdict
}
