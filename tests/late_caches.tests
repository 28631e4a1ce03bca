// Caches that begin to fill late in a run, and are full for hours before it ends.
import leakfinder { Report, analyze, analyze_with_blackouts }
import random
import ./helpers {
  Garbage, blackouts, gauge, is_within, leak_in, minute, operations, outcome, passes, stuck, timer,
  timer_periods, traffic,
}

fn expect_no_leak(found: Report) {
  expect found.verdict is not :leak(_) and outcome(found, 100) is not :over
}

// Adds a cache that gains `pace` a minute, from minute `from` to minute `to`.
fn filling(levels: [Int], pace: Int, from: Int, to: Int) -> List<Int> {
  List.filled_by(levels.size, m => levels[m] + pace * (m.clamp(from, to) - from))
}

test "a cache that has been full for the last six hours isn't a leak" {
  levels = filling(List.filled_by(1440, m => 200_000 + 1000 * (m % 5)), 5000, 1020, 1080)
  expect_no_leak(analyze([], gauge(levels), limit: 1_000_000))
}

test "a cache that has been full for the last five hours is a leak on no timer" {
  set_time_limit(120s)
  for period in timer_periods {
    expect_no_leak(analyze([], gauge(filling(timer(period), 12_500, 900, 1140))))
  }
}

test "the same rise is still a leak on most timers if it never stops, and passes on none" {
  set_time_limit(120s)
  found = timer_periods.map(period => {
    analyze([], gauge(filling(timer(period), 12_500, 900, 1440))).verdict
  })

  expect found.count(each => each is :leak(_)) >= 1050 and not found.any(passes)
}

// A day whose cache is full for its last fifth and eight major cycles, or a little longer.
fn draw(kind: Garbage, seed: Int) -> List<Int> {
  var rng = random.new(seed)
  full_at = (if kind is :with_minors { 820 } else { 1150 }) - rng.below(150)
  minutes = rng.between(20, 600)
  pace = (300_000 << rng.below(8)) / minutes
  filling(kind.draw(seed, 1440).map(level => 200_000 + level), pace, full_at - minutes, full_at)
}

type Setting =
  | alone
  | with_operations
  | shutdown
  | blackout
  | twice
  | before_a_stub
  | after_a_level_day

test "no cache that has been full for a fifth of its run and eight major cycles is a leak" {
  set_time_limit(120s)
  (kind, setting) = (each(Garbage.all), each(Setting.all))
  for seed in 0..40 {
    day = draw(kind, seed)
    restarts = [minute(1440) - 30s]
    expect_no_leak(match setting {
      :alone => analyze([], gauge(day))
      :with_operations => {
        var readings = gauge(day)
        for m, counts in traffic(seed, 1440) { readings[m].counts = counts }
        analyze(operations, readings)
      }
      :shutdown => analyze([], gauge(day + List.filled(400, 0)))
      :blackout => {
        during = blackouts([(700, 729), (1300, 1304)])
        analyze_with_blackouts([], stuck(gauge(day), during), during)
      }
      :twice => analyze([], gauge(day + day), restarts)
      :before_a_stub => analyze([], gauge(day + day[..30]), restarts)
      :after_a_level_day => analyze([], gauge(kind.draw(seed, 1440) + day), restarts)
    })
  }
}

test "nor is a small, slow one, in two runs whose troughs scatter widely" {
  day = draw(:uneven, each(127, 139, 147, 423))
  expect_no_leak(analyze([], gauge(day + day), [minute(1440) - 30s]))
}

test "such a cache adds nothing to a leak in another run" {
  day = filling(timer(each(300, 538)), 12_500, 900, 1140)
  found = analyze([], gauge(day + timer(300, 4000)), [minute(1440) - 30s])
  expect 100_000 <= leak_in(found).per_hour <= 245_000
}

test "a rise that only stopped because its operation did is still a leak" {
  var readings = gauge(timer(each(300, 538))), leaked = 0
  for m, counts in traffic(each(0..5), 1440) {
    readings[m].counts = counts
    if not (900 <= m < 1140) { readings[m].counts[2] = 0 }
    leaked += 250 * readings[m].counts[2]
    readings[m].level += leaked
  }

  expect is_within(leak_in(analyze(operations, readings)).per_hour, 10, of: F64(leaked) / 24)
}
