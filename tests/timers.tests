// Gauges that are collected on one timer and read on another.
import leakfinder { Reading, Verdict, analyze }
import random
import ./helpers { gauge, is_within, minute, operations, traffic, whole }

test "a floor that never moves isn't a leak, though each reading is later in its cycle" {
  // It's collected every 5 minutes, and read by a loop that takes 50 ms longer than its minute.
  levels = List.filled_by(1000, i => 200_000 + 60_050 * i % 300_000)
  expect analyze([], gauge(levels)).verdict is not :leak(_)
}

type Trouble = nothing | noise | cache | restart | missed_readings

// From 2 to 24 hours of a gauge that climbs by 40,000 between readings, and leaks `total` in all.
fn verdict(seed: Int, total: F64, trouble: Trouble) -> Verdict {
  var rng = random.new(seed)
  minutes = rng.between(120, 1440)

  // Half of the timers are set to a whole number of readings, and are only slightly out.
  period = if seed % 2 == 0 {
    2.5 + 10 * rng.float()
  } else {
    F64(rng.between(3, 12)) * (1 - 0.004 * rng.float())
  }

  phase = period * rng.float()
  var readings = List<Reading>()
  for m, counts in traffic(seed, minutes) {
    if trouble is :missed_readings and rng.chance(0.01) { continue }
    extra = match trouble {
      :noise => 300 * rng.normal()
      :cache => F64(min(5000 * m, 300_000))
      else => 0.0
    }

    garbage = 40_000 * (F64(m) + phase).floor_mod(period)
    level = 200_000 + whole(garbage + extra + total * F64(m) / F64(minutes))
    readings.push(Reading { at: minute(m), level, counts })
  }

  restarts: List<Moment> = if trouble is :restart { [minute(minutes / 2) - 1s] } else { [] }
  analyze(operations, readings, restarts).verdict
}

test "a floor that never moves is never a leak, whatever the two timers" {
  expect verdict(each(0..100), 0, each(Trouble.all)) is not :leak(_)
}

test "a leak of several readings' climb is still found on such timers" {
  trouble = each(Trouble.all)
  expect List.filled_by(40, seed => verdict(seed, 400_000, trouble)).count(each => each is :leak(_))
    >= 36
}

test "a leak far smaller than a reading's climb is found if it follows an operation" {
  var readings = List<Reading>(), leaked = 0
  for m, counts in traffic(each(0..5), 600) {
    leaked += counts[2]
    readings.push(Reading { at: minute(m), level: leaked + 10_000_000 * (m % 5), counts })
  }

  expect analyze(operations, readings).verdict is :leak(leak)
    and is_within(leak.per_hour, 10, of: 50 * 60)
}
