import leakfinder { Range, analyze }
import random
import ./helpers {
  heaps, holds, is_within, leak_in, most_in, operations, report, soak, timer, timer_periods,
  traffic, whole, with_runaway,
}

test "a pass says how large a leak it could have missed" {
  leak = each(0, 5)
  found = report(timer(907, leak))
  expect found.verdict is :steady and found.range.least == 0
  expect F64(60 * leak) <= most_in(found) <= 12_000
}

test "troughs that creep up count toward the most" {
  found = report(timer(3599))
  expect found.verdict is :undecided(_) and 1000 <= most_in(found) <= 12_000
}

test "the most allows for two timers whose drift cancels a leak" {
  found = report(timer(1201, 50, 1100))
  expect found.verdict is :steady and holds(found, 3000)
}

test "a count that never moved may have gained less than one" {
  expect 1.0 / 24 <= most_in(report(List.filled(1440, 7))) <= 0.1
}

test "the range holds the true rate on timers" {
  set_time_limit(120s)
  leak = each(0, 20, 50, 100, 400)
  found = timer_periods.map(period => report(timer(period, leak)))
  expect found.count(each => holds(each, F64(60 * leak))) >= 1540
}

test "the range holds the true rate on heaps" {
  leak = each(0, 20, 50, 100, 400)
  expect heaps.count(heap => holds(report(heap.levels(leak)), F64(60 * leak))) >= 194
}

test "too little input has no most" {
  expect report(List.filled(each(0..=4), 100)).range == Range { least: 0, most: none }
}

test "a climb that dwarfs the cycles has no most" {
  expect report(with_runaway(timer(907, 0, 1140))).range == Range { least: 0, most: none }
}

test "on any timer, such a climb is undecided, and has no most" {
  found = report(with_runaway(timer(180 + 7 * each(0..232), 0, 1140)))
  expect found.verdict is :undecided(_) and found.range.most is none
}

test "a leak's most counts such a climb" {
  found = report(with_runaway(timer(907, 400, 1140)))
  expect is_within(leak_in(found).per_hour, 10, of: 24_000) and most_in(found) > 3_500_000
}

test "the most covers the pace of a leak that began late" {
  level = timer(600)
  found = report(List.filled_by(1440, m => level[m] + 400 * max(0, m - 1080)))
  expect is_within(leak_in(found).per_hour, 1, of: 11_800) and holds(found, 24_000)
}

test "a cache that has filled isn't growth" {
  seed = each(0..5)
  (from, to) = each((0.0, 100.0), (0.0, 350.0), (200.0, 400.0), (400.0, 401.0))
  readings = soak(seed, traffic(seed, 600), 1e4, (time, _) => {
    2e7 * ((time - from) / (to - from)).clamp(0, 1)
  })

  expect most_in(analyze(operations, readings)) < 5e4
}

test "a cache that's still filling counts toward the most" {
  seed = each(0..5)
  readings = soak(seed, traffic(seed, 600), 1e4, (time, _) => 2e7 * (1 - (-time / 300).exp()))
  found = analyze(operations, readings)
  expect found.verdict is :filling and holds(found, 2e7 / 5 * F64.exp(-2))
}

test "neither a falling floor nor a passing bump is growth" {
  garbage = each(0, 100)
  falling = List.filled_by(1440, m => 1_000_000 - 50 * m + garbage * (m % 5))
  bump = List.filled_by(1440, m => garbage * (m % 5) + if 900 <= m < 950 { 500_000 } else { 0 })
  expect most_in(report(falling)) < 20 and most_in(report(bump)) < 20
}

test "a pause between two stairs isn't a cache that has filled" {
  minutes = each(100, 170, 250, 300)
  found = report(List.filled_by(1440, m => 1000 * (m % 5) + 1_000_000 * (m / minutes)))
  expect most_in(found) >= 0.8 * 6e7 / F64(minutes)
}

test "the range holds the rate of a leak that strikes at random" {
  chance = each(0.1, 0.5)
  in_use = each(0, 3)
  found = List.filled_by(100, seed => {
    var rng = random.new(seed), leaked = 0
    report(List.filled_by(1440, m => {
      if rng.chance(chance) { leaked += 1 }
      leaked + in_use * (m % 5)
    }))
  })

  expect found.count(each => holds(each, 60 * chance)) >= 95
}

test "the range holds the trend of a floor that wanders" {
  leak = each(0.0, 20, 200)
  found = List.filled_by(200, seed => {
    var rng = random.new(seed), level = 1e6
    report(List.filled_by(1000, _ => {
      level += leak + 100 * rng.normal()
      whole(level)
    }))
  })

  expect found.count(each => holds(each, 60 * leak)) >= 190
}

test "readings that are taken at uneven collections give a range far narrower than the garbage" {
  found = List.filled_by(40, seed => {
    analyze(operations, soak(seed, traffic(seed, 1000), 1e4, (time, _) => 2000 * time))
  })

  expect found.all(each => holds(each, 120_000))
  expect found.count(each => most_in(each) - each.range.least < 24_000) >= 38
}

test "a cache that filled unevenly isn't taken for a floor that still wanders" {
  seed = each(0..10)
  counts = traffic(seed, 600)
  entries = F64(counts[..420].sum(row => row[1]))
  readings = soak(seed, counts, 1e4, (_, done) => 1000 * min(entries, done[1]))
  expect most_in(analyze(operations, readings)) < 5e4
}

test "a cache that filled late doesn't lift a leak's least" {
  found = heaps.map(heap => {
    levels = heap.levels(400)
    report(List.filled_by(1440, m => levels[m] + 2000 * min(m, 1000)))
  })

  expect found.count(each => holds(each, 24_000)) >= 194
}
