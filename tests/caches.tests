import leakfinder { Verdict, analyze }
import random
import ./helpers { gauge, is_within, minute, operations, soak, traffic }

// A test of 600 minutes, with 10 kB of noise.
fn verdict(seed: Int, retained: fn(F64, [F64]) -> F64) -> Verdict {
  analyze(operations, soak(seed, traffic(seed, 600), 1e4, retained)).verdict
}

fn easing(size: F64, minutes: F64, time: F64) -> F64 { size * (1 - (-time / minutes).exp()) }

test "a cache that eases up to its size has leveled off" {
  expect verdict(each(0..5), (time, _) => easing(2e7, 30, time)) is :leveled_off
}

test "a cache that one operation fills to its capacity has leveled off" {
  capacity = each(3e6, 8e6)
  expect verdict(each(0..5), (_, done) => min(capacity, 100 * done[1])) is :leveled_off
}

test "a cache that's still slowing down is filling" {
  minutes = each(200.0, 600.0)
  expect verdict(each(0..5), (time, _) => easing(2e7, minutes, time)) is :filling
}

test "a cache that only starts to fill midway isn't a leak" {
  expect verdict(each(0..5), (time, _) => 1e5 * (time - 200).clamp(0, 200)) is :leveled_off
}

test "one large allocation isn't a leak" {
  expect verdict(each(0..5), (time, _) => if time > 300 { 1e7 } else { 0.0 }) is :leveled_off
}

test "a cache that refills after each restart isn't a leak" {
  restarts = List.filled_by(5, i => minute(100 * (i + 1)) - 1s)
  readings = soak(1, traffic(1, 600), 1e4, (time, _) => easing(2e7, 8, time.floor_mod(100)))
  expect analyze(operations, readings, restarts).verdict is :leveled_off
}

type Shape = eased | capped | ragged

test "a warm-up doesn't hide a leak that's a tenth of its size" {
  shape = each(Shape.all)
  found = verdict(each(0..5), (time, done) => {
    cache = match shape {
      :eased => easing(3e7, 30, time)
      :capped => 3e7 * min(1, time / 260)
      :ragged => 1e7 * (min(time, 120) / 40).floor()
    }

    cache + 100 * done[2]
  })

  expect found is :leak(leak) and is_within(leak.per_hour, 15, of: 100 * 50 * 60)
}

test "a cache that filled early and has been shrinking since isn't a leak" {
  levels = List.filled_by(400, i => 1_000_000 + 5000 * min(i, 60) - 30 * max(0, i - 60))
  expect analyze([], gauge(levels)).verdict is not :leak(_)
}

test "a cache that fills in the first half isn't a leak, however few low points come after it" {
  var rng = random.new(each(0..40))
  warm_up = rng.between(100, 750)
  major = 3 * rng.between(20, 100)
  noise = each(1, 100, 2000)
  levels = List.filled_by(1500, i => {
    20_000 * min(i, warm_up) + 100_000 * (i % 3) + 1000 * (i % major / 3) + rng.below(noise)
  })

  expect analyze([], gauge(levels)).verdict is not :leak(_)
}

test "what a preload leaves behind is a leak" {
  seed = each(0..5)
  var counts = traffic(seed, 600)
  for edit row in counts[120..] { row[2] = 0 }
  readings = soak(seed, counts, 1e4, (_, done) => 5000 * done[2])
  expect analyze(operations, readings).verdict is :leak(_)
}
