import leakfinder { Verdict, analyze }
import random
import ./helpers {
  gauge, is_within, leak_in, minute, operations, passes, timed_heap, traffic, verdict, whole,
  with_cache, with_restart,
}

test "a floor that triples over eight major cycles is a leak" {
  expect verdict(timed_heap(400, 437, 25)) is :leak(leak)
    and is_within(leak.per_hour, 15, of: 24_000)
}

test "a cache doesn't hide a leak over eight major cycles" {
  expect verdict(with_cache(timed_heap(400, 437, 25))) is :leak(leak)
    and is_within(leak.per_hour, 15, of: 24_000)
}

test "a floor that rises unevenly over six major cycles is undecided" {
  expect verdict(timed_heap(200, 383, 40)) is :undecided(:unclear_growth)
}

test "the same heaps pass without their leaks" {
  expect verdict(timed_heap(0, 437, 25)) is :steady
  expect verdict(with_cache(timed_heap(0, 437, 25))) is :leveled_off
  expect verdict(timed_heap(0, 383, 40)) is :steady
}

test "a second day measures the leak more closely" {
  expect verdict(timed_heap(400, 437, 25, 2880)) is :leak(leak)
    and is_within(leak.per_hour, 5, of: 24_000)
}

test "a leak that the major cycles showed is reported and forecast from their low points" {
  levels = timed_heap(400, 437, 25)
  report = analyze([], gauge(levels), limit: 1_000_000)
  expect report.low_points.map(low => levels[low])
    == [200_000, 308_400, 378_800, 448_100, 517_400, 586_700, 657_100, 726_400]
  expect leak_in(report).forecast is some(left)
    and is_within(left.floor_reaches_limit.float_seconds() / 60, 10, of: 2000 - 1439)
}

test "an operation that leaks beneath the major cycles is among the culprits" {
  var readings = gauge(timed_heap(0, 437, 25)), checkouts = 0
  for i, counts in traffic(each(0..5), 1440) {
    checkouts += counts[2]
    readings[i].level += 8 * checkouts
    readings[i].counts = counts
  }

  leak = leak_in(analyze(operations, readings))
  expect is_within(leak.per_hour, 15, of: 24_000)
  expect leak.culprits().any(suspect => suspect.operations == ["checkout"])
}

test "a leaking heap doesn't pass, however early the test stops" {
  expect not passes(verdict(timed_heap(400, 437, 25, 20 * each(0..72))))
}

test "three rising major cycles are too few" {
  expect verdict(timed_heap(400, 437, 25, 600)) is :undecided(:too_few_low_points)
}

// In both, the lows rise by 2,000 to 3,000 in each cycle.
test "a rise within the scatter only counts if the whole cycle rises" {
  expect verdict(timed_heap(15, 444, 25)) is :undecided(:unclear_growth)
  expect verdict(timed_heap(0, 387, 31)) is :steady
}

test "a longer run that's level doesn't excuse one that leaks" {
  expect not passes(with_restart(timed_heap(0, 437, 25), timed_heap(200, 437, 25, 1200)))
}

test "another run's unfinished cycle doesn't hide a leak that only the major cycles show" {
  pace = each(1000, 10_000, 100_000, 10_000_000)
  unfinished = List.filled_by(1000, i => if i < 20 { 1000 * (i % 5) } else { pace * (i - 20) })
  expect with_restart(unfinished, timed_heap(400, 437, 25)) is :leak(leak)
    and is_within(leak.per_hour, 15, of: 24_000)
}

test "a short run that ends in its first cycle or its warm-up isn't taken for a rise" {
  levels = with_cache(timed_heap(0, 437, 25))
  expect with_restart(levels, levels[..each(60, 100, 250, 400)]) is :leveled_off

  // The low points alone give this verdict, and the major cycles leave it be.
  expect with_restart(levels, levels[..150]) is :filling
}

test "moving each run of a heap by its own amount changes nothing" {
  shifts = each([1, 0], [0, 150_001], [150_001, 0], [0, 1 << 62])

  // These are judged by the major cycles: of the longer run, of the shorter, and of neither.
  (first, second) = each((400, 400), (0, 200), (0, 0))
  readings = gauge(timed_heap(first, 437, 25) + timed_heap(second, 437, 25, 1200))
  var moved = copy readings
  for i, edit reading in moved { reading.level += shifts[i / 1440] }
  restarts = [minute(1440) - 1s]
  expect analyze([], moved, restarts) == analyze([], readings, restarts)
}

test "a passing bump after a warm-up isn't a major cycle" {
  from = each(300, 700, 1200)
  levels =
    List.filled_by(1440, m => 40_000 * (m % 5) + if from <= m < from + 50 { 500_000 } else { 0 })
  expect verdict(with_cache(levels)) is :leveled_off
}

// The verdicts on 300 timed heaps, half of them with caches.
fn timed_verdicts(leak: Int) -> List<Verdict> {
  var rng = random.new(1)
  List.filled_by(300, i => {
    levels = timed_heap(leak, rng.between(150, 500), rng.between(15, 40))
    verdict(if i % 2 == 0 { levels } else { with_cache(levels) })
  })
}

test "no timed heap that leaks passes, and nearly all are called leaks" {
  found = timed_verdicts(200)
  expect found.count(passes) == 0
  expect found.count(each => each is :leak(_)) >= 270
}

// Where the two timers drift apart, the troughs creep up, so not all of these can pass.
test "most timed heaps that don't leak pass, and none is called a leak" {
  found = timed_verdicts(0)
  expect found.count(passes) >= 187
  expect found.count(each => each is :leak(_)) == 0
}

type Trouble = nothing | cache | noise | uneven_cycles | late_start | spike | read_at_collections

// `lows` has the lowest level from each major collection to the next.
data Drawn { levels: List<Int>, lows: List<Int> }

// From 12 to 24 hours of a heap, with something that makes its floor harder to follow.
fn draw_heap(seed: Int, leak: F64, trouble: Trouble) -> Drawn {
  var rng = random.new(seed)
  minors = rng.between(15, 40)
  period = F64(
    if trouble is :read_at_collections { 60 * rng.between(3, 8) } else { rng.between(150, 500) }
  )
  per_second = if trouble is :read_at_collections { 30_000.0 } else { 700.0 }
  noise = if trouble is :noise | :read_at_collections { 10_000.0 } else { 0.0 }
  unevenness = if trouble is :uneven_cycles { 0.8 } else { 0.0 }

  var levels = List<Int>(), lows = List<Int>(), collected_at = 0.0, next_collection = period
  var survivals = if trouble is :late_start { rng.below(minors) } else { 0 }
  for m in 0..rng.between(720, 1440) {
    now = 60 * F64(m)
    if now >= next_collection {
      collected_at = next_collection
      next_collection += period * (1 + unevenness * (rng.float() - 0.5))
      survivals = (survivals + 1) % minors
      if survivals == 0 { lows.push(Int.max_value()) }
    }

    extra = match trouble {
      :cache => min(2500 * m, 300_000)
      :spike if 15 <= m < 35 => 1_500_000
      else => 0
    }

    garbage = F64(8000 * survivals) + per_second * (now - collected_at)
    level = 200_000 + extra + whole(leak * F64(m) + garbage + noise * rng.normal())
    levels.push(level)
    if edit lows.last() is some(low) { low = min(low, level) }
  }

  Drawn { levels, lows }
}

test "a floor that's clearly higher after every major collection never passes" {
  trouble = each(Trouble.all)
  var clear = 0
  for seed in 0..40 {
    heap = draw_heap(seed, F64(200 + 10 * seed), trouble)
    lows = heap.lows
    if lows.size < 2 or any i in 1..lows.size { lows[i] < lows[i - 1] + 10_000 } { continue }
    clear += 1
    expect not passes(verdict(heap.levels))
  }

  expect clear >= 10
}

test "a leak that begins in the last major cycle is found once it outgrows the cycles" {
  level = timed_heap(0, 437, 25, 800)
  climb = List.filled_by(640, m => level[799] + 5000 * m + 700 * (60 * m % 437))
  expect verdict(level + climb) is :leak(_)
}

test "one major collection that cleared everything doesn't leave a leak" {
  // The first ends near the top of its second cycle, and the other soon after the collection.
  levels = each(timed_heap(0, 380, 32, 389), timed_heap(0, 406, 23, 189))
  expect verdict(levels) is not :leak(_)
}

test "once a major collection has shown the floor, a level heap is no leak wherever it stops" {
  var rng = random.new(each(0..40))
  minor_seconds = rng.between(150, 500)
  minors = rng.between(15, 40)

  // A fall isn't a trough until the reading after it.
  cycle = (minor_seconds * minors).ceil_div(60)
  for minutes in cycle + 2..3 * cycle by 7 {
    expect verdict(timed_heap(0, minor_seconds, minors, minutes)) is not :leak(_)
  }
}
