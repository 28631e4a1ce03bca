import leakfinder { Reading, analyze }
import ./helpers { gauge, is_within, leak_in, minute, operations, verdict, whole, with_restart }

test "peaks may grow as high as a level can go" {
  levels = List.filled_by(124, i => if i % 2 == 0 { 1 } else { Int.max_value() >> (61 - i / 2) })
  expect verdict(levels) is :steady
}

test "cycles may keep getting longer" {
  var levels = List<Int>()
  for cycle in 1..=9 { levels += List.filled_by(1 << cycle, i => 500 + 1000 * i) }
  expect verdict(levels.first_items(520 + 50 * each(0..=10))) is not :leak(_)
}

fn climb(minutes: Size) -> List<Int> { List.filled_by(minutes, i => 1000 * i) }

// Four level cycles, and one that never finishes.
fn long_last_cycle() -> List<Int> { List.filled_by(20, i => 1000 * (i % 5)) + climb(980) }

test "a last cycle that dwarfs the rest is undecided" {
  expect verdict(long_last_cycle()) is :undecided(:unfinished_cycle)
}

test "a run that's still in its first cycle doesn't turn another's last cycle into a leak" {
  stub = climb(each(2, 3, 5, 12, 100, 1000))
  expect with_restart(long_last_cycle(), stub) is :undecided(:unfinished_cycle)
  expect with_restart(stub, long_last_cycle()) is :undecided(:unfinished_cycle)
}

type Stub = List<u16> where 1 <= it.size <= 8

test "no stub of a run turns another's last cycle into a leak" (stub: Stub) {
  expect with_restart(long_last_cycle(), stub.map(level => Int(level))) is not :leak(_)
}

test "a leak in one run is measured without another's last cycle" {
  leaking = List.filled_by(1000, i => 1000 * (i % 5) + 10 * i)
  expect with_restart(long_last_cycle(), leaking) is :leak(leak)
    and is_within(leak.per_hour, 5, of: 600)
}

test "a stub that keeps its floor doesn't excuse a longer run that only climbs" {
  expect with_restart([5, 6, 5], climb(100)) is :leak(leak)
    and is_within(leak.per_hour, 5, of: 60_000)
}

test "a level run helps to clear the operations that ran in it" {
  // Only the second run has checkouts, and its load never varies.
  readings = List.filled_by(400, i => Reading {
    at: minute(i),
    level: 1000 * (i % 5) + 10 * max(0, i - 200),
    counts: [6, 2, if i < 200 { 0 } else { 1 }],
  })

  expect leak_in(analyze(operations, readings, [minute(200) - 1s])).culprits() is [culprit]
    and culprit.operations == ["checkout"]
    and culprit.standing == :confirmed
}

test "minor collections that climb between major ones aren't a leak, wherever the test stops" {
  levels = List.filled_by(61 + 7 * each(0..60), i => 100_000 * (i % 3) + 1000 * (i % 60 / 3))
  expect verdict(levels) is not :leak(_)
}

test "a leak is found beneath both kinds of collection" {
  // Minor collections come after 2 readings and after 4 in turn, so they aren't on a timer.
  levels = List.filled_by(1000, i => {
    garbage = if i % 6 < 2 { i % 6 } else { i % 6 - 2 }
    100_000 * garbage + 1000 * ((i - garbage) % 60 / 2) + i
  })

  expect verdict(levels) is :leak(leak) and leak.per_hour.is_near(60, 0.01)
}

test "so small a leak is undecided if the collections are on a timer" {
  // With no leak, a timer that's 10 parts in a million fast gives the same readings.
  levels = List.filled_by(1000, i => 100_000 * (i % 3) + 1000 * (i % 60 / 3) + i)
  expect verdict(levels) is :undecided(:unclear_growth)
}

test "a leak that begins after level cycles is still found" {
  expect verdict(List.filled_by(1000, i => 1000 * (i % 5) + max(0, i - 400))) is :leak(_)
}

test "a last run that ends before its first collection isn't a leak" {
  levels = List.filled_by(801 + 9 * each(0..11), i => 1000 * (i % 100))
  expect analyze([], gauge(levels), [minute(800) - 1s]).verdict is :steady
}

test "growing peaks aren't a leak though the readings miss the floor" {
  period = each(4.62, 7.31, 11.77)
  levels = List.filled_by(4000, i => whole((F64(i) / period).floor_mod(1) * (1e7 + 25e3 * F64(i))))
  expect verdict(levels) is not :leak(_)
}

type Heights = List<u32> where 1 <= it.size <= 6

test "any cycles that end on one floor aren't a leak" (
  floor: u32,
  cycles: List<Heights>,
  last: u8,
) {
  var levels: List<Int> = [floor, Int(floor) + 1, floor]
  for heights in cycles {
    levels += heights.map(height => Int(floor) + height)
    levels.push(floor)
  }

  levels += List.filled_by(last, i => Int(floor) + 1000 * i)
  expect verdict(levels) is not :leak(_)
}
