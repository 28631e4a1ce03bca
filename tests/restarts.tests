import leakfinder { Run, analyze }
import random
import ./helpers { gauge, is_within, leak_in, minute, operations, passes, soak, traffic }

test "restarts split the readings, in whatever order they're given" {
  restarts = [minute(3) + 1s, minute(99), minute(1) + 1s, minute(-5), minute(1) + 2s]
  expect analyze([], gauge([0; 6]), restarts).runs
    == [Run { start: 0, end: 2 }, Run { start: 2, end: 4 }, Run { start: 4, end: 6 }]
}

test "a reading at the very time of a restart is left out" {
  expect analyze([], gauge([0; 5]), [minute(2)]).runs
    == [Run { start: 0, end: 2 }, Run { start: 3, end: 5 }]
}

type HalfMinutes = Int where -2 <= it <= 24

test "two readings share a run exactly when no restart is between them" (times: List<HalfMinutes>) {
  restarts = times.map(time => minute(0) + 30s * time)
  runs = analyze([], gauge([0; 12]), restarts).runs
  for to in 0..12 {
    for from in 0..=to {
      is_broken = restarts.any(restart => minute(from) <= restart <= minute(to))
      expect runs.count(run => run.start <= from and to < run.end) == if is_broken { 0 } else { 1 }
    }
  }
}

test "a floor that's higher after each restart isn't a leak" {
  restarts = List.filled_by(9, i => minute(100 * (i + 1)) - 1s)
  readings = soak(1, traffic(1, 1000), 1e4, (time, _) => 1e7 * (time / 100).floor())
  expect analyze(operations, readings, restarts).verdict is :steady
}

test "a leak is found though restarts keep clearing it" {
  restarts = List.filled_by(9, i => minute(100 * (i + 1)) - 1s)
  readings = soak(1, traffic(1, 1000), 1e4, (time, _) => 1e4 * time.floor_mod(100))
  expect analyze(operations, readings, restarts).verdict is :leak(leak)
    and is_within(leak.per_hour, 5, of: 6e5)
}

test "moving each run up by its own amount changes nothing" (shifts: [u32; 3]) {
  restarts = [minute(100) - 1s, minute(200) - 1s]
  readings = soak(2, traffic(2, 300), 1e4, (_, done) => 100 * done[1])
  var shifted = copy readings
  for i, edit reading in shifted { reading.level += shifts[i / 100] }
  expect analyze(operations, shifted, restarts) == analyze(operations, readings, restarts)
}

test "a leak is found across hundreds of short runs" {
  restarts = List.filled_by(600, i => minute(10 * i) - 1s)
  expect analyze([], gauge(List.filled_by(6000, i => 100 * (i % 10))), restarts).verdict is :leak(_)
}

test "runs with only two low points can't tell a cache from a leak" {
  restarts = List.filled_by(30, i => minute(2 * i) - 1s)
  expect analyze([], gauge(List.filled_by(60, i => 100 * (i % 2))), restarts).verdict
    is :undecided(:unclear_growth)
}

test "what's done between two runs, and for how long, changes nothing" (pause: u32, calls: u32) {
  readings = soak(2, traffic(2, 300), 1e4, (_, done) => 100 * done[1])
  var paused = copy readings
  for edit reading in paused[150..] { reading.at += 1s * pause }
  paused[150].counts = [calls, 0, calls]
  restarts = [minute(150) - 1s]
  expect leak_in(analyze(operations, paused, restarts))
    == leak_in(analyze(operations, readings, restarts))
}

test "short runs that begin partway up a cycle don't let a leak pass" {
  var rng = random.new(each(0..100))
  period = each(4, 5, 6)
  levels = List.filled_by(100, i => 1000 * (i % period) + 20 * i)
  restarts = List.filled_by(10, _ => minute(rng.below(100)) - 1s)
  expect not passes(analyze([], gauge(levels), restarts).verdict)
}
