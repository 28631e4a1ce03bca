import leakfinder { Run, analyze }
import ./helpers { gauge, minute }

test "restarts split the readings, in whatever order they're given" {
  restarts = [minute(3) + 1s, minute(99), minute(1) + 1s, minute(-5), minute(1) + 2s]
  expect analyze([], gauge([0; 6]), restarts).runs
    == [Run { start: 0, end: 2 }, Run { start: 2, end: 4 }, Run { start: 4, end: 6 }]
}

test "a reading at the very time of a restart is left out" {
  expect analyze([], gauge([0; 5]), [minute(2)]).runs
    == [Run { start: 0, end: 2 }, Run { start: 3, end: 5 }]
}

type HalfMinutes = Int where -2 <= it <= 24

test "two readings share a run exactly when no restart is between them" (times: List<HalfMinutes>) {
  restarts = times.map(time => minute(0) + 30s * time)
  runs = analyze([], gauge([0; 12]), restarts).runs
  for to in 0..12 {
    for from in 0..=to {
      is_broken = restarts.any(restart => minute(from) <= restart <= minute(to))
      expect runs.count(run => run.start <= from and to < run.end) == if is_broken { 0 } else { 1 }
    }
  }
}
