import leakfinder { analyze }
import ./helpers { gauge, heaps, holds, is_within, most_in, restarted, timer, with_cache }

test "a jump at a restart doesn't change the range" {
  day = timer(907)
  higher = day.map(level => level + 5_000_000)
  found = restarted(day, day)
  expect most_in(found) <= 12_000
  expect restarted(day, higher).range == found.range and restarted(higher, day).range == found.range
}

test "a longer run that's level doesn't excuse growth in another" {
  leak = each(400, 2000)
  leaking = timer(907, leak, each(700, 1200, 1440))
  expect holds(restarted(timer(907), leaking), F64(60 * leak))
  expect holds(restarted(leaking, timer(907)), F64(60 * leak))
}

test "a flood in one of two runs lifts the least" {
  expect restarted(timer(600), timer(600, 2000)).range.least > 24_000
}

test "a short run that's still warming up doesn't count toward the most" {
  levels = each(with_cache(timer(907)), with_cache(timer(600)), heaps[150].levels(0))
  stub = levels[..each(1, 2, 10, 40, 100, 150, 300, 700)]
  alone = most_in(analyze([], gauge(levels)))
  expect is_within(most_in(restarted(levels, stub)), 5, of: alone)
  expect is_within(most_in(restarted(stub, levels)), 5, of: alone)
}

test "a run that ends in a climb that dwarfs the cycles leaves no most, even if another follows" {
  runaway = List.filled_by(400, m => 200_000 + 60_000 * m)
  expect restarted(timer(907), runaway).range.most is none
  expect restarted(runaway, timer(907)).range.most is none
}
