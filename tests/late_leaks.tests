// Floors that stay level for long, and are climbing when their run ends.
import leakfinder { Verdict, analyze, analyze_with_blackouts }
import random
import ./helpers {
  Garbage, blackouts, gauge, leak_in, most_in, outcome, passes, rounds_to, stuck, timed_heap, timer,
  timer_periods, verdict, with_cache, with_restart, with_runaway,
}

// Adds a leak of `pace` a minute, which begins at minute `onset`.
fn leaking(levels: [Int], pace: Int, onset: Int) -> List<Int> {
  List.filled_by(levels.size, m => levels[m] + pace * max(0, m - onset))
}

// The periods of the timers on which a verdict is a pass.
fn passing_timers(judge: fn(Int) -> Verdict) -> List<Int> {
  timer_periods.filter(period => passes(judge(period)))
}

test "a floor that's still climbing keeps its most, and may be within a budget" {
  found = analyze([], gauge(leaking(timer(418), 20_000, 1080)))
  expect found.verdict is :undecided(:still_climbing)
  expect found.summary("bytes") == "Undecided: the floor was still climbing when a run ended."
  expect found.range.least == 0 and rounds_to(most_in(found), 1_300_000)
  expect outcome(found, 12_000) is :unsettled(_) and outcome(found, 2_000_000) is :within
}

test "a late leak's rate is its average, and its best guess is its latest pace" {
  found = analyze([], gauge(leaking(timer(600), 400, 1080)))
  expect rounds_to(leak_in(found).per_hour, 11_800) and rounds_to(found.range.best_guess, 24_000)
}

test "a leak that begins late passes on no timer" {
  set_time_limit(120s)
  (pace, onset) = each((20_000, 1080), (2000, 1200))
  expect passing_timers(period => verdict(leaking(timer(period), pace, onset))) == []
}

test "a gauge whose collections stop passes on no timer" {
  set_time_limit(120s)
  expect passing_timers(period => verdict(with_runaway(timer(period, 0, 1200), 240))) == []
}

test "a leak in a shorter run passes on no timer" {
  set_time_limit(120s)
  (pace, minutes) = each((20_000, 360), (2000, 400))
  expect passing_timers(period => with_restart(timer(period), timer(period, pace, minutes))) == []
}

test "a leak that begins late passes in no heap with minor collections" {
  expect not passes(verdict(leaking(timed_heap(0, each(150..=500), 25), 4000, 1300)))
}

test "most of those heaps pass without the leak, and none is a leak" {
  found = List.filled_by(351, i => verdict(timed_heap(0, 150 + i, 25)))
  expect found.count(passes) >= 200 and not found.any(each => each is :leak(_))
}

test "a shorter run may still warm up as the longest did" {
  set_time_limit(120s)
  found = passing_timers(period => {
    day = with_cache(timer(period))
    with_restart(day, day[..100])
  })

  expect found.size >= 1450
}

type Setting = alone | cache | spike | shutdown | blackout | shorter_first | shorter_last

test "no floor that's climbing far above its scatter at the end of a run passes" {
  set_time_limit(120s)
  (kind, setting) = (each(Garbage.all), each(Setting.all))
  for seed in 0..60 {
    var rng = random.new(seed)
    day = kind.draw(seed, 1440).map(level => 200_000 + level)
    var levels = match setting {
      :cache => with_cache(day)
      :spike => List.filled_by(1440, m => day[m] + if 10 < m < 30 { 5_000_000 } else { 0 })
      :shorter_first | :shorter_last => copy day[..rng.between(200, 1400)]
      else => copy day
    }

    // It gains from 10 to 640 times what the gauge climbs between two readings.
    minutes = rng.between(60, 200)
    levels = leaking(levels, (600_000 << rng.below(7)) / minutes, levels.size - minutes)
    found = match setting {
      :shutdown => verdict(levels + List.filled(rng.between(1, 300), 0))
      :blackout => {
        during = blackouts([(700, 729), (1400, 1404)])
        analyze_with_blackouts([], stuck(gauge(levels), during), during).verdict
      }
      :shorter_first => with_restart(levels, day)
      :shorter_last => with_restart(day, levels)
      else => verdict(levels)
    }

    expect not passes(found)
  }
}
