// Gauges that are read more often in one part of a run than in another.
import leakfinder { Reading, Verdict, analyze }
import random
import ./helpers { gauge, minute, passes, timer, timer_periods }

// From minute `from` until minute `to`, the gauge is only read in each `stride` minutes.
data Thinning { stride: Int, from: Int, to: Int }

fn Thinning.on_every_timer(self, leak: Int) -> List<Verdict> {
  timer_periods.map(period => {
    readings = gauge(timer(period, leak)).filter(reading => {
      m = (reading.at - minute(0)) / 1m
      m % @stride == 0 or not (@from <= m < @to)
    })

    analyze([], readings).verdict
  })
}

const thinnings = [
  Thinning { stride: 2, from: 720, to: 1440 },
  Thinning { stride: 3, from: 720, to: 1440 },
  Thinning { stride: 2, from: 1080, to: 1440 },
  Thinning { stride: 2, from: 0, to: 720 },
]

test "a level floor is a leak on no timer, though the readings slow down or speed up" {
  set_time_limit(120s)
  expect thinnings[each(0..4)].on_every_timer(0).count(each => each is :leak(_)) == 0
}

test "a leak is still found on nearly every timer, and passes on none" {
  set_time_limit(120s)
  found = thinnings[each(0..4)].on_every_timer(400)
  expect found.count(each => each is :leak(_)) >= 1450 and not found.any(passes)
}

type Schedule = one_change | slight_change | many_changes | ever_slower | missed | at_random

// The milliseconds from the start to each reading of a day, which begin a minute apart.
fn Schedule.draw(self, edit rng: random.Rng) -> List<Int> {
  var times = List<Int>(), now = 0, gap = 60_000
  change_at = 60_000 * rng.between(120, 1320)
  other = if self is :slight_change {
    60_000 + (1 << rng.below(13))
  } else {
    30_000 * rng.between(1, 20)
  }

  while now < 86_400_000 {
    times.push(now)
    gap = match self {
      :one_change | :slight_change => if now < change_at { 60_000 } else { other }
      :many_changes => if rng.chance(0.01) { 60_000 * rng.between(1, 5) } else { gap }
      :ever_slower => 60_000 + other * (now / 1000) / 86_400
      :missed => if rng.chance(0.05) { 120_000 } else { 60_000 }
      :at_random => rng.between(30_000, 90_000)
    }

    now += gap
  }

  // Half of the days go backward.
  if rng.chance(0.5) { times } else { times.reversed().map(time => now - time) }
}

test "no gauge that begins each cycle on the same floor is a leak, whenever it's read" {
  set_time_limit(120s)
  schedule = each(Schedule.all)
  minors = each(1, 20)
  for seed in 0..300 {
    var rng = random.new(seed)

    // Timers that are nearly in step with the readings are the likeliest to feign a leak.
    near = 60_000 * rng.between(3, 8) - rng.below(3) * rng.below(500)
    period = if seed % 2 == 0 { near } else { rng.between(150_000, 1_800_000 / minors.isqrt()) }
    readings = schedule.draw(edit rng).map(time => Reading {
      at: minute(0) + 1ms * time,
      level: 200_000 + 8000 * (time / period % minors) + time % period,
      counts: [],
    })

    expect analyze([], readings).verdict is not :leak(_)
  }
}
