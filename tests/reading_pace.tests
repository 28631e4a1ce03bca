// Gauges that are read more often in one part of a run than in another.
import leakfinder { Verdict, analyze }
import ./helpers { gauge, minute, passes, timer }

// From minute `from` until minute `to`, the gauge is only read in each `stride` minutes.
data Thinning { stride: Int, from: Int, to: Int }

fn Thinning.on_every_timer(self, leak: Int) -> List<Verdict> {
  List.filled_by(1621, i => {
    readings = gauge(timer(180 + i, leak)).filter(reading => {
      m = (reading.at - minute(0)) / 1m
      m % @stride == 0 or not (@from <= m < @to)
    })

    analyze([], readings).verdict
  })
}

const thinnings = [
  Thinning { stride: 2, from: 720, to: 1440 },
  Thinning { stride: 3, from: 720, to: 1440 },
  Thinning { stride: 2, from: 1080, to: 1440 },
  Thinning { stride: 2, from: 0, to: 720 },
]

test "a level floor is a leak on no timer, though the readings slow down or speed up" {
  set_time_limit(120s)
  expect thinnings[each(0..4)].on_every_timer(0).count(each => each is :leak(_)) == 0
}

test "a leak is still found on nearly every timer, and passes on none" {
  set_time_limit(120s)
  found = thinnings[each(0..4)].on_every_timer(400)
  expect found.count(each => each is :leak(_)) >= 1450 and not found.any(passes)
}
