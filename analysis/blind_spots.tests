import ./input { Reading }
import ./runs { Run }
import ./timers/withdraw_leak { could_feign_in_blackouts }

// One run on a timer, which leaks `leak` a minute and misses `missed` readings in each hour.
fn view_of(minutes: Size, leak: Int, missed: Int) -> View {
  all: List<Size> = List.filled_by(minutes, m => m)
  positions = all.filter(m => not (10 <= m % 60 < 10 + missed))
  kept = positions.map(m => {
    Reading { at: Moment.epoch() + 1m * m, level: leak * m + 1000 * (60 * m % 907), counts: [] }
  })

  View(floor.find(kept, [Run { start: 0, end: kept.size }])[0], positions)
}

test "only a blackout can feign a leak" {
  expect could_feign_in_blackouts([view_of(1440, 0, 5)])
  expect not could_feign_in_blackouts([view_of(1440, 0, 0)])
}

test "a level run with blackouts doesn't excuse another's leak" {
  expect could_feign_in_blackouts([view_of(1440, 0, 5), view_of(each(10, 600), 0, 0)])
  expect not could_feign_in_blackouts([view_of(1440, 0, 5), view_of(600, 400, 0)])
}

test "only a blackout in the longest run can hide a leak" {
  expect could_hide_leak([view_of(600, 0, 0), view_of(1440, 400, 5)])
  expect not could_hide_leak([view_of(1440, 400, 0)])
  expect not could_hide_leak([view_of(600, 400, 5), view_of(1440, 0, 5)])
}
