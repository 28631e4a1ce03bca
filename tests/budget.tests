import leakfinder { BadBudget, Outcome, analyze }
import ./helpers {
  gauge, handles_report, heaps, leak_in, minute, most_in, outcome, report, timer, timer_periods,
  with_runaway,
}

test "a leak is over a small budget, and within a large one" {
  found = handles_report()
  expect outcome(found, 100) is :over and outcome(found, 0.5) is :over
  expect outcome(found, 1000) is :within
  expect leak_in(found.with_budget(1000)).culprits() is [culprit]
    and culprit.operations == ["upload"]
    and culprit.standing == :confirmed
}

test "a budget of exactly the most is within, and one of exactly the least isn't over" {
  found = handles_report()
  expect outcome(found, most_in(found)) is :within
  expect outcome(found, found.range.least) is :unsettled(some(time)) and time > 0s
}

test "a budget has to be a finite number above 0" {
  expect handles_report().with_budget(each(0.0, -1.0, F64.infinity(), F64.nan())) fails BadBudget {}
}

test "a steady or an undecided gauge may be within or unsettled" {
  expect outcome(report(timer(907)), 12_000) is :within
  expect outcome(report(timer(907, 5)), 200) is :unsettled(some(_))
  expect outcome(report(timer(3599)), 12_000) is :within
  expect outcome(report(timer(3599)), 500) is :unsettled(some(_))
}

test "a jump at a restart doesn't change the outcome" {
  (first, second) = each((0, 0), (5_000_000, 0), (0, 5_000_000))
  levels = timer(907).map(level => level + first) + timer(907).map(level => level + second)
  expect outcome(analyze([], gauge(levels), [minute(1440) - 30s]), 12_000) is :within
}

test "with no most, there's no estimate and no safe time" {
  runaway = with_runaway(timer(907, 0, 1140))
  found = analyze([], gauge(each(List<Int>(), List.filled(3, 100), runaway)), limit: 1_000_000_000)
  expect found.range.most is none and found.safe_time is none
  expect outcome(found, 1e9) is :unsettled(none)
}

test "there's no estimate if a hundred times the test wouldn't do" {
  expect outcome(report(timer(907)), 10) is :unsettled(none)
  found = handles_report()
  expect outcome(found, leak_in(found).per_hour) is :unsettled(none)
}

test "a leak that began late isn't within a budget that only its average meets" {
  level = timer(600)
  found = report(List.filled_by(1440, m => level[m] + 400 * max(0, m - 1080)))
  expect outcome(found, 15_000) is not :within
}

// The outcomes on all of the timers, and on all of the heaps.
fn outcomes(leak: Int, budget: F64) -> (List<Outcome>, List<Outcome>) {
  on_timers = timer_periods.map(period => outcome(report(timer(period, leak)), budget))
  (on_timers, heaps.map(heap => outcome(report(heap.levels(leak)), budget)))
}

test "nearly every healthy gauge is within a fair budget, and none is over" {
  set_time_limit(120s)
  (on_timers, on_heaps) = outcomes(0, 12_000)
  expect not (on_timers + on_heaps).has(:over)
  expect on_timers.count(each => each is :within) >= 1570
  expect on_heaps.count(each => each is :within) >= 190
}

test "no small leak of twice the budget is within it" {
  set_time_limit(120s)
  (on_timers, on_heaps) = outcomes(50, 1500)
  expect not (on_timers + on_heaps).has(:within)
}

test "nearly every large leak of twice the budget is over it, and none is within" {
  set_time_limit(120s)
  (on_timers, on_heaps) = outcomes(400, 12_000)
  expect not (on_timers + on_heaps).has(:within)
  expect on_timers.count(each => each is :over) >= 1500
  expect on_heaps.count(each => each is :over) >= 185
}

test "running a healthy heap for as long as the estimate says brings it within" {
  set_time_limit(120s)
  var in_reach = 0, carried_on = 0, settled = 0
  for heap in heaps {
    first = outcome(report(heap.levels(0)), 2000)
    if first is :within { in_reach += 1 }
    :unsettled(some(time)) = first else continue
    if time <= 24h * 10 { in_reach += 1 }
    carried_on += 1
    longer = heap.levels(0, 1440 + time.micros().ceil_div(60_000_000))
    if outcome(report(longer), 2000) is :within { settled += 1 }
  }

  expect in_reach >= 190 and settled * 10 >= carried_on * 8
}

test "running a leak for as long as the estimate says settles it either way" {
  (budget, expected) = each((21_000.0, Outcome.over), (27_000.0, Outcome.within))
  expect outcome(report(timer(907, 400)), budget) is :unsettled(some(time))
    and outcome(report(timer(907, 400, 1441 + time / 1m)), budget) == expected
}

test "a last run that's short has to catch up with the longest" {
  restarts = [minute(1440) - 30s]
  first = analyze([], gauge(timer(907) + timer(907, 0, 60)), restarts)
  :unsettled(some(time)) = outcome(first, 4000) else panic("expected an estimate")
  longer = analyze([], gauge(timer(907) + timer(907, 0, 61 + time / 1m)), restarts)
  expect time > 24h and outcome(longer, 4000) is :within
}
