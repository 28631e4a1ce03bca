// Gauges that are collected on a timer, and whose monitoring records 0 during some blackouts.
import leakfinder { Report, analyze_with_blackouts }
import ./helpers {
  blackouts, gauge, heaps, minute, operations, outcome, passes, stuck, timer, timer_periods,
  traffic, with_cache,
}

fn report(levels: [Int], spans: [(Int, Int)]) -> Report {
  during = blackouts(spans)
  analyze_with_blackouts([], stuck(gauge(levels), during), during)
}

fn on_all_timers(leak: Int, spans: [(Int, Int)]) -> List<Report> {
  timer_periods.map(period => report(timer(period, leak), spans))
}

const three_outages: List<(Int, Int)> = [(300, 309), (700, 729), (1200, 1200)]

test "with a few blackouts, most healthy gauges pass, and none is a leak" {
  set_time_limit(120s)
  found = on_all_timers(0, three_outages)
  expect found.all(each => each.left_out == 41 and each.verdict is not :leak(_))
  expect found.count(each => passes(each.verdict)) >= 1380
  expect found.count(each => outcome(each, 12_000) is :within) >= 1570
  expect report(timer(907), three_outages).verdict is :steady
}

test "with a few blackouts, no leak of twice the budget passes or is within it" {
  set_time_limit(120s)
  found = on_all_timers(400, three_outages)
  expect found.count(each => each.verdict is :leak(_)) >= 1570
  expect not found.any(each => passes(each.verdict) or outcome(each, 12_000) is :within)
}

// Five minutes in each `period` of the day.
fn regular_outages(period: Int) -> List<(Int, Int)> {
  List.filled_by(1440 / period, i => (period * i + 10, period * i + 14))
}

test "blackouts don't make a leak of two drifting timers" {
  // Either the cycles seem uneven, or the last few readings seem to begin with a high trough.
  spans = each(regular_outages(60), regular_outages(240), [(950, 1429)], [(957, 1436)])
  levels = timer(60 * each(3..=30) - 1)
  found = report(each(levels, with_cache(levels)), spans)
  expect found.verdict is not :leak(_)
  expect found.range.least == 0 and found.range.best_guess == 0
}

test "a restart doesn't let blackouts make a leak of two drifting timers" {
  during = blackouts(regular_outages(60))
  readings = stuck(gauge(timer(1739) + timer(1739, 0, each(20, 600))), during)
  expect analyze_with_blackouts([], readings, during, [minute(1440) - 30s]).verdict is not :leak(_)
}

test "with blackouts, a leak far smaller than a reading's climb is found if it follows an operation" {
  var readings = gauge(timer(300)), leaked = 0
  for m, counts in traffic(each(0..5), 1440) {
    leaked += counts[2]
    readings[m].level = 100 * readings[m].level + leaked
    readings[m].counts = counts
  }

  during = blackouts([(301, 305), (701, 730)])
  expect analyze_with_blackouts(operations, stuck(readings, during), during).verdict is :leak(_)
}

test "with blackouts, a steady climb with a few dips together is still a leak" {
  from = each(20, 800, 1400)
  levels = List.filled_by(1440, m => if from <= m < from + 8 {
    100 * from + 5 * (m - from) - 50 * (m % 2)
  } else {
    100 * m
  })

  expect report(levels, []).verdict is :leak(_)
  expect report(levels, [(300, 309)]).verdict is :leak(_)
}

// Over the later half of the day, these gain a little more than they climb between two readings.
test "blackouts don't get a pass for a floor that's clearly rising" {
  set_time_limit(120s)
  expect not on_all_timers(100, regular_outages(120)).any(each => passes(each.verdict))
  expect not heaps.any(heap => passes(report(heap.levels(100), three_outages).verdict))
}

test "with a few blackouts, most heaps whose caches have filled still pass" {
  found = heaps.map(heap => report(heap.levels(0), three_outages).verdict)
  expect found.count(passes) >= 175 and not found.any(each => each is :leak(_))
}
