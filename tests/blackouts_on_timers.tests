// Gauges that are collected on a timer, and whose monitoring records 0 during some blackouts.
import leakfinder { Report, analyze_with_blackouts }
import ./helpers { blackouts, gauge, outcome, passes, stuck, timer }

fn report(levels: [Int], spans: [(Int, Int)]) -> Report {
  during = blackouts(spans)
  analyze_with_blackouts([], stuck(gauge(levels), during), during)
}

fn on_all_timers(leak: Int, spans: [(Int, Int)]) -> List<Report> {
  List.filled_by(1621, i => report(timer(180 + i, leak), spans))
}

const three_outages: List<(Int, Int)> = [(300, 309), (700, 729), (1200, 1200)]

test "with a few blackouts, most healthy gauges pass, and none is a leak" {
  set_time_limit(120s)
  found = on_all_timers(0, three_outages)
  expect found.all(each => each.left_out == 41 and each.verdict is not :leak(_))
  expect found.count(each => passes(each.verdict)) >= 1380
  expect found.count(each => outcome(each, 12_000) is :within) >= 1570
  expect found[907 - 180].verdict is :steady
}

test "with a few blackouts, no leak of twice the budget passes or is within it" {
  set_time_limit(120s)
  found = on_all_timers(400, three_outages)
  expect found.count(each => each.verdict is :leak(_)) >= 1570
  expect not found.any(each => passes(each.verdict) or outcome(each, 12_000) is :within)
}
