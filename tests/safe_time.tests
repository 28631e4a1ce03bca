import leakfinder { Report, analyze }
import ./helpers { gauge, handles_report, is_within, leak_in, minute, most_in, timer, with_cache }

fn safe_hours(report: Report) -> F64 {
  (report.safe_time else panic("expected a safe time")).float_seconds() / 3600
}

test "a leak's safe time comes before its forecast" {
  report = handles_report()
  expect 400 <= report.range.least and most_in(report) <= 570
  expect leak_in(report).forecast is some(left)
    and report.safe_time is some(safe)
    and 3h <= safe <= left.peaks_reach_limit
}

test "a steady gauge is safe until the most would use up its room" {
  report = analyze([], gauge(timer(907)), limit: 4_000_000)
  expect is_within(safe_hours(report), 5, of: 2_895_000 / most_in(report))
}

test "peaks that already reach the limit leave no safe time" {
  expect analyze([], gauge(timer(907)), limit: each(0, 1_000_000, 1_105_000)).safe_time == 0s
}

test "a safe time needs a limit and a most" {
  expect analyze([], gauge(timer(907))).safe_time is none
  expect analyze([], gauge(List.filled(each(0, 3), 100)), limit: 1000).safe_time is none
}

test "after a restart, the safe time allows for the cache and the peaks that are still to come" {
  day = with_cache(timer(600))
  readings = gauge(day + day[..each(1, 35, 65, 300)])
  report = analyze([], readings, [minute(1440) - 30s], limit: 2_040_000)
  expect is_within(safe_hours(report), 5, of: 1_000_000 / most_in(report))
}
