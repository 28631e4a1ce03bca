import leakfinder {
  BadBlackout, Blackout, Problem, Reading, Report, Run, analyze, analyze_with_blackouts,
}
import ./helpers { blackouts, handles, handles_report, leak_in, minute, outcome, stuck }

const names: List<Text> = ["download", "upload"]

// README.md's example, with every reading in the spans stuck at one level.
fn report(spans: [(Int, Int)], level: Int = 0) -> Report {
  during = blackouts(spans)
  analyze_with_blackouts(names, stuck(handles(), during, level), during, limit: 4096)
}

fn expect_leak(found: Report, per_hour: Int, peaks_in: Str) {
  expect found.summary("handles").starts_with("""
    Leaking {per_hour} handles an hour.
      confirmed: upload, at 2 handles a call (100% of the leak)
    Peaks reach the limit in {peaks_in},
    """)
}

test "one zero makes a leak undecided, unless it's in a blackout" {
  expect analyze(names, stuck(handles(), blackouts([(200, 200)]))).verdict is :undecided(_)
  found = report([(200, 200)])
  expect found.left_out == 1
  expect_leak(found, 484, "4.07 h")
}

test "a trend is measured straight across a blackout, and positions are in the whole list" {
  found = report([(100, 129)])
  expect_leak(found, 484, "4.07 h")
  expect found.left_out == 30
  expect found.runs == [Run { start: 0, end: 240 }]
  expect found.low_points.all(low => low % 6 == 0 and not (100 <= low <= 129))
  expect found.low_points.any(low => low > 210)
  expect outcome(found, 100) is :over
}

test "the summary ends with how many readings were left out, with or without a budget" {
  found = report([(100, 129)])
  line = "\nReadings left out in blackouts: 30."
  expect found.summary("handles") == Report { ..found, left_out: 0 }.summary("handles") + line

  judged = found.with_budget(100)
  expect judged.summary("handles") == Report { ..judged, left_out: 0 }.summary("handles") + line
  expect report([(200, 200)]).summary("handles").ends_with("in blackouts: 1.")
  expect Report { ..found, left_out: 1200 }.summary("handles").ends_with("in blackouts: 1,200.")
}

test "it doesn't matter what a blackout recorded" {
  expect report([(100, 129)], each(1_000_000_000, handles()[99].level)) == report([(100, 129)])
}

test "blackouts may come in any order, overlap, or lie outside the test" {
  expect report([(110, 129), (500, 600), (100, 115)]) == report([(100, 129)])
  expect report([(105, 110), (100, 129), (-9, -1), (100, 129)]) == report([(100, 129)])
}

test "the test lasts from the first kept reading to the last" {
  found = report([(0, 9), (210, 300)])
  expect found.left_out == 40
  expect found.runs == [Run { start: 10, end: 210 }] and found.run_lengths == [199m]
  expect_leak(found, 478, "4.66 h")
  expect found.safe_time == analyze(names, handles()[10..210], limit: 4096).safe_time
}

test "a blackout that holds no reading changes nothing" {
  between = Blackout { from: minute(100) + 15s, to: minute(100) + 45s }
  found = analyze_with_blackouts(names, handles(), each([between], []), limit: 4096)
  expect found == handles_report() and found.left_out == 0
  expect found.summary("handles") == handles_report().summary("handles")
}

test "a blackout of everything is like a test with no readings" {
  found = report([(0, 239)])
  expect found == Report { ..analyze(names, [], limit: 4096), left_out: 240 }
  expect found.runs.is_empty() and found.range.most is none and found.safe_time is none
  expect found.verdict is :undecided(:too_few_low_points)
}

test "a restart during a blackout still parts the runs" {
  during = blackouts([(100, 129)])
  restart = each(minute(99) + 30s, minute(110), minute(129) + 30s)
  found = analyze_with_blackouts(names, stuck(handles(), during), during, [restart])
  expect found.runs == [Run { start: 0, end: 100 }, Run { start: 130, end: 240 }]
  expect found.left_out == 30
  expect leak_in(found).culprits() is [culprit] and culprit.costs[0].is_near(2, 1e-6)
}

test "a blackout's counts are used, unless they'd go to a run's first reading or to none" {
  // Only the readings in the blackout have any downloads.
  (from, to, restarts, is_used) =
    each((100, 129, 0, true), (100, 129, 1, false), (0, 9, 0, false), (210, 239, 0, false))
  var readings = handles()
  for m, edit reading in readings {
    reading.counts[0] = if from <= m <= to { 1 } else { 0 }
  }

  found = analyze_with_blackouts(
    names,
    readings,
    blackouts([(from, to)]),
    List.filled(restarts, minute(110)),
  )
  expect found.groups.has(["download"]) == is_used
}

test "a blackout that ends before it begins is refused" {
  expect report([(130, 100)]) fails BadBlackout.ends_before_it_begins(0)
  expect report([(5, 5), (901, 900), (130, 100)]) fails BadBlackout.ends_before_it_begins(1)
}

test "names and readings are checked first, in a blackout or not" {
  during = blackouts(each([(100, 129)], [(100, 129), (130, 100)]))
  at = each(110, 150)
  var short = handles(), early = handles()
  short[at].counts = [1]
  early[at].at = minute(at - 2)
  expect analyze_with_blackouts(names, short, during) fails Problem.wrong_number_of_counts(at)
  expect analyze_with_blackouts(names, early, during) fails Problem.out_of_order(at)
  expect analyze_with_blackouts(["a", "a"], short, during) fails Problem.repeated_operation("a")
}

test "counts that are too large to add up are refused, if a kept reading gets them" {
  calls = [0, Int.max_value() - 1, 1, 1, 0]
  readings = List.filled_by(5, m => Reading { at: minute(m), level: 0, counts: [calls[m]] })
  expect analyze_with_blackouts(["a"], readings, blackouts([
    (1, 2),
  ])) fails BadBlackout.too_many_calls(3)
  expect analyze_with_blackouts(["a"], readings, blackouts([each((1, 1), (1, 4))])) succeeds
}

test "a blackout's refusal says what's wrong" {
  expect "{BadBlackout.ends_before_it_begins(2)}" == "blackout 2 ends before it begins"
  expect "{BadBlackout.too_many_calls(3)}"
    == "the counts of reading 3 and the blackout before it are too large to add up"
}
