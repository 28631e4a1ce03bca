// Gauges whose monitor goes on recording 0 once the process has exited.
import leakfinder { Reading, Report, Run, analyze, analyze_with_blackouts }
import random
import ./helpers {
  blackouts, gauge, is_within, leak_in, minute, outcome, passes, restarted, rounds_to, timer,
  timer_periods,
}

fn report(levels: [Int], zeros: Size) -> Report {
  analyze([], gauge(levels + List.filled(zeros, 0)), limit: 5_000_000)
}

fn is_judged_alike(one: Report, other: Report) -> Bool {
  one.verdict == other.verdict and one.range == other.range and one.safe_time == other.safe_time
}

test "a shutdown doesn't hide a leak" {
  found = report(timer(394, 400), each(1, 2, 3, 30))
  expect found.summary("bytes").starts_with("Leaking 23,900 bytes an hour.")
  expect outcome(found, 12_000) is :over
  expect is_judged_alike(found, report(timer(394, 400), 0))
}

test "a shutdown doesn't put a noisy leak of handles within its budget" {
  var x = 29
  levels = List.filled_by(1440, m => {
    var noise = 0
    for _ in 0..4 {
      x = 48_271 * x % 2_147_483_647
      noise += x % 1000
    }

    50 + m / 5 + noise / 100
  })

  found = report(levels, each(1, 2, 3, 30))
  expect is_within(leak_in(found).per_hour, 5, of: 12) and outcome(found, 6) is :over
  expect is_judged_alike(found, report(levels, 0))
}

// Each timer gets one of these, in turn.
const zero_counts = [1, 2, 3, 30]

test "on every timer, a shutdown changes nothing" {
  set_time_limit(120s)
  leak = each(0, 400)
  for period in timer_periods {
    found = report(timer(period, leak), zero_counts[period % 4])
    expect is_judged_alike(found, report(timer(period, leak), 0))
    if leak > 0 { expect not passes(found.verdict) }
  }
}

test "on every timer, a shutdown before a restart changes nothing" {
  set_time_limit(120s)
  for period in timer_periods {
    levels = timer(period, 400)
    found = restarted(levels + List.filled(zero_counts[period % 4], 0), levels[..10])
    expect is_judged_alike(found, restarted(levels, levels[..10])) and not passes(found.verdict)
  }
}

test "a gauge whose floor is 0 is still steady" {
  in_use = each(40, 0)
  expect report(List.filled_by(1440, m => in_use * (m % 6)), 3).verdict is :steady
}

test "zeros aren't a shutdown if the run began at 0, or had another" {
  var levels = timer(394, 400)
  levels[each(0, 700)] = 0
  expect report(levels, 2).uptimes == [1441m]
  expect report(timer(394, 400), 2).uptimes == [1439m]
}

test "a zero that's in a blackout doesn't stop the last zeros from being a shutdown" {
  var levels = timer(394, 400)
  levels[700] = 0
  during = blackouts([(700, 700)])
  found = analyze_with_blackouts([], gauge(levels + List.filled(30, 0)), during)
  expect rounds_to(leak_in(found).per_hour, 23_900) and outcome(found, 12_000) is :over
  expect found.range == analyze_with_blackouts([], gauge(levels), during).range
  expect found.runs == [Run { start: 0, end: 1470 }] and found.uptimes == [1439m]
  expect found.left_out == 1
}

test "any shutdowns give the report that deleting their readings would" (seed: u32) {
  var rng = random.new(seed), readings = List<Reading>(), restarts = List<Moment>()
  var alive = List<Reading>(), positions = List<Size>()
  (cost, period) = (rng.below(3), rng.between(60, 600))
  for _ in 0..rng.between(1, 3) {
    restarts.push(minute(readings.size) - 30s)
    var floor = rng.between(1, 1000)
    for m in 0..rng.between(1, 200) {
      calls = rng.below(5)
      floor += cost * calls
      level = floor + 60 * m % period
      reading = Reading { at: minute(readings.size), level, counts: [calls, 2 * calls] }
      positions.push(readings.size)
      readings.push(reading)
      alive.push(reading)
    }

    for _ in 0..rng.below(4).pow(5) {
      readings.push(Reading { at: minute(readings.size), level: 0, counts: [rng.below(2), 0] })
    }
  }

  during = blackouts(List.filled_by(rng.below(3), _ => {
    from = rng.below(readings.size)
    (from, from + rng.below(10))
  }))

  // A run whose only kept readings are zeros didn't begin above 0.
  whole = analyze_with_blackouts(["a", "b"], readings, during, restarts, limit: 5000)
  if whole.runs.any(run => readings[run.start].level == 0) { return }

  // The runs and the count of readings left out still go by the whole list.
  kept = readings.filter(reading => not during.any(each => each.from <= reading.at <= each.to))
  by_run = kept.group_by(reading => restarts.count(restart => restart < reading.at)).values()
  expect whole.left_out == readings.size - kept.size
  expect whole.runs.map(run => readings[run.end - 1]) == by_run.map(own => own[own.size - 1])
  expect whole.run_lengths == by_run.map(own => own[own.size - 1].at - own[0].at)

  expected = analyze_with_blackouts(["a", "b"], alive, during, restarts, limit: 5000)
  expect is_judged_alike(whole, expected) and whole.groups == expected.groups
  expect whole.low_points == expected.low_points.map(low => positions[low])
  expect outcome(whole, 50) == outcome(expected, 50)
}
