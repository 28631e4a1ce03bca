// Analyzes a week of readings, one a second, with 50 operations, a restart each day and one leak.
// Then does it again with a blackout each minute, and many more that overlap. Last, it tries a
// healthy week whose peaks all reach the limit.
import leakfinder { Blackout, Count, Reading, Report }
import random

fn main() -> u8 {
  operations = List.filled_by(50, i => "operation {i}")
  var rng = random.new(1), readings = List<Reading>(), restarts = List<Moment>()
  var cache = 0, leaked = 0, garbage = 0
  for second in 0..7 * 86_400 {
    at = Moment.epoch() + 1s * second
    if second % 86_400 == 0 {
      restarts.push(at - 1ms)
      cache = 0
      leaked = 0
    }

    counts = operations.map(_ => Count(rng.below(20)))
    cache += (500_000_000 - cache) / 2000
    leaked += 24 * counts[17]
    garbage += 20_000 * counts.sum()
    if garbage > 200_000_000 { garbage = rng.below(20_000) }
    readings.push(Reading { at, level: cache + leaked + garbage, counts })
  }

  started = Clock.monotonic()
  report = leakfinder.analyze(operations, readings, restarts, limit: 1_000_000_000) catch e {
    Log.line("{e}")
    return 1
  }

  Console.print("{report.summary("bytes")}\nThat took {Clock.monotonic() - started}.")

  var blackouts = List<Blackout>()
  for second in 0..readings.size by 60 {
    readings[second].level = 0
    blackouts.push(Blackout { from: readings[second].at, to: readings[second].at })
  }

  for second in 100_000..110_000 {
    readings[second].level = 0
    blackouts.push(Blackout { from: readings[100_000].at, to: readings[second].at })
  }

  started_again = Clock.monotonic()
  patchy = leakfinder.analyze_with_blackouts(operations, readings, blackouts, restarts) catch e {
    Log.line("{e}")
    return 1
  }

  Console.print("{patchy.summary("bytes")}\nThat took {Clock.monotonic() - started_again}.")
  is_leak_right = is_right(report) and is_right(patchy) and patchy.left_out == 19_913
  if is_leak_right and passes_at_the_limit() { 0 } else { 1 }
}

fn passes_at_the_limit() -> Bool {
  readings = List.filled_by(7 * 86_400, second => Reading {
    at: Moment.epoch() + 1s * second,
    level: 1096 + 1000 * (second % 4),
    counts: [],
  })

  started = Clock.monotonic()
  report = leakfinder.analyze([], readings, limit: 4096) catch _ { return false }
  Console.print("{report.summary("handles")}\nThat took {Clock.monotonic() - started}.")
  report.verdict is :steady
}

fn is_right(report: Report) -> Bool {
  report.verdict is :leak(leak)
    and leak.per_hour.is_near(24 * 9.5 * 3600, 20_000)
    and leak.culprits() is [culprit]
    and culprit.operations == ["operation 17"]
    and culprit.standing == :confirmed
}
