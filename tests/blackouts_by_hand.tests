// Compares blackouts with deleting their readings by hand.
import leakfinder { Count, Range, Reading, Run, analyze, analyze_with_blackouts }
import random
import ./helpers { blackouts, minute, passes, stuck }

test "blackouts give the report that deleting their readings would" (seed: u32) {
  var rng = random.new(seed), readings = List<Reading>(), now = 0, leaked = 0
  cost = rng.below(3)
  for i in 0..rng.below(150) {
    now += rng.below(3)
    counts: List<Count> = [rng.below(5), rng.below(20)]
    leaked += cost * counts[0]
    readings.push(Reading { at: minute(now), level: leaked + 40 * (i % 4), counts })
  }

  restarts = List.filled_by(rng.below(3), _ => minute(rng.between(0, now)) - 30s * rng.below(2))
  during = blackouts(List.filled_by(rng.below(5), _ => {
    from = rng.between(-10, now + 10)
    (from, from + rng.below(20))
  }))

  var kept = List<Reading>(), positions = List<Size>(), carried = [0, 0]
  for i, reading in readings {
    for operation, count in reading.counts { carried[operation] += count }
    if during.any(each => each.from <= reading.at <= each.to) { continue }
    kept.push(Reading { ..reading, counts: [carried[0], carried[1]] })
    positions.push(i)
    carried = [0, 0]
  }

  var expected = analyze(["a", "b"], kept, restarts, limit: 5000)
  expected.left_out = readings.size - kept.size
  for edit low in expected.low_points { low = positions[low] }
  for edit run in expected.runs {
    run = Run { start: positions[run.start], end: positions[run.end - 1] + 1 }
  }

  recorded = stuck(readings, during, rng.below(2000))
  found = analyze_with_blackouts(["a", "b"], recorded, during, restarts, limit: 5000)

  // A pass of a real leak may be withdrawn, and so may a leak that no operation is confirmed for.
  may_be_withdrawn = match expected.verdict {
    :leak(leak) => leak.suspects.all(suspect => suspect.standing is not :confirmed)
    else => passes(expected.verdict) and cost > 0
  }

  if may_be_withdrawn and expected.left_out > 0 and found.verdict is :undecided(_) {
    expected.verdict = :undecided(:unclear_growth)
    expected.range = Range { most: expected.range.most }
  }

  expect found == expected
}
