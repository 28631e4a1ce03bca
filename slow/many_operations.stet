// Times the analysis of 400 operations. It's kept out of test/, since a busy machine could fail it.
// Build it with `stet build slow/many_operations.stet`, and run tmp/many_operations.
import leakfinder { Count, Reading }
import random

const operation_count = 400

// Each call of the first `guilty` operations leaks 10 bytes.
fn is_quick(guilty: Size) -> Bool {
  operations = List.filled_by(operation_count, i => "operation {i}")
  var rng = random.new(1), readings = List<Reading>(), leaked = 0
  for minute in 0..20_000 {
    counts = operations.map(_ => Count(rng.below(20)))
    leaked += 10 * counts[..guilty].sum()
    level = leaked + 1_000_000 * (minute % 5) + rng.below(3000)
    readings.push(Reading { at: Moment.epoch() + 1m * minute, level, counts })
  }

  started = Clock.monotonic()
  report = leakfinder.analyze(operations, readings)
  took = Clock.monotonic() - started
  Console.print("With {guilty} guilty, that took {took}.")
  report.verdict is :leak(_) and took < 30s
}

fn main() -> u8 {
  if [1, 40, 200, operation_count].all(guilty => is_quick(guilty)) { 0 } else { 1 }
}
