import leakfinder { Count, Leak, Reading, Standing, analyze }
import ./helpers { is_within, leak_in, minute, operations, soak, traffic, whole }

fn leak_of(counts: [List<Count>], retained: fn(F64, [F64]) -> F64) -> Leak {
  leak_in(analyze(operations, soak(1, counts, 1e3, retained)))
}

// Traffic in which the count of browsing follows from the other two.
fn tied(browsing: fn([Count]) -> Int) -> List<List<Count>> {
  var counts = traffic(1, 600)
  for edit row in counts { row[0] = browsing(row) }
  counts
}

fn standing(leak: Leak, name: Str) -> Standing? {
  leak.suspects.first_where(suspect => suspect.operations.has(name))?.standing
}

test "the one operation that leaks is confirmed with its cost, and the rest are cleared" {
  guilty = each(0..3)
  leak = leak_of(traffic(each(0..5), 600), (_, done) => 200 * done[guilty])
  expect leak.culprits() is [culprit]
    and culprit.operations == [operations[guilty]]
    and culprit.standing == :confirmed
    and is_within(culprit.costs[0], 3, of: 200)
  expect leak.background.standing == :cleared
}

test "two leaks are both confirmed, with the larger first" {
  leak = leak_of(traffic(each(0..5), 600), (_, done) => 10 * done[0] + 400 * done[2])
  expect leak.culprits() is [first, second]
    and first.operations == ["checkout"]
    and is_within(first.costs[0], 5, of: 400)
    and second.operations == ["browse"]
    and is_within(second.costs[0], 10, of: 10)
  expect leak.suspects.sum(suspect => suspect.share).is_near(1, 1e-9)
}

test "operations in a fixed proportion are blamed together" {
  counts = tied(row => 3 * row[2])
  expect leak_of(counts, (_, done) => 300 * done[2]).culprits() is [culprit]
    and culprit.operations == ["browse", "checkout"]
    and culprit.standing == :confirmed
    and is_within(culprit.costs[0], 3, of: 100)
    and is_within(culprit.costs[1], 3, of: 300)
}

test "a summary never names part of a group, whichever operation leaks" {
  guilty = each(0..3)
  noise = each(1e3, 1e5)
  readings = soak(1, tied(row => 3 * row[2]), noise, (_, done) => 100 * done[guilty])
  lines = analyze(operations, readings)
    .summary("bytes")
    .lines()
    .filter(line => line.contains("confirmed:") or line.contains("possible:"))
  expect lines.any(line => line.contains(operations[guilty]))
  expect lines.all(line => line.contains("browse") == line.contains("checkout"))
}

test "operations that are nearly in proportion are both possible" {
  var counts = tied(row => 3 * row[2])
  counts[300][0] += 1
  leak = leak_of(counts, (_, done) => 300 * done[2])
  expect operations.map(name => standing(leak, name)) == [:possible, :cleared, :possible]
}

test "an operation that's the sum of two others can't be told from the pair" {
  counts = tied(row => row[1] + row[2])
  leak = leak_of(counts, (_, done) => 300 * done[0])
  expect leak.suspects.all(suspect => suspect.standing == :possible)
}

test "a timer's leak isn't blamed on the operations" {
  leak = leak_of(traffic(each(0..5), 600), (time, _) => 2e4 * time)
  expect leak.background.standing == :confirmed and leak.culprits().is_empty()
}

test "under an unvarying load, time is as suspect as the operations" {
  leak = leak_of(List.filled(600, [6, 2, 1]), (_, done) => 2e4 * done[2])
  expect leak.culprits() is [culprit]
    and culprit.operations == operations
    and culprit.standing == :possible
    and culprit.share == 1
  expect leak.background.standing == :possible
}

test "an operation that frees memory costs nothing" {
  leak = leak_of(traffic(1, 600), (_, done) => 400 * done[2] - 5 * done[1])
  expect leak.suspects.first_where(suspect => suspect.operations == ["search"])?.costs == [0]
}

test "a floor that stops rising when its operation stops is a leak, and not a cache" {
  var counts = traffic(1, 600)
  idle = each(0, 300)
  for edit row in counts[idle..idle + 300] { row[2] = 0 }
  leak = leak_of(counts, (_, done) => 200 * done[2])
  expect leak.culprits().map(culprit => culprit.operations) == [["checkout"]]
}

test "an operation that only ran before the first low point is unmeasured" {
  var counts = traffic(1, 600)
  for edit row in counts[2..] { row[1] = 0 }
  expect standing(leak_of(counts, (_, done) => 200 * done[2]), "search") == :unmeasured
}

test "the operation that makes the garbage isn't blamed for the leak" {
  // The heap is collected whenever it fills, so a reading always includes some garbage.
  var garbage = 0, leaked = 0, readings = List<Reading>()
  for i, counts in traffic(each(0..5), 3000) {
    garbage = (garbage + 1000 * counts[0]) % 4_000_000
    leaked += 2000 * counts[2]
    readings.push(Reading { at: minute(i), level: garbage + leaked, counts })
  }

  leak = leak_in(analyze(operations, readings))
  expect leak.suspects[0].operations == ["checkout"] and leak.suspects[0].standing == :confirmed
  expect standing(leak, "browse") != :confirmed
}

test "with more operations than low points, the guilty one is never cleared" {
  seed = each(0..5)
  names = List.filled_by(40, i => "operation {i}")
  readings = soak(seed, traffic(seed, 200, [100; 40]), 1e3, (_, done) => 200 * done[7])
  leak = leak_in(analyze(names, readings))
  expect standing(leak, "operation 7") is some(:confirmed | :possible)
  expect leak.suspects.all(each => each.standing != :confirmed or each.operations == [names[7]])
}
