import leakfinder { analyze }
import ./helpers { gauge, minute }

fn low_points(levels: [Int]) -> List<Size> { analyze([], gauge(levels)).low_points }

test "the low points of a sawtooth are its troughs" {
  expect low_points([5, 9, 1, 5, 9, 2, 6, 10, 3, 7, 11]) == [2, 5, 8]
}

test "a pause in a fall isn't a trough, and nor is a fall that hasn't ended" {
  expect low_points([1, 9, 5, 5, 1, 1, 9, 5, 5, 1, 9, 5]) == [4, 9]
}

test "a gauge that only climbs is its own floor" {
  expect low_points([1, 1, 2, 3, 3]) == [0, 1, 2, 3, 4]
}

test "a rare blip doesn't stop a climbing gauge from being its own floor" {
  var levels = List.filled_by(100, i => i)
  for at in [10, 50, 80] { levels[at] += 2 }
  expect low_points(levels).size == 97
}

test "a spike at start-up is skipped" {
  expect low_points([90, 80, 1, 2, 3, 4, 5, 6, 7, 8]) == [2, 3, 4, 5, 6, 7, 8, 9]
}

test "the troughs of minor collections are dropped, even after the last major one" {
  // A minor collection comes every 3 readings and leaves 10 behind. A major one comes every 30.
  levels = List.filled_by(115, i => 100 * (i % 3) + 10 * (i % 30 / 3))
  expect low_points(levels) == [30, 60, 90]
}

test "a run that ends before its first collection has just one low point" {
  levels = List.filled_by(47, i => i % 10)
  expect analyze([], gauge(levels), [minute(40) - 1s]).low_points == [10, 20, 30, 40]
}

test "there may be no readings, or just one" {
  expect low_points([]) == []
  expect low_points([7]) == [0]
}
