import leakfinder { Count, Reading, analyze }
import ./helpers { minute }

fn groups(rows: [[Count; 3]], restarts: [Moment] = []) -> List<List<Text>> {
  readings =
    List.filled_by(rows.size, i => Reading { at: minute(i), level: 0, counts: copy rows[i][..] })
  analyze(["a", "b", "c"], readings, restarts).groups
}

test "operations in a fixed proportion share a group" {
  expect groups([[0, 0, 0], [2, 1, 3], [0, 5, 0], [6, 2, 9]]) == [["a", "c"], ["b"]]
}

test "an operation that never ran is in no group" {
  expect groups([[0, 0, 0], [0, 1, 3], [0, 5, 0]]) == [["b"], ["c"]]
}

test "counts from before the first reading or across a restart don't part a group" {
  rows: List<[Count; 3]> = [[9, 1, 4], [1, 2, 3], [7, 0, 1], [2, 4, 6]]
  expect groups(rows, [minute(1) + 1s]) == [["a", "b", "c"]]
}

test "the largest counts are compared exactly" {
  most = Int.max_value()
  expect groups([[0, 0, 0], [most, most - 1, most], [most - 1, most - 2, most - 1]])
    == [["a", "c"], ["b"]]
}

type Few = Int where 0 <= it <= 2

test "two operations share a group exactly when every pair of gaps agrees" (rows: List<[Few; 3]>) {
  found = groups([[Count(0); 3]] + rows.map(row => [Count(row[0]), row[1], row[2]]))
  for a, first in ["a", "b", "c"] {
    for b, second in ["a", "b", "c"] {
      both_ran = rows.any(row => row[a] > 0) and rows.any(row => row[b] > 0)
      agree = rows.all(one => rows.all(other => one[a] * other[b] == other[a] * one[b]))
      shared = found.count(group => group.has(first) and group.has(second))
      expect shared == if both_ran and agree { 1 } else { 0 }
    }
  }
}
