// Finds the operations that no fit could tell apart, because they always ran in one proportion.

import ./input { Count, Reading }
import ./runs { Run, is_counted }

// The ratio of `a` to `b` is the same everywhere.
pub spec fn is_proportional(a: [Count], b: [Count]) -> Bool {
  a.size == b.size and every i in 0..a.size {
    every j in 0..a.size { a[i] * b[j] == a[j] * b[i] }
  }
}

pub spec fn ever_ran(counts: [Count]) -> Bool {
  any count in counts { count > 0 }
}

spec fn ran(readings: [Reading], live_runs: [Run], a: Int) -> Bool {
  any i in 0..readings.size { is_counted(live_runs, i) and readings[i].count(a) > 0 }
}

spec fn ran_in_proportion(readings: [Reading], live_runs: [Run], a: Int, b: Int) -> Bool {
  every i in 0..readings.size {
    every j in 0..readings.size {
      if is_counted(live_runs, i) and is_counted(live_runs, j) {
        readings[i].count(a) * readings[j].count(b) == readings[j].count(a) * readings[i].count(b)
      }
    }
  }
}

// Whether some names are of one operation, and all those that always ran in proportion to it.
pub spec fn is_whole(
  names: [Text],
  operations: [Text],
  readings: [Reading],
  live_runs: [Run],
) -> Bool {
  not names.is_empty()
    and (every name in names { operations.has(name) })
    and every a, name in operations {
      if names.has(name) {
        every b, other in operations {
          names.has(other)
            == (ran(readings, live_runs, b) and ran_in_proportion(readings, live_runs, a, b))
        }
      }
    }
}

// Whether each operation that ran is in just one of the groups, and each group is whole.
pub spec fn is_grouping(
  groups: [List<Text>],
  operations: [Text],
  readings: [Reading],
  live_runs: [Run],
) -> Bool {
  (every a, name in operations {
    ran(readings, live_runs, a) == any group in groups { group.has(name) }
  })
    and (every group in groups { is_whole(group, operations, readings, live_runs) })
    and every later in 0..groups.size {
      every earlier in 0..later {
        every name in groups[earlier] { not groups[later].has(name) }
      }
    }
}

pub fn named(groups: [List<Size>], operations: [Text]) -> List<List<Text>> {
  groups.map(group => group.map(operation => operations[operation]))
}

// Groups that are right for the counts in the runs are right for the readings, once they're named.
pub proof fn named_rightly(
  groups: [List<Size>],
  names: [List<Text>],
  counts: [List<Count>],
  positions: [Size],
  operations: [Text],
  readings: [Reading],
  live_runs: [Run],
) {
  require input.are_distinct(operations), counts.size == operations.size
  require every at: Size { positions.has(at) == is_counted(live_runs, at) }
  require every at in positions { at < readings.size }
  require every operation, own in counts {
    own.size == positions.size
      and every i, at in positions { own[i] == readings[at].count(operation) }
  }

  require every a in 0..counts.size {
    ever_ran(counts[a]) == any group in groups { group.has(a) }
  }

  require every group in groups { not group.is_empty() and is_class(counts, group) }
  require are_disjoint(groups)
  require names == groups.map(group => group.map(operation => operations[operation]))
  claim is_grouping(names, operations, readings, live_runs)

  prove every a in 0..counts.size { ever_ran(counts[a]) == ran(readings, live_runs, a) }
  prove every a in 0..counts.size {
    every b in 0..counts.size {
      is_proportional(counts[a], counts[b]) == ran_in_proportion(readings, live_runs, a, b)
    }
  }

  prove every g in 0..groups.size {
    every a, name in operations { names[g].has(name) == groups[g].has(a) }
  }
}

// Takes each operation's counts, and returns groups of positions in that list. An operation that
// never ran is in no group.
pub fn find(counts: [List<Count>]) -> List<List<Size>> {
  require every own in counts { own.size == counts[0].size }

  claim every a in 0..counts.size {
    ever_ran(counts[a]) == any group in result { group.has(a) }
  }

  claim every group in result { not group.is_empty() and is_class(counts, group) }
  claim are_disjoint(result)

  var groups = List<List<Size>>()
  for operation, own in counts {
    invariant every group in groups { not group.is_empty() and is_class(counts, group) }

    if not own.any(count => count > 0) or groups.any(group => group.has(operation)) { continue }
    groups.push(in_proportion_to(counts, operation))
  }

  groups
}

pub spec fn are_disjoint(groups: [List<Size>]) -> Bool {
  every later in 0..groups.size {
    every earlier in 0..later {
      every a in groups[earlier] { not groups[later].has(a) }
    }
  }
}

// Each operation of the group is there with exactly those that ran in proportion to it.
spec fn is_class(counts: [List<Count>], group: [Size]) -> Bool {
  every a in group {
    a < counts.size and every b in 0..counts.size {
      group.has(b) == (ever_ran(counts[b]) and is_proportional(counts[a], counts[b]))
    }
  }
}

fn in_proportion_to(counts: [List<Count>], leader: Size) -> List<Size> {
  require leader < counts.size and counts[leader].any(count => count > 0)
  require every own in counts { own.size == counts[0].size }
  claim result.has(leader) and is_class(counts, result)

  var group = List<Size>()
  for operation, own in counts {
    invariant every a in group { a < operation }
    invariant every b in 0..operation {
      group.has(b) == (ever_ran(counts[b]) and is_proportional(counts[leader], counts[b]))
    }

    if keeps_pace(counts[leader], own) and own.any(count => count > 0) { group.push(operation) }
  }

  prove every a in group {
    every b in 0..counts.size {
      is_proportional(counts[leader], counts[b]) == is_proportional(counts[a], counts[b])
    }
  } by {
    same_class(counts[leader], counts[a], counts[b])
  }

  group
}

// The comparison is exact. Operations that are nearly in proportion are left to the fit.
fn keeps_pace(a: [Count], b: [Count]) -> Bool {
  require a.size == b.size
  claim result == is_proportional(a, b)

  pivot = a.find_where(count => count > 0) else return true
  for i in 0..a.size {
    if i128(a[i]) * i128(b[pivot]) != i128(a[pivot]) * i128(b[i]) { return false }
  }

  true
}

// Being in proportion is transitive among operations that ran.
proof fn same_class(a: [Count], b: [Count], c: [Count]) {
  require ever_ran(a), ever_ran(b), is_proportional(a, b)
  claim is_proportional(a, c) == is_proportional(b, c)
}
