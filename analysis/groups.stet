// Finds the operations that no fit could tell apart, because they always ran in one proportion.

import ./input { Count }

// The ratio of `a` to `b` is the same everywhere.
pub spec fn is_proportional(a: [Count], b: [Count]) -> Bool {
  a.size == b.size and every i in 0..a.size {
    every j in 0..a.size { a[i] * b[j] == a[j] * b[i] }
  }
}

pub spec fn ever_ran(counts: [Count]) -> Bool {
  any count in counts { count > 0 }
}

// Takes each operation's counts, and returns groups of positions in that list. An operation that
// never ran is in no group.
pub fn find(counts: [List<Count>]) -> List<List<Size>> {
  require every own in counts { own.size == counts[0].size }

  claim every a in 0..counts.size {
    ever_ran(counts[a]) == any group in result { group.has(a) }
  }

  claim every group in result { is_class(counts, group) }

  var groups = List<List<Size>>()
  for operation, own in counts {
    invariant every group in groups { is_class(counts, group) }

    if not own.any(count => count > 0) or groups.any(group => group.has(operation)) { continue }
    groups.push(in_proportion_to(counts, operation))
  }

  groups
}

// Each operation of the group is there with exactly those that ran in proportion to it.
spec fn is_class(counts: [List<Count>], group: [Size]) -> Bool {
  every a in group {
    a < counts.size and every b in 0..counts.size {
      group.has(b) == (ever_ran(counts[b]) and is_proportional(counts[a], counts[b]))
    }
  }
}

fn in_proportion_to(counts: [List<Count>], leader: Size) -> List<Size> {
  require leader < counts.size and counts[leader].any(count => count > 0)
  require every own in counts { own.size == counts[0].size }
  claim result.has(leader) and is_class(counts, result)

  var group = List<Size>()
  for operation, own in counts {
    invariant every a in group { a < operation }
    invariant every b in 0..operation {
      group.has(b) == (ever_ran(counts[b]) and is_proportional(counts[leader], counts[b]))
    }

    if keeps_pace(counts[leader], own) and own.any(count => count > 0) { group.push(operation) }
  }

  prove every a in group {
    every b in 0..counts.size {
      is_proportional(counts[leader], counts[b]) == is_proportional(counts[a], counts[b])
    }
  } by {
    same_class(counts[leader], counts[a], counts[b])
  }

  group
}

// The comparison is exact. Operations that are nearly in proportion are left to the fit.
fn keeps_pace(a: [Count], b: [Count]) -> Bool {
  require a.size == b.size
  claim result == is_proportional(a, b)

  pivot = a.find_where(count => count > 0) else return true
  for i in 0..a.size {
    if i128(a[i]) * i128(b[pivot]) != i128(a[pivot]) * i128(b[i]) { return false }
  }

  true
}

// Being in proportion is transitive among operations that ran.
proof fn same_class(a: [Count], b: [Count], c: [Count]) {
  require ever_ran(a), ever_ran(b), is_proportional(a, b)
  claim is_proportional(a, c) == is_proportional(b, c)
}
