// Finds the operations that no fit could tell apart, because they always ran in one proportion.

import ./input { Count }

// The ratio of `a` to `b` is the same everywhere.
pub spec fn is_proportional(a: [Count], b: [Count]) -> Bool {
  a.size == b.size and every i in 0..a.size {
    every j in 0..a.size { a[i] * b[j] == a[j] * b[i] }
  }
}

pub spec fn ever_ran(counts: [Count]) -> Bool {
  any count in counts { count > 0 }
}

// Takes each operation's counts, and returns groups of positions in that list. An operation that
// never ran is in no group.
pub fn find(counts: [List<Count>]) -> List<List<Size>> {
  var groups = List<List<Size>>()
  for operation, own in counts {
    if not own.any(count => count > 0) { continue }
    if groups.find_where(group => keeps_pace(counts[group[0]], own)) is some(at) {
      groups[at].push(operation)
    } else {
      groups.push([operation])
    }
  }

  groups
}

// The comparison is exact. Operations that are nearly in proportion are left to the fit.
fn keeps_pace(a: [Count], b: [Count]) -> Bool {
  require a.size == b.size

  pivot = a.find_where(count => count > 0) else return true
  for i in 0..a.size {
    if i128(a[i]) * i128(b[pivot]) != i128(a[pivot]) * i128(b[i]) { return false }
  }

  true
}
