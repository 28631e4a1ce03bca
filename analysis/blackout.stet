// Leaves out the readings that were recorded while monitoring had failed.

import ./input { Count, Reading }

// A time when the levels can't be trusted, though the counts can. Both ends are included.
pub data Blackout { from: Moment, to: Moment }

pub type BadBlackout =
  // `blackout` is a position in the list of blackouts.
  | ends_before_it_begins(blackout: Int)
  // With those from the blackout before it, one of a reading's counts is more than an Int holds.
  | too_many_calls(reading: Int)

BadBlackout is Shown {
  fn text(self) -> Text {
    match self {
      :ends_before_it_begins(blackout) => "blackout {blackout} ends before it begins"
      :too_many_calls(reading) =>
        "the counts of reading {reading} and the blackout before it are too large to add up"
    }
  }
}

pub spec fn covers(blackouts: [Blackout], at: Moment) -> Bool {
  any each in blackouts { each.from <= at <= each.to }
}

pub fn check(blackouts: [Blackout]) fails BadBlackout {
  claim succeeds == every each in blackouts { each.from <= each.to }

  if blackouts.find_where(each => each.to < each.from) is some(i) { fail :ends_before_it_begins(i) }
}

// Of the first `count` readings, the positions of those that are in no blackout.
pub spec fn outside(blackouts: [Blackout], readings: [Reading], count: Int) -> [Int] {
  claim every at: Int {
    result.has(at)
      == (0 <= at < min(count, readings.size) and not covers(blackouts, readings[at].at))
  }

  claim every later in 0..result.size {
    every earlier in 0..later { result[earlier] < result[later] }
  }

  claim result.size <= max(0, count)
  claim if 0 <= count <= readings.size {
    (result.size == count) == every at in 0..count { not covers(blackouts, readings[at].at) }
  }

  claim if result.size == count {
    every i, at in result { at == i }
  }

  if count <= 0 { return [] }
  earlier = outside(blackouts, readings, count - 1)
  if count > readings.size or covers(blackouts, readings[count - 1].at) {
    earlier
  } else {
    earlier + [count - 1]
  }
}

// The positions of the readings that are in no blackout. The readings have to be in order.
pub fn kept_positions(readings: [Reading], blackouts: [Blackout]) -> List<Size> {
  claim if input.is_in_order(readings) { result == outside(blackouts, readings, readings.size) }

  in_order = blackouts.sorted_by(each => each.from)
  var positions = List<Size>(), next = 0
  for i, reading in readings {
    invariant if input.is_in_order(readings) {
      positions == outside(blackouts, readings, i)
        and every j in 0..next { i > 0 and in_order[j].to < readings[i - 1].at }
    }

    // Of those that aren't over, only the first to begin has to be looked at.
    while next < in_order.size and in_order[next].to < reading.at { next += 1 }
    if next == in_order.size or reading.at < in_order[next].from { positions.push(i) }
  }

  positions
}

// The first reading whose counts go to one of the kept ones.
pub spec fn first_counted(positions: [Size], kept: Int) -> Int {
  if 0 < kept <= positions.size { positions[kept - 1] + 1 } else { 0 }
}

// Whether this is reading `at`, with all of the counts from reading `from` on.
pub spec fn is_merged(merged: Reading, readings: [Reading], from: Int, at: Int) -> Bool {
  0 <= from <= at + 1
    and 0 <= at < readings.size
    and merged.at == readings[at].at
    and merged.level == readings[at].level
    and merged.counts.size == readings[at].counts.size
    and every operation, calls in merged.counts {
      calls == readings[from..at + 1].sum(reading => reading.count(operation))
    }
}

// The readings at some positions, each with all of the counts since the one before.
pub fn kept_readings(readings: [Reading], positions: [Size]) -> List<Reading> fails BadBlackout {
  require every i in 1..positions.size { positions[i - 1] < positions[i] }
  claim if succeeds {
    result.size == positions.size and every i, at in positions {
      is_merged(result[i], readings, first_counted(positions, i), at)
    }
  }

  var kept = List<Reading>(), from = 0
  for done, at in positions {
    invariant kept.size == done and from == first_counted(positions, done)

    var counts = List<Count>()
    for operation in 0..readings[at].counts.size {
      invariant counts.size == operation and every earlier, calls in counts {
        calls == readings[from..at + 1].sum(reading => reading.count(earlier))
      }

      calls = readings[from..at + 1].sum(reading => i128(reading.counts[operation]))
      counts.push(Int.of(calls) else fail :too_many_calls(at))
    }

    kept.push(Reading { at: readings[at].at, level: readings[at].level, counts })
    from = at + 1
  }

  kept
}

// Nothing that's kept depends on the levels in a blackout.
pub proof fn keeps_the_same(a: [Reading], b: [Reading], blackouts: [Blackout]) {
  require input.is_in_order(a), differ_only_in(blackouts, a, b)
  claim if kept_positions(a, blackouts) returns positions {
    if kept_positions(b, blackouts) returns others {
      positions == others
        and if kept_readings(a, positions) returns one {
          if kept_readings(b, positions) returns other { one == other }
        }
    }
  }

  same_outside(a, b, blackouts, a.size)
}

// Whether two lists of readings are the same, but for the levels that were recorded in blackouts.
pub spec fn differ_only_in(blackouts: [Blackout], a: [Reading], b: [Reading]) -> Bool {
  a.size == b.size and every i in 0..a.size {
    a[i].at == b[i].at
      and a[i].counts == b[i].counts
      and (a[i].level == b[i].level or covers(blackouts, a[i].at))
  }
}

proof fn same_outside(a: [Reading], b: [Reading], blackouts: [Blackout], count: Int) {
  require differ_only_in(blackouts, a, b)
  claim outside(blackouts, a, count) == outside(blackouts, b, count)

  if count > 0 { same_outside(a, b, blackouts, count - 1) }
}
