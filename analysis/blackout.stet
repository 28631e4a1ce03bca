// Leaves out the readings that were recorded while monitoring had failed.

import ./input { Count, Reading }

// A time when the levels can't be trusted, though the counts can. Both ends are included.
pub data Blackout { from: Moment, to: Moment }

pub type BadBlackout =
  // `blackout` is a position in the list of blackouts.
  | ends_before_it_begins(blackout: Int)
  // With those from the blackout before it, one of a reading's counts is more than an Int holds.
  | too_many_calls(reading: Int)

BadBlackout is Shown {
  fn text(self) -> Text {
    match self {
      :ends_before_it_begins(blackout) => "blackout {blackout} ends before it begins"
      :too_many_calls(reading) =>
        "the counts of reading {reading} and the blackout before it are too large to add up"
    }
  }
}

pub fn check(blackouts: [Blackout]) fails BadBlackout {
  if blackouts.find_where(each => each.to < each.from) is some(i) { fail :ends_before_it_begins(i) }
}

// The positions of the readings that are in no blackout. The readings have to be in order.
pub fn kept_positions(readings: [Reading], blackouts: [Blackout]) -> List<Size> {
  in_order = blackouts.sorted_by(each => each.from)
  var positions = List<Size>(), next = 0
  for i, reading in readings {
    // Of those that aren't over, only the first to begin has to be looked at.
    while next < in_order.size and in_order[next].to < reading.at { next += 1 }
    if next == in_order.size or reading.at < in_order[next].from { positions.push(i) }
  }

  positions
}

// The readings at some positions, each with all of the counts since the one before.
pub fn kept_readings(readings: [Reading], positions: [Size]) -> List<Reading> fails BadBlackout {
  var kept = List<Reading>(), from = 0
  for at in positions {
    var counts = List<Count>()
    for operation in 0..readings[at].counts.size {
      calls = readings[from..=at].sum(reading => i128(reading.counts[operation]))
      counts.push(Int.of(calls) else fail :too_many_calls(at))
    }

    kept.push(Reading { at: readings[at].at, level: readings[at].level, counts })
    from = at + 1
  }

  kept
}
