// What the caller supplies, and the checks that it has to pass.

// A gauge's value, in its own unit, such as bytes or handles.
pub type Level = Int where it >= 0
pub type Count = Int where it >= 0

// `counts` says how often each operation ran since the previous reading, in the order that the
// operations were named. The first reading has no previous one, so its counts aren't used.
pub data Reading { at: Moment, level: Level, counts: List<Count> }

// `reading` is a position in the list of readings.
pub type Problem =
  | repeated_operation(Text)
  | out_of_order(reading: Int)
  | wrong_number_of_counts(reading: Int)

Problem is Shown {
  fn text(self) -> Text {
    match self {
      :repeated_operation(name) => "two operations are named {name}"
      :out_of_order(reading) => "reading {reading} is earlier than the one before it"
      :wrong_number_of_counts(reading) => "reading {reading} needs one count for each operation"
    }
  }
}

pub spec fn Reading.count(self, operation: Int) -> Int { @counts.get(operation) else 0 }

pub spec fn is_in_order(readings: [Reading]) -> Bool {
  every i in 1..readings.size { readings[i - 1].at <= readings[i].at }
}

// Readings aren't sorted for the caller, since each one's counts belong to the gap before it.
pub fn check_readings(readings: [Reading], operation_count: Size) fails Problem {
  claim succeeds
    == (is_in_order(readings)
      and every reading in readings { reading.counts.size == operation_count })

  for i, reading in readings {
    if reading.counts.size != operation_count { fail :wrong_number_of_counts(i) }
    if i > 0 and reading.at < readings[i - 1].at { fail :out_of_order(i) }
  }
}

pub spec fn are_distinct(operations: [Text]) -> Bool {
  every later in 0..operations.size {
    every earlier in 0..later { operations[earlier] != operations[later] }
  }
}

pub fn check_names(operations: [Text]) fails Problem {
  claim succeeds == are_distinct(operations)

  for i, name in operations {
    if operations[..i].has(name) { fail :repeated_operation(name) }
  }
}

// Each operation's counts in some of the readings.
pub fn counts_at(
  readings: [Reading],
  positions: [Size],
  operation_count: Size,
) -> List<List<Count>> {
  require every at in positions {
    at < readings.size and readings[at].counts.size == operation_count
  }

  claim result.size == operation_count
  claim every operation, own in result {
    own.size == positions.size
      and every i, at in positions { own[i] == readings[at].count(operation) }
  }

  var counts = List.filled(operation_count, List<Count>())
  for position in positions {
    for operation, count in readings[position].counts { counts[operation].push(count) }
  }

  counts
}
