import leakfinder { Reading }

pub fn minute(n: Int) -> Moment { Moment.epoch() + 1m * n }

// One reading a minute, with no operations.
pub fn gauge(levels: [Int]) -> List<Reading> {
  List.filled_by(levels.size, i => Reading { at: minute(i), level: levels[i], counts: [] })
}
