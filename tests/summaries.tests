// A report that has no leak and no budget is summed up in one line.
import leakfinder { Level, analyze }
import ./helpers { gauge, timer }

fn summary(levels: [Int], limit: Level? = none) -> Text {
  analyze([], gauge(levels), limit: limit).summary("bytes")
}

test "a summary says that a floor leveled off, unless that was at the limit" {
  levels = List.filled_by(1440, m => min(4096, 100 + 8 * m))
  expect summary(levels) == "No leak found: the floor rose and then leveled off."
  expect summary(levels, 4096)
    == "Undecided: the gauge reached its limit, and so couldn't show any more growth."
}

test "a summary says that a cache is still filling" {
  expect summary(List.filled_by(1440, m => 1000 * (m % 5) + 1_000_000 * m / (m + 720)))
    == "Still rising, but slowing down as a cache does. A longer test would settle it."
}

test "a summary says that growth is unclear" {
  expect summary(timer(3599))
    == "Undecided: the floor rose, but too little or too unevenly to call it a leak."
}

test "a summary says that a cycle never finished" {
  expect summary(List.filled_by(1000, m => if m < 20 { 1000 * (m % 5) } else { 1000 * (m - 20) }))
    == "Undecided: the gauge climbed for long without finishing a cycle."
}
