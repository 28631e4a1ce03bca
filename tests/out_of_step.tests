// Gauges whose readings don't keep step with their timed collections, so that the troughs wander.
import leakfinder { Verdict, analyze }
import ./helpers { gauge, is_within, passes, with_cache }

// The gauge is read once a minute, is collected every `period` seconds, and leaks `leak` a minute.
fn sawtooth(period: Int, leak: Int = 0, minutes: Size = 1440) -> List<Int> {
  List.filled_by(minutes, m => 200_000 + leak * m + 1000 * (60 * m % period))
}

fn verdict(levels: [Int]) -> Verdict { analyze([], gauge(levels)).verdict }

test "troughs that wander above one floor are steady" {
  expect verdict(sawtooth(each(907, 347), minutes: each(1440, 2880))) is :steady
}

test "troughs that keep stepping down to exactly one floor are steady" {
  expect verdict(sawtooth(610)) is :steady
}

test "troughs that wander above a filled cache have leveled off" {
  expect verdict(with_cache(sawtooth(907))) is :leveled_off
}

test "troughs that have only crept up are undecided" {
  expect verdict(sawtooth(3599)) is :undecided(_)
}

test "a leak is found beneath wandering troughs, and a smaller one doesn't pass" {
  expect verdict(sawtooth(907, 100)) is :leak(leak) and is_within(leak.per_hour, 10, of: 6000)
  expect verdict(sawtooth(907, 50)) is :leak(_) | :undecided(_)
}

// The verdicts for each whole period from 3 to 30 minutes.
fn on_every_timer(leak: Int) -> List<Verdict> {
  List.filled_by(1621, i => verdict(sawtooth(180 + i, leak)))
}

test "a level floor passes on nearly every timer, and is a leak on none" {
  set_time_limit(120s)
  found = on_every_timer(0)
  expect found.count(passes) >= 1450
  expect found.count(each => each is :leak(_)) == 0
}

test "a leak of over two readings' climb is found on nearly every timer, and passes on none" {
  set_time_limit(120s)
  found = on_every_timer(100)
  expect found.count(passes) == 0
  expect found.count(each => each is :leak(_)) >= 1450
}

test "a leak of about one reading's climb passes on hardly any timer" {
  set_time_limit(120s)
  expect on_every_timer(50).count(passes) <= 16
}
