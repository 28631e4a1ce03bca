// Gauges whose readings don't keep step with their timed collections, so that the troughs wander.
import leakfinder { Reading, Verdict, analyze }
import random
import ./helpers {
  gauge, is_within, minute, operations, passes, timer, timer_periods, traffic, verdict, whole,
  with_cache, with_restart,
}

test "troughs that wander above one floor are steady" {
  expect verdict(timer(each(907, 347), minutes: each(1440, 2880))) is :steady
}

test "troughs that keep stepping down to exactly one floor are steady" {
  expect verdict(timer(610)) is :steady
}

test "troughs that wander above a filled cache have leveled off" {
  expect verdict(with_cache(timer(907))) is :leveled_off
}

test "troughs that have only crept up are undecided" {
  expect verdict(timer(3599)) is :undecided(_)
}

test "a leak is found beneath wandering troughs, and a smaller one doesn't pass" {
  expect verdict(timer(907, 100)) is :leak(leak) and is_within(leak.per_hour, 10, of: 6000)
  expect verdict(timer(907, 50)) is :leak(_) | :undecided(_)
}

// The verdicts for each whole period from 3 to 30 minutes.
fn on_every_timer(leak: Int) -> List<Verdict> {
  timer_periods.map(period => verdict(timer(period, leak)))
}

test "a level floor passes on nearly every timer, and is a leak on none" {
  set_time_limit(120s)
  found = on_every_timer(0)
  expect found.count(passes) >= 1520
  expect found.count(each => each is :leak(_)) == 0
}

test "a leak of over two readings' climb is found on nearly every timer, and passes on none" {
  set_time_limit(120s)
  found = on_every_timer(100)
  expect found.count(passes) == 0
  expect found.count(each => each is :leak(_)) >= 1450
}

test "a leak of about one reading's climb passes on hardly any timer" {
  set_time_limit(120s)
  expect on_every_timer(50).count(passes) <= 16
}

type Trouble = nothing | noise | uneven_load | cache | slow_cache | spike | missed_readings

// `delays` has the seconds from each collection to the next reading.
data Drawn { readings: List<Reading>, delays: List<F64> }

// From 40 to 200 cycles of a healthy gauge of any size, on a timer of 2.5 to 30 minutes.
fn draw(seed: Int, trouble: Trouble) -> Drawn {
  var rng = random.new(seed)
  period = 150 + 1650 * rng.float()
  minutes = whole(F64(rng.between(40, 200)) * period / 60)
  climb = F64.exp2(10 + 20 * rng.float())

  var readings = List<Reading>(), delays = List<F64>()
  var next_collection = period * rng.float(), garbage = 0.0
  for m, counts in traffic(seed, minutes) {
    load = if trouble is :uneven_load { 0.9 + 0.2 * rng.float() } else { 1.0 }
    garbage += load
    delay = 60 * F64(m) - next_collection
    if delay >= 0 {
      delays.push(delay)
      garbage = load * delay / 60
      next_collection += period
    }

    if trouble is :missed_readings and rng.chance(0.005) { continue }
    part = F64(m) / F64(minutes)
    extra = match trouble {
      :noise => 0.01 * rng.normal()
      :cache => min(5, 60 * part)
      :slow_cache => min(20, 50 * part)
      :spike if 0.01 < part < 0.03 => 25.0
      else => 0.0
    }

    readings.push(Reading { at: minute(m), level: whole(climb * (3 + garbage + extra)), counts })
  }

  Drawn { readings, delays }
}

// Whether each tenth of the run has a reading just after a collection, and one that's well after.
fn Drawn.keeps_coming_back(self) -> Bool {
  every i in 0..10 {
    own = @delays[i * @delays.size / 10..(i + 1) * @delays.size / 10]
    own.any(delay => delay < 5) and own.any(delay => delay > 25)
  }
}

test "a gauge that keeps coming back to its floor passes, whatever the two timers" {
  trouble = each(Trouble.all)
  drawn = List.filled_by(200, seed => draw(seed, trouble)).filter(each => each.keeps_coming_back())
  expect drawn.size >= 40
  expect drawn.count(each => not passes(analyze(operations, each.readings).verdict)) == 0
}

test "such a gauge passes if it's collected nearly as often as it's read, or more often" {
  expect verdict(timer(each(20..180))) is :steady
}

test "such a gauge passes wherever it's restarted" {
  levels = each(timer(907), timer(610), with_cache(timer(347)))
  other = levels[..each(1, 10, 40, 100, 300, 700, 1000, 1440)]
  expect passes(with_restart(levels, other)) and passes(with_restart(other, levels))
}

// On these timers the troughs repeat often, so their lows show nearly all of the rise.
test "a floor that gains a quarter of a reading's climb in the second half never passes" {
  levels = timer(each(330, 610, 615, 620, 890))
  power = each(1, 2, 4, 8)
  gain = each(16_000.0, 30_000.0, 60_000.0) / (1 - 0.5.powi(power))
  rising = List.filled_by(1440, m => levels[m] + m + whole(gain * (F64(m) / 1440).powi(power)))
  expect not passes(verdict(each(rising, with_cache(rising))))
}

test "a far smaller rise doesn't pass if the readings are taken at the collections" {
  // The troughs spread as widely as timers would spread them, but only by what survives each time.
  seconds = each(300, 330)
  var levels = List<Int>(), garbage = 0
  for m in 0..1440 {
    collections = 60 * m / seconds
    garbage = if 60 * m % seconds < 60 { 0 } else { garbage + 60_000 }
    levels.push(200_000 + 2 * m + 3000 * (collections % 20) + garbage)
  }

  expect not passes(verdict(levels))
}

test "wandering troughs don't excuse a climb at the end, or a leak in another run" {
  healthy = timer(907)
  runaway = List.filled_by(each(100, 400), m => 200_000 + 60_000 * m)
  late_leak = timer(907, 2000, 100)
  expect not passes(verdict(healthy + runaway)) and not passes(verdict(healthy + late_leak))

  other = each(runaway, timer(907, 1000, 300), timer(907, 100, 1200))
  expect not passes(with_restart(healthy, other)) and not passes(with_restart(other, healthy))
}

test "moving each run of wandering troughs by its own amount changes nothing" {
  shifts = each([1, 0], [0, 150_001], [150_001, 0], [0, 1 << 62])
  readings = gauge(with_cache(timer(907)) + with_cache(timer(907, minutes: each(100, 1200))))
  var moved = copy readings
  for i, edit reading in moved { reading.level += shifts[i / 1440] }
  restarts = [minute(1440) - 1s]
  expect analyze([], moved, restarts) == analyze([], readings, restarts)
}

test "the low points of a gauge that passes this way are all of its troughs" {
  expect analyze([], gauge(timer(907))).low_points
    == List.filled_by(95, i => (907 * (i + 1)).ceil_div(60))
}

test "wandering troughs pass at any scale, and need readings that take time" {
  scale = each(1, Int.max_value() / 907)
  levels = timer(907).map(level => (level - 200_000) / 1000 * scale)
  expect verdict(levels) is :steady
  at_once = levels.map(level => Reading { at: minute(0), level, counts: [] })
  expect analyze([], at_once).verdict is :undecided(_)
}
