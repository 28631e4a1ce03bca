import leakfinder { Blackout, Count, Leak, Outcome, Reading, Report, Verdict, analyze }
import random

pub fn minute(n: Int) -> Moment { Moment.epoch() + 1m * n }

// One reading a minute, with no operations.
pub fn gauge(levels: [Int]) -> List<Reading> {
  List.filled_by(levels.size, i => Reading { at: minute(i), level: levels[i], counts: [] })
}

pub fn report(levels: [Int]) -> Report { analyze([], gauge(levels)) }

pub fn verdict(levels: [Int]) -> Verdict { report(levels).verdict }

// Adds a cache that fills in the first two hours.
pub fn with_cache(levels: [Int]) -> List<Int> {
  List.filled_by(levels.size, m => levels[m] + min(2500 * m, 300_000))
}

// Two runs, with a restart that comes `early` before the second one's first reading.
pub fn restarted(before: [Int], after: [Int], early: Duration = 30s) -> Report {
  analyze([], gauge(before + after), [minute(before.size) - early])
}

pub fn with_restart(before: [Int], after: [Int]) -> Verdict { restarted(before, after, 1s).verdict }

pub const operations: List<Text> = ["browse", "search", "checkout"]

// Each minute's counts, which vary at random around the given rates.
pub fn traffic(seed: Int, minutes: Size, rates: [Int] = [600, 200, 50]) -> List<List<Count>> {
  var rng = random.new(seed)
  List.filled_by(minutes, _ => rates.map(rate => Count(rng.between(0, 2 * rate))))
}

// Reads the heap of a service once a minute. Its garbage is collected every 5 to 12 minutes, and
// each reading is off by normal noise. `retained` says what can't be collected, given the minute
// and how often each operation has run so far.
pub fn soak(
  seed: Int,
  counts: [List<Count>],
  noise: F64,
  retained: fn(F64, [F64]) -> F64,
) -> List<Reading> {
  var rng = random.new(seed + 1_000_000), done = counts[0].map(_ => 0.0)
  var readings = List<Reading>(), garbage = 0.0, next_collection = 0
  for i, row in counts {
    for operation, count in row { done[operation] += F64(count) }
    garbage += 5e7 * (0.5 + rng.float())
    if i == next_collection {
      garbage = 0
      next_collection += rng.between(5, 12)
    }

    level = 1e9 + retained(F64(i), done) + garbage + noise * rng.normal()
    readings.push(Reading { at: minute(i), level: whole(level), counts: row })
  }

  readings
}

pub fn whole(number: F64) -> Int { number.round().to_int() else panic("too large for a test") }

pub fn is_within(found: F64, percent: F64, of: F64) -> Bool {
  found.is_near(of, of * percent / 100)
}

// Whether a number is shown as `shown`, which has three digits as in a summary.
pub fn rounds_to(found: F64, shown: F64) -> Bool {
  found.is_near(shown, F64(10).pow(shown.log10().floor() - 2) / 2)
}

pub fn leak_in(report: Report) -> Leak {
  :leak(leak) = report.verdict else panic("expected a leak")
  leak
}

pub fn passes(verdict: Verdict) -> Bool { verdict is :steady | :leveled_off }

// A gauge that's collected every `period` seconds, and leaks `leak` a minute.
pub fn timer(period: Int, leak: Int = 0, minutes: Size = 1440) -> List<Int> {
  List.filled_by(minutes, m => 200_000 + leak * m + 1000 * (60 * m % period))
}

// Each whole number of seconds from 3 to 30 minutes, which makes 1,621 timers.
pub const timer_periods: List<Int> = List.filled_by(1621, i => 180 + i)

// Adds a climb with no dips, as if the collections had stopped.
pub fn with_runaway(levels: [Int], minutes: Size = 300) -> List<Int> {
  levels + List.filled_by(minutes, i => levels[levels.size - 1] + 60_000 * (i + 1))
}

// A heap in kB that's collected every `period` seconds. One collection in every `minors` is a major
// one, and each other leaves 8,000 behind. A reading is up to 42,000 above the trough before it.
pub data TimedHeap { period: Int, minors: Int, cache_size: Int = 0 }

fn TimedHeap.garbage_at(self, seconds: Int) -> Int {
  8000 * (seconds / @period % @minors) + 700 * (seconds % @period)
}

pub fn TimedHeap.level_at(self, seconds: Int) -> Int {
  200_000 + min(2500 * seconds / 60, @cache_size) + @garbage_at(seconds)
}

pub fn TimedHeap.levels(self, leak: Int, minutes: Size = 1440) -> List<Int> {
  List.filled_by(minutes, m => @level_at(60 * m) + leak * m)
}

// The levels of such a heap with no cache.
pub fn timed_heap(leak: Int, period: Int, minors: Int, minutes: Size = 1440) -> List<Int> {
  TimedHeap { period, minors }.levels(leak, minutes)
}

pub const heaps: List<TimedHeap> = List.filled_by(204, i => {
  TimedHeap { period: 150 + 7 * (i / 4), minors: 15 + 5 * (i % 4), cache_size: 300_000 }
})

// What a healthy gauge holds above its floor. It climbs by up to 60,000 between two readings.
pub type Garbage = nothing | noise | in_step | on_a_timer | uneven | with_minors

pub fn Garbage.draw(self, seed: Int, minutes: Size) -> List<Int> {
  var rng = random.new(seed + 2_000_000), collected = 0, next_collection = 0
  period = if self is :with_minors { rng.between(150, 300) } else { rng.between(180, 900) }
  List.filled_by(minutes, m => {
    if next_collection <= 60 * m {
      collected = next_collection
      next_collection += rng.between(period / 2, period * 3 / 2)
    }

    match self {
      :nothing => 0
      :noise => rng.below(30_000) + rng.below(30_000)
      :in_step => 60_000 * (m % (period / 60))
      :on_a_timer => 1000 * (60 * m % period)
      :uneven => 1000 * (60 * m - collected)
      :with_minors => TimedHeap { period, minors: 15 }.garbage_at(60 * m)
    }
  })
}

pub fn most_in(report: Report) -> F64 { report.range.most else panic("expected a most") }

pub fn holds(report: Report, per_hour: F64) -> Bool {
  report.range.most is some(most) and report.range.least <= per_hour <= most
}

// README.md's example, which leaks 484 handles an hour. `in_use` more are held after each minute of
// a cycle.
pub fn handles(minutes: Size = 240, in_use: Int = 40) -> List<Reading> {
  var readings = List<Reading>(), leaked = 0
  for m in 0..minutes {
    uploads = m * m % 11
    leaked += 2 * uploads
    level = leaked + in_use * (m % 6)
    readings.push(Reading { at: minute(m), level, counts: [m * 7 % 31, uploads] })
  }

  readings
}

pub fn handles_report() -> Report { analyze(["download", "upload"], handles(), limit: 4096) }

// Each span is a first and a last minute.
pub fn blackouts(spans: [(Int, Int)]) -> List<Blackout> {
  spans.map(((from, to)) => Blackout { from: minute(from), to: minute(to) })
}

// What monitoring records if it's stuck at one level during some blackouts.
pub fn stuck(take readings: List<Reading>, during: [Blackout], level: Int = 0) -> List<Reading> {
  for edit reading in readings {
    if during.any(each => each.from <= reading.at <= each.to) { reading.level = level }
  }

  readings
}

pub fn outcome(report: Report, budget: F64) -> Outcome {
  report.with_budget(budget).budget?.outcome else panic("it was given a budget")
}
