// Heaps under a load that rises and falls over the day.
import leakfinder { Count, Reading, Verdict, analyze }
import math { tau }
import random
import ./helpers { gauge, minute, operations, passes, whole, with_restart }

// The traffic swings by 70% either way.
fn load_at(m: Int, quietest: Int) -> F64 { 1 - 0.7 * (tau * F64(m - quietest) / 1440).cos() }

data Day {
  // What each checkout leaks, in kB. There are 20 a minute on average.
  leak: Int,
  // The minute at which the load is lowest.
  quietest: Int = 1080,
  // Whether collections come on a timer, and not after a set amount of work.
  is_timed: Bool = false,
}

// `lows` has the lowest level from each major collection to the next.
data Heap { readings: List<Reading>, lows: List<Int> }

// A heap in kB with a cache of 300 MB. Each minor collection leaves 8 MB until the next major one.
fn Day.draw(self, seed: Int) -> Heap {
  var rng = random.new(seed)
  minors = rng.between(15, 40)
  period = F64(rng.between(150, 500)) / 60

  var readings = List<Reading>(), lows = List<Int>()
  var work = 0.0, since_collection = 0.0, garbage = 0.0, survivals = 0, leaked = 0
  for m in 0..1440 {
    load = load_at(m, @quietest)
    counts = [600.0, 200, 20][..].map(rate => Count(whole(rate * load * (0.7 + 0.6 * rng.float()))))
    done = F64(counts.sum()) / 820
    work += done
    leaked += @leak * counts[2]
    garbage += 42_000 * done
    since_collection += if @is_timed { 1.0 } else { done }
    if since_collection >= period {
      since_collection -= period
      garbage = 42_000 * since_collection * if @is_timed { done } else { 1.0 }
      survivals = (survivals + 1) % minors
      if survivals == 0 { lows.push(Int.max_value()) }
    }

    level = 200_000 + leaked + 8000 * survivals + whole(garbage + min(300_000.0, 2500 * work))
    readings.push(Reading { at: minute(m), level, counts })
    if edit lows.last() is some(low) { low = min(low, level) }
  }

  Heap { readings, lows }
}

fn Day.verdicts(self, seeds: Size) -> List<Verdict> {
  List.filled_by(seeds, seed => analyze(operations, @draw(seed).readings).verdict)
}

test "a floor that gains least in its one long cycle overnight doesn't pass" {
  period = each(4.3, 5.7, 7.1)
  starts = [0, 171, 306, 432, 569, 751, 1210, 1440]
  var levels = List<Int>()
  for cycle, low in [245, 528, 621, 656, 699, 739, 758] {
    var work = 0.0
    for m in starts[cycle]..starts[cycle + 1] {
      survivors = 8000 * (work / period).floor()
      levels.push(1000 * low + whole(survivors + 42_000 * work.floor_mod(period)))
      work += load_at(m, 1080)
    }
  }

  expect not passes(analyze([], gauge(levels)).verdict)
}

test "a leak that slows down with the load doesn't pass" {
  day = Day { leak: 10, quietest: each(1080, 1260), is_timed: each(false, true) }
  found = day.verdicts(40)
  expect found.count(passes) == 0
  expect found.count(each => each is :leak(_)) >= 20
}

test "a leak that slows down with the load doesn't pass when no counts are given" {
  heap = Day { leak: 10 }.draw(each(0..40))
  expect not passes(analyze([], gauge(heap.readings.map(reading => reading.level))).verdict)
}

test "a smaller leak doesn't pass if each major cycle is clearly higher" {
  var clear = 0
  for seed in 0..720 {
    heap = Day { leak: 5, quietest: 720 + seed }.draw(seed)
    if any i in 1..heap.lows.size { heap.lows[i] < heap.lows[i - 1] + 10_000 } { continue }
    clear += 1
    expect not passes(analyze(operations, heap.readings).verdict)
  }

  expect clear >= 20
}

test "a smaller leak seldom passes, though scatter makes some major cycles lower than the last" {
  expect Day { leak: 6 }.verdicts(80).count(passes) <= 3
}

test "most of the same heaps pass without their leaks" {
  found = Day { leak: 0, is_timed: each(false, true) }.verdicts(40)
  expect found.count(passes) >= 30
  expect found.count(each => each is :leak(_)) == 0
}

test "a last major cycle that the night draws out isn't a leak" {
  // In each of these, the minor troughs climb so evenly through the night that they fit as a leak.
  seed = each(305, 506, 593, 634, 722, 850, 902, 997, 1092, 1196, 1330, 1467, 1470)
  heap = Day { leak: 0, quietest: 1200 }.draw(seed)
  expect analyze(operations, heap.readings).verdict is :undecided(:unfinished_cycle)
}

test "two runs that each end in an unfinished cycle aren't a leak" {
  pace = each(300, 1000, 3000)
  unfinished = List.filled_by(1440, i => if i < 20 { 1000 * (i % 5) } else { pace * (i - 20) })
  heap = Day { leak: 0, quietest: 1200 }.draw(each(305, 506, 593, 634, 722, 850, 902, 997))
  expect with_restart(unfinished, heap.readings.map(reading => reading.level)) is :undecided(_)
}
