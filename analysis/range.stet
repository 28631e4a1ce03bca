// Says how fast the floor may still be rising.

import ./clocks { Progress }
import ./input { Reading }
import ./outline { Outline }
import ./pace { Leakage }
import ./runaway
import ./runs { Run }
import ./stretch
import ./trend { fewest_steps }
import ./verdict { Judgment }

// What the floor may still be gaining in an hour, under the test's average workload.
pub data Range {
  // This is 0 unless the verdict is a leak.
  least: F64 = 0,
  // The pace that a leak's forecast goes by, or 0 for any other verdict.
  best_guess: F64 = 0,
  // This is none if the readings don't bound the growth.
  most: F64? = none,
} where 0 <= least <= best_guess and best_guess <= (most else best_guess)

pub fn find(
  readings: [Reading],
  judgment: Judgment,
  leakage: Leakage,
  groups: [List<Size>],
) -> Range {
  claim if judgment.trend is not :growing(_) { result.least == 0 }

  runaways = runaway.after_troughs(readings, judgment.floors)
  outlines = outline.find(judgment.floors, runaways)
  if judgment.measured() is :growing(_) {
    found = of_leak(readings, outlines, leakage, judgment.exhaustion?.pace else 0)

    // A leak that was withdrawn keeps only its most.
    if judgment.trend is :growing(_) { found } else { Range { most: found.most } }
  } else if is_bounded(judgment, outlines, runaways) {
    Range { most: most_unseen(readings, outlines, groups) }
  } else {
    Range {}
  }
}

// `to_limit` is the pace at which the floor rose to the limit, or 0 if it didn't.
fn of_leak(readings: [Reading], outlines: [Outline], leakage: Leakage, to_limit: F64) -> Range {
  average = leakage.average
  found = per_second(outlines, clocks.by_leak(outlines, readings, leakage.pace, average), average)
    else per_second(outlines, clocks.by_time(outlines), average)
    else panic("a leak takes time")
  Range {
    least: max(0, min(found.least, average)) * 3600,
    best_guess: leakage.latest * 3600,
    most: max(max(found.most, leakage.latest), to_limit) * 3600,
  }
}

// A leak that wasn't found could go by any clock, so the most is the highest that one allows.
fn most_unseen(readings: [Reading], outlines: [Outline], groups: [List<Size>]) -> F64 {
  var all = clocks.by_calls(outlines, readings, groups)
  all.push(clocks.by_time(outlines))
  if clocks.by_garbage(outlines) is some(progress) { all.push(progress) }
  found = all.filter_map(progress => per_second(outlines, progress, 0)).max_by(each => each.most)
    else panic("some run took time")
  found.most * 3600
}

fn is_bounded(judgment: Judgment, outlines: [Outline], runaways: [Run]) -> Bool {
  match judgment.measured() {
    :steady | :leveled_off | :growing(_) => true
    :undecided(:reached_limit) => false
    :undecided(:unfinished_cycle | :still_climbing) => runaways.is_empty()
    :undecided(:too_few_low_points) =>
      runaways.is_empty() and outlines.any(each => each.sightings > fewest_steps)

    // A gauge that hardly ever dips is its own floor, so its climb was measured to the end.
    :filling | :undecided(:unclear_growth) =>
      judgment.floors.all(each => each.last_low() == each.run.end - 1 or not runaways.has(each.run))
  }
}

data Bounds { least: F64, most: F64 }

// The longest run speaks for them all, except for one that was clearly rising faster. Here that's
// the one that got furthest by the clock, which may count work and not time.
fn per_second(outlines: [Outline], progress: Progress, leak: F64) -> Bounds? {
  longest = try progress.find_max_by(clock => clock[clock.size - 1] - clock[0])
  known = try stretch.ending(outlines[longest], progress[longest], leak)
  known_pace = max(0, known.upper.pace())

  var found = Bounds { least: known.lower.least(), most: known.upper.most() }
  for i, each in outlines {
    if i == longest or each.sightings <= fewest_steps { continue }
    var own = stretch.ending(each, progress[i], leak)?.upper else continue

    // A shorter run may still be warming up, as the longest was at the same ages.
    same_ages = outlines[longest].rise_around(each.trace.age(own.from), each.trace.age(own.to))
    warm_up = same_ages - known_pace * own.ticks
    if warm_up > outlines[longest].scatter {
      own.rise -= warm_up
      own.doubt += outlines[longest].scatter
    }

    if own.sure_pace() <= known_pace { continue }
    found = Bounds { least: max(found.least, own.least()), most: max(found.most, own.most()) }
  }

  found
}
