// Fits a trend to some low points. verdict.stet decides how far to believe it.

import math
import ./doubt { Doubt }
import ./floor { Floor }
import ./growth { Growth }
import ./input { Reading }
import ./model { Model, clear_evidence, slight_evidence, sum_at }
import ./runaway
import ./steps { Step }
import ./timers/withdraw_leak

pub const fewest_steps = 4

// More steps than this would cost time and add little, unless there are many costs to fit.
const fine_steps = 1000
const steps_per_group = 10
const coarse_steps = 16

pub type Trend = steady | leveled_off | filling | growing(Growth) | undecided(Doubt)

pub fn Trend.passes(self) -> Bool { self is :steady | :leveled_off }

// `evidence_needed` is how clearly a leak has to stand out, on the scale of `Model.evidence`.
pub fn estimate(
  readings: [Reading],
  floors: [Floor],
  groups: [List<Size>],
  evidence_needed: F64,
) -> Trend {
  proved require every floor in floors { floor.is_within_run() }
  claim before Model.new(_, fitted) {
    every step in fitted { step.is_measured_on(readings, floors) }
  }

  fine = steps.join(readings, floors, max(fine_steps, steps_per_group * groups.size))
  if not is_enough(fine, fewest_steps) {
    if not is_falling(readings, floors) { return :undecided(:too_few_low_points) }
    return if has_long_unfinished_cycles(readings, floors) {
      :undecided(:unfinished_cycle)
    } else {
      :steady
    }
  }

  model = Model(groups, fine)
  findings = look_for_growth(readings, floors, groups, model, evidence_needed)

  // Growth is no leak if it came in one step, or if two timers could have feigned it.
  leaks =
    findings.filter(each => not each.is_one_off() and not withdraw_leak.could_feign(each, floors))
  if leaks.max_by(each => each.evidence) is some(clearest) { return :growing(clearest) }

  if not findings.is_empty() { return :undecided(:unclear_growth) }
  if has_long_unfinished_cycles(readings, floors) { return :undecided(:unfinished_cycle) }

  // A fall undercuts its own low points, so the fit may only see the warm-up before it.
  described = without_leak(model)
  if described is not :steady and is_falling(readings, floors) { :leveled_off } else { described }
}

// A floor that keeps falling undercuts all of its low points but the last, however long it's
// watched.
pub fn is_falling(readings: [Reading], floors: [Floor]) -> Bool {
  floors.all(floor => floor.has_fallen) and floors.any(floor => {
    floor.undercut > fewest_steps and readings[floor.last_low()].at > readings[floor.run.start].at
  })
}

fn is_enough(steps: [Step], fewest: Int) -> Bool {
  steps.size >= fewest and steps.any(step => step.seconds() > 0)
}

// A large warm-up never fits a curve exactly, and what's left over drowns a small leak or blurs its
// costs. So this also tries the later steps alone. A floor that climbs in stairs only looks even
// from afar, so it tries longer steps too.
fn look_for_growth(
  readings: [Reading],
  floors: [Floor],
  groups: [List<Size>],
  whole: Model,
  evidence_needed: F64,
) -> List<Growth> {
  proved require every floor in floors { floor.is_within_run() }

  coarse = steps.join(readings, floors, coarse_steps)
  views = [
    steps.after(whole.steps, 0.25),
    steps.after(whole.steps, 0.5),
    coarse,
    steps.after(coarse, 0.25),
  ]

  var findings = List<Growth>()
  if growth.find(whole, evidence_needed) is some(found) { findings.push(found) }
  for view in views {
    if not is_enough(view, 2 * fewest_steps) { continue }
    if growth.find_again(Model(groups, view), whole) is some(found) { findings.push(found) }
  }

  findings
}

// Describes a floor that shows no clear leak.
fn without_leak(model: Model) -> Trend {
  late = model.last_quarter_steps(model.seconds())
  rise = math.sum(model.rises)
  late_rise = sum_at(model.rises, late)
  jitter = model.jitter()

  warm_ups = if model.bend() > clear_evidence { model.warm_ups } else { model.quick_warm_ups }
  cache = model.fit(warm_ups)
  late_filling = sum_at(model.rises_from(cache, warm_ups), late)
  hint_of_leak = model.evidence(model.fit([model.time()] + warm_ups), over: cache)
  if hint_of_leak > slight_evidence or late_rise > 2 * late_filling + jitter {
    return :undecided(:unclear_growth)
  }

  if rise <= 2 * jitter and model.evidence(cache, over: model.fit([])) < clear_evidence {
    return :steady
  }

  // Either the rise can be seen, or the fit has a large one that the jitter could be hiding.
  is_rising =
    late_rise > max(jitter, rise / 1000) or min(late_filling, late_rise + jitter) > rise.abs() / 20
  if not is_rising { return :leveled_off }
  is_slowing = model.evidence(cache, over: model.fit([model.time()])) > slight_evidence
  if is_slowing { :filling } else { :undecided(:unclear_growth) }
}

// Whether over a third of the runs' readings come after a last low point and end above it, or
// some run ends in a climb that dwarfs the finished cycles.
fn has_long_unfinished_cycles(readings: [Reading], floors: [Floor]) -> Bool {
  climbs = floors.map(floor => floor.last_climb(readings)).filter(climb => climb.height > 0)
  size = floors.sum(floor => floor.run.end - floor.run.start)
  if climbs.sum(climb => climb.length) * 3 > size { return true }

  // A falling floor has too few low points to show its cycles.
  if is_falling(readings, floors) { return floors.any(floor => floor.ends_highest(readings)) }
  not runaway.after_low_points(readings, floors).is_empty()
}
