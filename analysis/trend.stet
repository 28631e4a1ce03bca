// Decides what the floor is doing.

import math
import ./cycles
import ./floor { Floor }
import ./growth { Growth }
import ./input { Reading }
import ./late_cache
import ./late_climb
import ./major_cycles
import ./model { Model, clear_evidence, slight_evidence, sum_at }
import ./out_of_step
import ./outline
import ./runs { Run }
import ./steps { Step }
import ./timers
import ./trace { percentile }

pub const fewest_steps = 4

// More steps than this would cost time and add little, unless there are many costs to fit.
const fine_steps = 1000
const steps_per_group = 10
const coarse_steps = 16

// Why the readings don't settle the question.
pub table Doubt      | explanation: Str {
  too_few_low_points | "there are too few low points between restarts"
  unfinished_cycle   | "the gauge climbed for long without finishing a cycle"
  unclear_growth     | "the floor rose, but too little or too unevenly to call it a leak"
  still_climbing     | "the floor was still climbing when a run ended"
  reached_limit      | "the gauge reached its limit, and so couldn't show any more growth"
}

pub type Trend = steady | leveled_off | filling | growing(Growth) | undecided(Doubt)

// A trend, and the floors that showed it.
pub data Judgment { trend: Trend, floors: List<Floor> }

pub fn judge(readings: [Reading], floors: [Floor], groups: [List<Size>]) -> Judgment {
  require every floor in floors { floor.run.end <= readings.size }
  proved require every floor in floors { floor.is_within_run() }
  claim before Model.new(_, fitted) {
    every step in fitted { step.is_measured_on(readings, floors) }
  }

  // A leak rests on some rise, and on none in a run that counts as level.
  claim if result.trend is :growing(found) {
    is_true_rise(found.model.steps, readings, floors.map(floor => floor.run))
  }

  var found = reconsider(first_look(readings, floors, groups), readings, groups)
  if found.trend is :growing(first) {
    filled = late_cache.filled_runs(first, readings, found.floors)
    not_level = cycles.runs_that_may_leak(readings, floors.map(floor => floor.run))
    may_leak = not_level.difference(filled)
    rest = without_false_rises(found, may_leak, readings, groups)

    // Another fit may rest on another run's cache.
    if rest.trend is :growing(left)
        and rises_only_in(may_leak, left.model.steps)
        and (rest.floors == found.floors
          or late_cache.filled_runs(left, readings, rest.floors).is_empty()) {
      return rest
    }

    doubt: Doubt = if filled.is_empty() { :unfinished_cycle } else { :unclear_growth }
    found = Judgment { trend: :undecided(doubt), floors }
  }

  check_endings(allow_for_timers(found, readings), readings)
}

// However level the low points were, nothing passes if some run was climbing when it ended.
fn check_endings(take found: Judgment, readings: [Reading]) -> Judgment {
  if found.trend is not :steady | :leveled_off { return found }
  if not outline.runaways(readings, found.floors).is_empty() {
    found.trend = :undecided(:unfinished_cycle)
  } else if late_climb.is_in_any(readings, found.floors.map(floor => floor.run)) {
    found.trend = :undecided(:still_climbing)
  }

  found
}

// Troughs that wander with two timers leave the fit in doubt, but may still show a level floor.
fn allow_for_timers(take found: Judgment, readings: [Reading]) -> Judgment {
  if found.trend is not :filling | :undecided(_) { return found }
  settled = out_of_step.find(readings, found.floors) else return found
  Judgment {
    trend: if settled.has_warmed_up { :leveled_off } else { :steady },
    floors: settled.floors,
  }
}

// Whether some step rose, and none did in a run that counts as level.
pub spec fn is_true_rise(fitted: [Step], readings: [Reading], runs: [Run]) -> Bool {
  (any step in fitted { step.rise > 0 }) and every step in fitted {
    if step.rise > 0 {
      runs.has(step.run) and not cycles.counts_as_level(readings, runs, step.run)
    }
  }
}

fn rises_only_in(runs: Set<Run>, fitted: [Step]) -> Bool {
  fitted.any(step => step.rise > 0) and fitted.all(step => step.rise <= 0 or runs.has(step.run))
}

// Where a run can't be leaking, a rise in its low points is only an unfinished cycle or a cache.
// Its level steps stay in the fit, since they help to clear the operations that ran then.
fn without_false_rises(
  take found: Judgment,
  may_leak: Set<Run>,
  readings: [Reading],
  groups: [List<Size>],
) -> Judgment {
  proved require every floor in found.floors { floor.is_within_run() }

  floors =
    found.floors.map(floor => if may_leak.has(floor.run) { floor } else { floor.leveled(readings) })
  if floors == found.floors { return found }
  reconsider(first_look(readings, floors, groups), readings, groups)
}

fn first_look(readings: [Reading], floors: [Floor], groups: [List<Size>]) -> Judgment {
  proved require every floor in floors { floor.is_within_run() }

  Judgment { trend: estimate(readings, floors, groups, clear_evidence), floors }
}

// The major cycles may show a leak that the low points hid, and while they rise, nothing passes.
// They may also show that a seeming leak is only minor troughs, which a major collection clears.
fn reconsider(take first: Judgment, readings: [Reading], groups: [List<Size>]) -> Judgment {
  majors = major_cycles.find(readings, first.floors)
  if first.trend is :growing(found) {
    is_minor = found.is_mostly_after(majors.open_cycles) or found.is_undone(readings, majors.floors)
    if not is_minor { return first }
    first.trend = :undecided(:unfinished_cycle)
  }

  if majors.rise is :stopped or is_falling(readings, first.floors) { return first }

  // The rise has already been weighed against the scatter, so less is asked of these few steps.
  second = estimate(readings, majors.floors, groups, slight_evidence)
  is_leak = second is :growing(_) and majors.rise is :clear
  if not is_leak and first.trend is not :steady | :leveled_off { return first }
  trend: Trend = if is_leak or second is :undecided(_) {
    second
  } else {
    :undecided(:unclear_growth)
  }

  Judgment { trend, floors: majors.floors }
}

fn estimate(
  readings: [Reading],
  floors: [Floor],
  groups: [List<Size>],
  evidence_needed: F64,
) -> Trend {
  proved require every floor in floors { floor.is_within_run() }
  claim before Model.new(_, fitted) {
    every step in fitted { step.is_measured_on(readings, floors) }
  }

  fine = steps.join(readings, floors, max(fine_steps, steps_per_group * groups.size))
  if not is_enough(fine, fewest_steps) {
    if not is_falling(readings, floors) { return :undecided(:too_few_low_points) }
    return if has_long_unfinished_cycles(readings, floors) {
      :undecided(:unfinished_cycle)
    } else {
      :steady
    }
  }

  model = Model(groups, fine)
  findings = look_for_growth(readings, floors, groups, model, evidence_needed)
  leaks = findings.filter(each => not each.is_one_off() and not timers.could_feign(each, readings))
  if leaks.max_by(each => each.evidence) is some(clearest) { return :growing(clearest) }

  if not findings.is_empty() { return :undecided(:unclear_growth) }
  if has_long_unfinished_cycles(readings, floors) { return :undecided(:unfinished_cycle) }

  // A fall undercuts its own low points, so the fit may only see the warm-up before it.
  described = without_leak(model)
  if described is not :steady and is_falling(readings, floors) { :leveled_off } else { described }
}

// A floor that keeps falling undercuts all of its low points but the last, however long it's
// watched.
fn is_falling(readings: [Reading], floors: [Floor]) -> Bool {
  floors.all(floor => floor.has_fallen) and floors.any(floor => {
    floor.undercut > fewest_steps and readings[floor.last_low()].at > readings[floor.run.start].at
  })
}

fn is_enough(steps: [Step], fewest: Int) -> Bool {
  steps.size >= fewest and steps.any(step => step.seconds() > 0)
}

// A large warm-up never fits a curve exactly, and what's left over drowns a small leak or blurs its
// costs. So this also tries the later steps alone. A floor that climbs in stairs only looks even
// from afar, so it tries longer steps too.
fn look_for_growth(
  readings: [Reading],
  floors: [Floor],
  groups: [List<Size>],
  whole: Model,
  evidence_needed: F64,
) -> List<Growth> {
  proved require every floor in floors { floor.is_within_run() }

  coarse = steps.join(readings, floors, coarse_steps)
  views = [
    steps.after(whole.steps, 0.25),
    steps.after(whole.steps, 0.5),
    coarse,
    steps.after(coarse, 0.25),
  ]

  var findings = List<Growth>()
  if growth.find(whole, evidence_needed) is some(found) { findings.push(found) }
  for view in views {
    if not is_enough(view, 2 * fewest_steps) { continue }
    if growth.find_again(Model(groups, view), whole) is some(found) { findings.push(found) }
  }

  findings
}

// Describes a floor that shows no clear leak.
fn without_leak(model: Model) -> Trend {
  late = model.last_quarter(model.seconds())
  rise = math.sum(model.rises)
  late_rise = sum_at(model.rises, late)
  jitter = model.jitter()

  warm_ups = if model.bend() > clear_evidence { model.warm_ups } else { model.quick_warm_ups }
  cache = model.fit(warm_ups)
  late_filling = sum_at(model.rises_from(cache, warm_ups), late)
  hint_of_leak = model.evidence(model.fit([model.time()] + warm_ups), over: cache)
  if hint_of_leak > slight_evidence or late_rise > 2 * late_filling + jitter {
    return :undecided(:unclear_growth)
  }

  if rise <= 2 * jitter and model.evidence(cache, over: model.fit([])) < clear_evidence {
    return :steady
  }

  // Either the rise can be seen, or the fit has a large one that the jitter could be hiding.
  is_rising =
    late_rise > max(jitter, rise / 1000) or min(late_filling, late_rise + jitter) > rise.abs() / 20
  if not is_rising { return :leveled_off }
  is_slowing = model.evidence(cache, over: model.fit([model.time()])) > slight_evidence
  if is_slowing { :filling } else { :undecided(:unclear_growth) }
}

// Whether over a third of the runs' readings come after a last low point and end above it, or
// some run ends in a climb that dwarfs the finished cycles.
fn has_long_unfinished_cycles(readings: [Reading], floors: [Floor]) -> Bool {
  climbs = floors.map(floor => floor.last_climb(readings)).filter(climb => climb.height > 0)
  size = floors.sum(floor => floor.run.end - floor.run.start)
  if climbs.sum(climb => climb.length) * 3 > size { return true }

  // A falling floor has too few low points to show its cycles.
  if is_falling(readings, floors) { return floors.any(floor => floor.ends_highest(readings)) }

  finished = floors.flat_map(floor => floor.cycles(readings))
  longest = finished.map(cycle => cycle.length).max() else return false

  // The highest cycle is no guide, since start-up may have a spike.
  usual_height = percentile(finished.map(cycle => cycle.height), 50)
  climbs.any(climb => climb.dwarfs(longest, usual_height))
}
