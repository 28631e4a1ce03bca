// Reaches a verdict, in the steps that `judge` lists.

import ./blame
import ./blind_spots { View }
import ./cycles
import ./doubt { Doubt }
import ./exhaustion { Exhaustion }
import ./floor { Floor }
import ./input { Level, Reading }
import ./late_cache
import ./late_climb
import ./major_cycles
import ./model { Model, clear_evidence, slight_evidence }
import ./timers/grant_pass
import ./timers/withdraw_leak
import ./runaway
import ./runs { Run }
import ./steps { Step }
import ./trend { Trend }

pub data Judgment {
  trend: Trend,
  // The floors that showed the trend.
  floors: List<Floor>,
  // This is none unless some run's floor rose to the limit.
  exhaustion: Exhaustion? = none,
  // The leak or the pass that the blackouts made undecided, if they did.
  withdrawn: Trend? = none,
}

// The trend that the most and the safe time go by. They still hold if it was withdrawn.
pub fn Judgment.measured(self) -> read Trend {
  if @withdrawn is some(earlier) { earlier } else { @trend }
}

// Each step may overrule those before it, but only as its comment here says. A pass is a trend of
// steady or leveled off. If blackouts left out some readings, `positions` says where each of the
// kept ones is in the caller's list.
pub fn judge(
  readings: [Reading],
  floors: [Floor],
  groups: [List<Size>],
  limit: Level?,
  positions: [Size]?,
) -> Judgment {
  require every floor in floors { floor.run.end <= readings.size }
  proved require every floor in floors { floor.is_within_run() }
  claim before Model.new(_, fitted) {
    every step in fitted { step.is_measured_on(readings, floors) }
  }

  // A leak rests on some rise, and on none in a run that counts as level.
  claim if result.trend is :growing(found) {
    is_true_rise(found.model.steps, readings, floors.map(floor => floor.run))
  }

  // 1. The low points give a first answer, which may be any trend.
  var judgment = fit_low_points(readings, floors, groups)

  // 2. The major cycles may make anything a leak, or make a leak or a pass undecided. No later step
  // finds a leak where there was none.
  judgment = check_major_cycles(judgment, readings, groups)

  // 3. A leak is measured again without the runs that can't be leaking, and may become undecided.
  judgment = drop_false_rises(judgment, readings, floors, groups)

  // 4. Two timers may make a pass of filling or undecided. Only this and step 1 give a pass.
  judgment = allow_for_timers(judgment)

  // 5. A climb at the end of a run makes a pass undecided.
  judgment = check_endings(judgment, readings)

  // 6. Blackouts make a leak or a pass undecided, if they could have brought it about.
  judgment = check_blackouts(judgment, positions)

  // 7. A floor that rose to the limit makes anything undecided, but for a leak whose way there can
  // be measured.
  check_limit(judgment, readings, limit)
}

fn fit_low_points(readings: [Reading], floors: [Floor], groups: [List<Size>]) -> Judgment {
  proved require every floor in floors { floor.is_within_run() }
  claim result.floors == floors

  Judgment { trend: trend.estimate(readings, floors, groups, clear_evidence), floors }
}

// The major cycles may show a leak that the low points hid, and while they rise, nothing passes.
// They may also show that a seeming leak is only minor troughs, which a major collection clears.
fn check_major_cycles(take first: Judgment, readings: [Reading], groups: [List<Size>]) -> Judgment {
  proved require every floor in first.floors { floor.is_within_run() }
  claim every floor in result.floors { floor.is_in_any(old first.floors) }
  claim before Model.new(_, fitted) {
    every step in fitted { step.is_measured_on(readings, old first.floors) }
  }

  majors = major_cycles.find(first.floors)
  if first.trend is :growing(found) {
    is_minor = found.is_mostly_after(majors.open_cycles) or found.is_undone(readings, majors.floors)
    if not is_minor { return first }
    first.trend = :undecided(:unfinished_cycle)
  }

  if majors.rise is :stopped or trend.is_falling(readings, first.floors) { return first }

  // The rise has already been weighed against the scatter, so less is asked of these few steps.
  second = trend.estimate(readings, majors.floors, groups, slight_evidence)
  is_leak = second is :growing(_) and majors.rise is :clear
  if not is_leak and not first.trend.passes() { return first }
  Judgment {
    trend: if is_leak or second is :undecided(_) { second } else { :undecided(:unclear_growth) },
    floors: majors.floors,
  }
}

// In a run that counts as level, or whose cache has filled, a rise in the low points is no leak.
// If no other is left, the judgment goes back to the `first_floors`.
fn drop_false_rises(
  take judgment: Judgment,
  readings: [Reading],
  first_floors: [Floor],
  groups: [List<Size>],
) -> Judgment {
  proved require every floor in judgment.floors { floor.is_in_any(first_floors) }
  claim before Model.new(_, fitted) {
    every step in fitted { step.is_measured_on(readings, first_floors) }
  }

  claim if result.trend is :growing(found) {
    is_true_rise(found.model.steps, readings, first_floors.map(floor => floor.run))
  }

  :growing(growth) = judgment.trend else return judgment
  filled = late_cache.filled_runs(growth, readings, judgment.floors)
  not_level = cycles.runs_that_may_leak(readings, first_floors.map(floor => floor.run))
  may_leak = not_level.difference(filled)

  // The other runs' level steps stay in the fit, since they help to clear the operations that ran
  // then. With other floors, steps 1 and 2 have to be taken again.
  floors = judgment.floors.map(floor => {
    if may_leak.has(floor.run) { floor } else { floor.leveled(readings) }
  })

  rest = if floors == judgment.floors {
    judgment
  } else {
    check_major_cycles(fit_low_points(readings, floors, groups), readings, groups)
  }

  // Another fit may rest on another run's cache.
  if rest.trend is :growing(left)
      and rises_only_in(may_leak, left.model.steps)
      and (rest.floors == judgment.floors
        or late_cache.filled_runs(left, readings, rest.floors).is_empty()) {
    return rest
  }

  reason: Doubt = if filled.is_empty() { :unfinished_cycle } else { :unclear_growth }
  Judgment { trend: :undecided(reason), floors: first_floors }
}

// Whether some step rose, and none did in a run that counts as level.
pub spec fn is_true_rise(fitted: [Step], readings: [Reading], live_runs: [Run]) -> Bool {
  (any step in fitted { step.rise > 0 }) and every step in fitted {
    if step.rise > 0 {
      live_runs.has(step.run) and not cycles.counts_as_level(readings, live_runs, step.run)
    }
  }
}

fn rises_only_in(allowed: Set<Run>, fitted: [Step]) -> Bool {
  fitted.any(step => step.rise > 0) and fitted.all(step => step.rise <= 0 or allowed.has(step.run))
}

// Whether this is only a leak if the earlier judgment was the same one.
spec fn Judgment.adds_no_leak_to(self, earlier: Judgment) -> Bool {
  @trend is not :growing(_) or identical(@trend, earlier.trend)
}

// Troughs that wander with two timers leave the fit in doubt, but may still show a level floor.
fn allow_for_timers(take judgment: Judgment) -> Judgment {
  claim result.adds_no_leak_to(old judgment)

  if judgment.trend is not :filling | :undecided(_) { return judgment }
  settled = grant_pass.find(judgment.floors) else return judgment
  Judgment {
    trend: if settled.has_warmed_up { :leveled_off } else { :steady },
    floors: settled.floors,
  }
}

// However level the low points were, nothing passes if some run was climbing when it ended.
fn check_endings(take judgment: Judgment, readings: [Reading]) -> Judgment {
  claim result.adds_no_leak_to(old judgment)

  if not judgment.trend.passes() { return judgment }
  if not runaway.after_troughs(readings, judgment.floors).is_empty() {
    judgment.trend = :undecided(:unfinished_cycle)
  } else if late_climb.is_in_any(floor.traces_of(judgment.floors)) {
    judgment.trend = :undecided(:still_climbing)
  }

  judgment
}

// Growth that points to an operation is real, whatever the blackouts hid.
fn check_blackouts(take judgment: Judgment, positions: [Size]?) -> Judgment {
  claim result.adds_no_leak_to(old judgment)

  kept_at = positions else return judgment
  views = judgment.floors.map(floor => View(floor, kept_at))
  is_in_doubt = match judgment.trend {
    :growing(growth) =>
      withdraw_leak.could_feign_in_blackouts(views) and not blame.points_to_operations(growth)
    :steady | :leveled_off => blind_spots.could_hide_leak(views)
    :filling | :undecided(_) => false
  }

  if is_in_doubt {
    judgment.withdrawn = replace(edit judgment.trend, :undecided(:unclear_growth))
  }

  judgment
}

// A floor at the limit can't rise any further, so its stopping there shows nothing.
fn check_limit(take judgment: Judgment, readings: [Reading], limit: Level?) -> Judgment {
  claim result.adds_no_leak_to(old judgment)

  level = limit else return judgment
  found = exhaustion.find(readings, judgment.floors, level) else return judgment
  if judgment.trend is :growing(_) and found.pace is not none {
    return Judgment { ..judgment, exhaustion: found }
  }

  Judgment { trend: :undecided(:reached_limit), floors: judgment.floors, exhaustion: found }
}
