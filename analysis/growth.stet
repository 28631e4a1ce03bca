// Looks for continuing growth that warm-up can't account for.

import math
import ./floor { Floor }
import ./input { Reading }
import ./least_squares { Fit }
import ./model { Model, clear_evidence, slight_evidence, sum_at }
import ./runs { Run }

pub data Growth {
  model: Model,
  // The warm-up columns that the leak had to be told from.
  warm_ups: List<Size>,
  // The best fit to those and all the sources, and one nearly as good that uses fewer of them.
  full_fit: Fit,
  fit: Fit,
  // How clearly the leak stands out.
  evidence: F64,
}

// The part of each step's rise that leaked.
pub fn Growth.leaked(self) -> List<F64> { @model.rises_from(@fit, @model.sources()) }

pub fn Growth.total(self) -> F64 {
  math.sum_of(@model.sources(), column => @fit.weights[column] * @model.total(column))
}

// Whether the leak can't be explained without one of the sources.
pub fn Growth.needs(self, column: Size) -> Bool {
  if @full_fit.weights[column] == 0 { return false }
  others = (@model.sources() + @warm_ups).filter(other => other != column)
  without = @model.fit(others, near: @full_fit.weights)
  for_picking = 2 * F64(@model.sources().size).ln()
  @model.evidence(@full_fit, over: without) > clear_evidence + for_picking
}

// Whether most of the growth came in one step, as when an operation sets something up on first use.
pub fn Growth.is_one_off(self) -> Bool {
  total = @total()
  @leaked().any(leaked => leaked > total / 2)
}

// Whether the operations' counts explain the steps clearly better than time alone does.
pub fn Growth.follows_operations(self) -> Bool {
  evidence_for(@model, @model.groups(), [@model.time()] + @warm_ups) > clear_evidence
}

// Whether most of the growth came after the readings that are given for some of the runs.
pub fn Growth.is_mostly_after(self, starts: Map<Run, Size>) -> Bool {
  late = math.sum_of_pairs(@model.steps, @leaked(), (step, leaked) => {
    if starts.get(step.run) is some(start) and step.from >= start { leaked } else { 0.0 }
  })

  late > @total() / 2
}

// Whether each run's last low point came after the growth, and had given back most of it.
pub fn Growth.is_undone(self, readings: [Reading], floors: [Floor]) -> Bool {
  leaked = @leaked()
  @model.runs().all(own => {
    first = @model.steps[own[0]]
    end = @model.steps[own[own.size - 1]].to
    floor = floors.first_where(each => each.run == first.run) else panic("each run has a floor")
    left = readings[floor.last_low()].level - readings[first.from].level
    floor.last_low() > end and F64(left) < sum_at(leaked, own) / 2
  })
}

// How often an operation ran while the leak was measured.
pub fn Growth.calls(self, operation: Size) -> F64 {
  math.sum_of(@model.steps, step => F64(step.calls[operation]))
}

// Growth always has to stand out from a quick warm-up.
pub fn find(model: Model, evidence_needed: F64) -> Growth? {
  beyond(model, model.quick_warm_ups, evidence_needed)
}

// Looks at another view of the steps of `whole`. Each look is one more chance to be fooled, so this
// asks for more evidence. The view may also miss where the floor bends, so growth has to stand out
// from a cache as slow as the one that best fits the whole.
pub fn find_again(view: Model, whole: Model) -> Growth? {
  var known = copy view.quick_warm_ups
  if whole.bend() > slight_evidence {
    best = whole.easing_warm_ups.find_min_by(column => whole.fit([column]).error)
      else panic("there are easing curves")
    known.extend(view.easing_warm_ups.first_items(best + 2))
  }

  beyond(view, known, clear_evidence + slight_evidence)
}

// Other slow warm-ups than the known ones only count if the floor bends, since a slow enough cache
// could account for any straight line.
fn beyond(model: Model, known: [Size], evidence_needed: F64) -> Growth? {
  warm_ups = if model.bend() > slight_evidence { model.warm_ups[..] } else { known }

  // With few steps, many operations can fit anything, so time alone gets a try as well.
  evidence = max(
    evidence_for(model, model.sources(), warm_ups),
    evidence_for(model, [model.time()], warm_ups),
  )

  if evidence < evidence_needed { return none }
  full_fit = model.fit(model.sources() + warm_ups)
  fit = simplest_fit(model, warm_ups, full_fit)
  growth = Growth { model, warm_ups: copy warm_ups, full_fit, fit, evidence }
  if lasts_to_the_end(growth) and lifts_the_lowest(growth) { growth } else { none }
}

// The evidence that some of the sources leak, less what picking the best of them gives by chance.
fn evidence_for(model: Model, sources: [Size], warm_ups: [Size]) -> F64 {
  fit = model.fit(sources + warm_ups)
  picked = sources.count(column => fit.weights[column] > 0)
  model.evidence(fit, over: model.fit(warm_ups)) - 2 * F64(picked) * F64(sources.size).ln()
}

// Warm-up and time would each take a little of the operations' growth by chance, so they're left
// out unless they're needed.
fn simplest_fit(model: Model, warm_ups: [Size], full: Fit) -> Fit {
  for columns in [model.groups(), model.groups() + warm_ups, model.sources()] {
    fit = model.fit(columns)
    if -model.evidence(fit, over: full) < clear_evidence and fit.error <= 2 * full.error {
      return fit
    }
  }

  full
}

// The steps that hold the last quarter of the supposed leak: what the fit says leaked and warmed up
// in them, and how far the floor rose apart from that warm-up.
data LastQuarter { leak: F64, warm_up: F64, rise: F64 }

fn Growth.last_quarter(self) -> LastQuarter {
  leaked = @leaked()
  own = @model.last_quarter_steps(leaked)
  warm_up = sum_at(@model.rises_from(@fit, @warm_ups), own)
  LastQuarter { leak: sum_at(leaked, own), warm_up, rise: sum_at(@model.rises, own) - warm_up }
}

// How many times faster than the fit the leak had become by the end, or 1 if that isn't clear.
pub fn Growth.speed_up(self) -> F64 {
  late = @last_quarter()
  if late.rise - @model.jitter() > 1.1 * late.leak { late.rise / late.leak } else { 1 }
}

// A cache that starts to fill midway has no curve, and fits as a leak. So at the end, the floor has
// to rise much as the fit says, and more from the leak than from warm-up.
fn lasts_to_the_end(growth: Growth) -> Bool {
  late = growth.last_quarter()
  late.leak > late.warm_up and late.rise + growth.model.jitter() > late.leak / 3
}

// A reading seldom comes just as a collection ends, so troughs scatter above the true floor, and
// more widely as the peaks grow. That lifts their average. A leak lifts the lowest of them too,
// even once half of it is taken off.
fn lifts_the_lowest(growth: Growth) -> Bool {
  leaked = growth.leaked()
  warm_up = growth.model.rises_from(growth.fit, growth.warm_ups)
  var lift = 0.0
  for run in growth.model.runs() {
    total = sum_at(leaked, run)
    var level = 0.0, so_far = 0.0, lowest_early = 0.0, lowest_late = F64.infinity()
    for step in run {
      level += growth.model.rises[step] - warm_up[step] - leaked[step] / 2
      so_far += leaked[step]
      if so_far <= total / 4 { lowest_early = min(lowest_early, level) }
      if so_far >= total * 3 / 4 { lowest_late = min(lowest_late, level) }
    }

    // A run that leaked more has more to say.
    lift += total * (lowest_late - lowest_early)
  }

  lift > 0
}
