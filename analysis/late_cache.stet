// Recognizes a rise that stopped well before its run ended. A cache that only begins to fill midway
// has no warm-up curve, and so fits as a leak.

import ./floor { Floor, many_cycles }
import ./growth { Growth }
import ./input { Reading }
import ./model { sum_at }
import ./outline { Outline }
import ./pace { Pace }
import ./runs { Run }

// The floor has to stay level for this many cycles, and for one of these parts of the run. The
// longer ones see past major collections that are far apart, and show up a slower cache.
const level_cycles = 8
const level_parts = [0.2, 0.25, 0.3, 0.4]

// The runs that some of the growth was measured in, though their floors have stopped rising.
pub fn filled_runs(growth: Growth, readings: [Reading], floors: [Floor]) -> Set<Run> {
  level = outline.find(floors, []).filter(each => not level_tails(each).is_empty())
  if level.is_empty() { return Set() }

  outlines = Map.of(level, each => (each.run, each))
  leaking = Pace(growth, readings, floors.map(each => each.run))
  warm_up = growth.model.rises_from(growth.fit, growth.warm_ups)

  var filled = Set<Run>()
  for own in growth.model.runs() {
    (first, last) = (growth.model.steps[own[0]], growth.model.steps[own[own.size - 1]])
    shape = outlines.get(first.run) else continue
    gained = sum_at(growth.model.rises, own) - sum_at(warm_up, own)
    if gained <= shape.scatter { continue }

    fitted = Span(shape, readings, leaking, first.from, last.to)
    for tail in level_tails(shape) {
      since = Span(shape, readings, leaking, first.run.start + tail.start, first.run.end - 1)
      usual = gained * since.seconds / fitted.seconds
      if tail.has_stopped(shape, usual, since.work_beside(fitted)) { filled.add(first.run) }
    }
  }

  filled
}

// The end of a run, from `start` in its trace: the lowest height in its first quarter and in its
// last, and how far apart those of all four quarters are.
data Tail { start: Size, first: Int, last: Int, spread: Int }

// The ends in which the floor stayed within its scatter for long enough.
fn level_tails(shape: Outline) -> List<Tail> {
  size = shape.trace.size()
  ages = shape.trace.clock()

  // A gauge that hardly ever dips is its own floor, and has no cycles to wait for.
  troughs = shape.trace.troughs
  latest = if troughs.size < many_cycles { size } else { troughs[troughs.size - level_cycles] }
  var tails = List<Tail>()
  for part in level_parts {
    start = min(latest, ages.partition_point(age => age < (1 - part) * shape.trace.seconds()))
    length = size - start
    if length < level_cycles { continue }

    lows = List.filled_by(4, i => {
      shape.trace.lowest(start + i * length / 4, start + (i + 1) * length / 4)
    })

    in_order = lows.sorted()
    spread = in_order[3] - in_order[0]
    if F64(spread) <= shape.scatter {
      tails.push(Tail { start, first: lows[0], last: lows[3], spread })
    }
  }

  tails
}

// A small leak stays within the scatter too. So the floor has to fall short of its earlier pace by
// more than that, or be far more level than the pace would have left it. `usual` is what it gained
// on average in as long a time, and `work` is how much of the earlier work still went on.
fn Tail.has_stopped(self, shape: Outline, usual: F64, work: F64) -> Bool {
  size = shape.trace.size()
  length = size - @start

  // It may have been faster just before, or since the middle. A cache that filled in the first half
  // says nothing about a leak after it.
  var earlier = usual
  for from in [max(size / 2, @start - length), size / 2] {
    if from >= @start { continue }
    risen = F64(@first - shape.trace.lowest(from, size)) - shape.scatter
    earlier = max(earlier, risen * F64(length) / F64(@start - from))
  }

  // The first and last quarters begin three quarters apart.
  expected = 0.75 * work * earlier
  expected - F64(max(0, @last - @first)) > shape.scatter
    or (work > 1.0 / 3 and F64(@spread) < expected / 4)
}

// What went on between two readings of a run: the time, what the fit says leaked, and the garbage
// that was collected, which shows the load even if no counts were given.
data Span { seconds: F64, leaked: F64, freed: F64 }

fn Span.new(shape: Outline, readings: [Reading], leaking: Pace, from: Size, to: Size) -> Span {
  Span {
    seconds: (readings[to].at - readings[from].at).float_seconds(),
    leaked: leaking.leaked_over(readings[from..=to]),
    freed: shape.freed[to - shape.run.start] - shape.freed[from - shape.run.start],
  }
}

// How busy this span was, as a part of how busy another was. It goes by whichever of the leak's
// operations and the whole load died down more.
fn Span.work_beside(self, other: Span) -> F64 {
  var part = 1.0
  for (own, usual) in [(@leaked, other.leaked), (@freed, other.freed)] {
    if usual > 0 and @seconds > 0 { part = min(part, own / usual * other.seconds / @seconds) }
  }

  part
}
