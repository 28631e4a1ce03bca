// Puts a report into words.

part of leakfinder

// A few lines for a test's log. `unit` names what the gauge counts, such as "bytes".
pub fn Report.summary(self, unit: Str) -> Text {
  var lines: List<Text> = [@verdict_text(unit)]
  if @budget is some(judged) { lines.append(@budget_lines(judged, unit)) }
  if @left_out > 0 {
    lines.push("Readings left out in blackouts: {@left_out.with_commas()}.")
  }

  lines.join("\n")
}

fn Report.verdict_text(self, unit: Str) -> Text {
  match @verdict {
    :steady => "No leak found: the floor is steady."
    :leveled_off => "No leak found: the floor rose and then leveled off."
    :filling => "Still rising, but slowing down as a cache does. A longer test would settle it."
    :undecided(doubt) => "Undecided: {doubt.explanation}."
    :leak(leak) => leak_lines(leak, unit).join("\n")
  }
}

fn Report.budget_lines(self, judged: Budget, unit: Str) -> List<Text> {
  outcome = match judged.outcome {
    :within => "Within"
    :unsettled(_) => "Unsettled against"
    :over => "Over"
  }

  var lines: List<Text> = ["{outcome} the budget of {in_full(judged.per_hour)} {unit} an hour."]
  least = amount(@range.least)
  if @range.most is some(most) {
    lines.push("The floor may be gaining from {least} to {amount(most)} {unit} an hour.")
  } else {
    lines.push(
      "The floor may be gaining {least} or more {unit} an hour: the readings give no most."
    )
  }

  if judged.outcome is :unsettled(some(time)) {
    lines.push("To settle it, let the last run go on for about {length(time)} more.")
  } else if judged.outcome is :unsettled(none) {
    lines.push("There's no estimate of how much longer to run.")
  }

  if @safe_time is some(time) {
    lines.push("At the most, peaks could reach the limit in {length(time)}.")
  }

  lines
}

fn leak_lines(leak: Leak, unit: Str) -> List<Text> {
  var lines: List<Text> = ["Leaking {amount(leak.per_hour)} {unit} an hour."]
  for suspect in leak.culprits() { lines.push("  {suspect_line(suspect, unit)}") }
  if leak.background.standing is :confirmed | :possible {
    lines.push("  {leak.background.standing}: time alone{best_fit(leak.background.share)}")
  }

  if leak.reached_limit { lines.push("The gauge reached its limit.") }
  if leak.forecast is some(left) {
    peaks = length(left.peaks_reach_limit)
    lines.push(
      "Peaks reach the limit in {peaks}, and the floor in {length(left.floor_reaches_limit)}."
    )
  }

  if leak.plan is some(next) {
    lines.push(
      "To narrow it down, run these mixes in turn for {length(next.phase_length)} each, {next.rounds} times over:"
    )
    for phase in next.phases { lines.push("  {mix_line(phase.mix)}") }
  }

  lines
}

fn suspect_line(suspect: Suspect, unit: Str) -> Text {
  names = suspect.operations.join(" or ")

  // A cost of zero would read as if a possible suspect had been cleared.
  if suspect.share == 0 { return "{suspect.standing}: {names}" }
  costs = suspect.costs.map(cost => amount(cost)).join(" or ")
  "{suspect.standing}: {names}, at {costs} {unit} a call{best_fit(suspect.share)}"
}

fn best_fit(share: F64) -> Text {
  if share == 0 { "" } else { " ({(share * 100).to_fixed(0)}% of the leak)" }
}

fn mix_line(mix: [Rate]) -> Text {
  if mix.is_empty() { return "nothing" }
  mix.map(rate => "{rate.operation} {amount(rate.per_minute)}/min").join(", ")
}

fn length(time: Duration) -> Text {
  minutes = time.float_seconds() / 60
  if time < 2h {
    "{amount(minutes)} min"
  } else if time < 48h {
    "{amount(minutes / 60)} h"
  } else {
    "{amount(minutes / 60 / 24)} days"
  }
}

// Rounds to three digits, since an estimate is seldom good for more.
fn amount(number: F64) -> Text {
  if number == 0 { return "0" }
  exponent = (number.log10().floor() - 2).to_int() else panic("a report's numbers are finite")
  digits =
    (number / F64.from_decimal(1, exponent)).round().to_int() else panic("it has three digits")
  in_full(F64.from_decimal(digits, exponent))
}

fn in_full(number: F64) -> Text {
  if number == number.floor() and number.to_int() is some(whole) {
    whole.with_commas()
  } else {
    number.without_exponent()
  }
}
