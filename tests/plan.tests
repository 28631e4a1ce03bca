import leakfinder { Count, Plan, Reading, analyze }
import ./helpers { is_within, leak_in, minute, operations, soak, traffic, whole }

fn plan_for(counts: [List<Count>], retained: fn(F64, [F64]) -> F64) -> Plan? {
  leak_in(analyze(operations, soak(1, counts, 1e4, retained))).plan
}

// Each minute's counts when the plan is carried out.
fn follow(plan: Plan) -> List<List<Count>> {
  var counts = List<List<Count>>()
  for _ in 0..plan.rounds {
    for phase in plan.phases {
      rates = operations.map(name => {
        phase.mix.first_where(rate => rate.operation == name)?.per_minute else 0
      })

      for m in 0..plan.phase_length / 1m {
        counts.push(rates.map(rate => Count(whole(rate * F64(m + 1)) - whole(rate * F64(m)))))
      }
    }
  }

  counts
}

test "there's no plan once the culprit is known" {
  expect plan_for(traffic(1, 600), (_, done) => 2000 * done[2]) is none
}

test "each suspect runs without the others, beside the operations that were cleared" {
  var counts = traffic(1, 600)
  for edit row in counts { row[0] = 3 * row[2] }
  plan = plan_for(counts, (_, done) => 2000 * done[2]) else panic("two suspects remain")
  expect plan.phases.map(phase => phase.suspect) == ["browse", "checkout", none]
  expect plan.phases.map(phase => phase.mix.map(rate => rate.operation).join(" "))
    == ["browse search", "search checkout", "search"]
  expect is_within(plan.phases[0].mix[0].per_minute, 10, of: 150)
}

test "following the plan finds the culprit in a group" {
  guilty = each(0..3)
  cost = each(30.0, 3000.0)
  counts = traffic(each(0..3), 600).map(row => [3, 2, 1][..].map(part => Count(part * row[2])))
  plan = plan_for(counts, (_, done) => cost * done[guilty]) else panic("three suspects remain")

  leak = leak_in(analyze(operations, soak(2, follow(plan), 1e4, (_, done) => cost * done[guilty])))
  expect leak.culprits() is [culprit]
    and culprit.operations == [operations[guilty]]
    and culprit.standing == :confirmed
  expect leak.plan is none
}

test "following the plan exposes a timer that hid behind an unvarying load" {
  plan =
    plan_for(List.filled(600, [6, 2, 1]), (time, _) => 1e4 * time) else panic("all are suspect")
  leak = leak_in(analyze(operations, soak(2, follow(plan), 1e4, (time, _) => 1e4 * time)))
  expect leak.background.standing == :confirmed and leak.culprits().is_empty()
}

test "operations that the noise kept from being cleared are tried without the known culprit" {
  plan = plan_for(traffic(1, 600), (_, done) => 200 * done[2]) else panic("two suspects remain")
  expect plan.phases.map(phase => phase.mix.map(rate => rate.operation).join(" "))
    == ["browse", "search", ""]
}

// A count of handles, of which each call of the guilty operation leaves 50 open.
fn open_handles(counts: [List<Count>], guilty: Size) -> List<Reading> {
  var readings = List<Reading>(), open = 100
  for m, row in counts {
    open += 50 * row[guilty]
    readings.push(Reading { at: minute(m), level: open, counts: row })
  }

  readings
}

// The last two operations only run together, once in so many minutes.
fn rare_pair(every_minutes: Int) -> List<List<Count>> {
  List.filled_by(24 * every_minutes, m => {
    calls = if m % every_minutes == 3 { 1 } else { 0 }
    [m * 7 % 31, calls, calls]
  })
}

test "a suspect that ran every two hours gets to run in its phase" {
  plan = leak_in(analyze(operations, open_handles(rare_pair(120), 1))).plan else panic("two remain")
  expect plan.phases[0].mix.last() is some(rate)
    and rate.operation == "search"
    and rate.per_minute * F64(plan.phase_length / 1m) >= 1
}

test "following the plan finds the culprit, however rarely it ran" {
  guilty = each(1, 2)
  first = analyze(operations, open_handles(rare_pair(each(5, 30, 120, 1440)), guilty))
  plan = leak_in(first).plan else panic("two suspects remain")
  expect analyze(operations, open_handles(follow(plan), guilty)).verdict is :leak(leak)
    and leak.culprits() is [culprit]
    and culprit.operations == [operations[guilty]]
    and culprit.standing == :confirmed
}
