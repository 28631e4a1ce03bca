// Designs a workload that would separate the remaining suspects.

import math
import ./blame { Standing, Suspect }
import ./floor { Floor }
import ./forecast
import ./groups { are_disjoint }
import ./growth { Growth }
import ./input { Count, Reading }

// A phase that came only once, at the start, could be taken for warm-up.
const rounds = 3

// A phase has room for this many low points, even if its lighter load makes cycles a little longer.
const cycles_per_phase = 20

// In a phase, the leak would lift the floor by this many times its largest chance fall.
const rise_over_jitter = 3

// A suspect runs at least this often in its phase, since one or two calls would look like set-up.
const least_calls = 5

pub data Rate { operation: Text, per_minute: F64 }

// The mix has each operation to run, at its average rate in the first test. `suspect` is the one
// that the phase tries, which runs faster than that if it was rare. It's none in the last phase,
// which shows what leaks without any of them.
pub data Phase { suspect: Text?, mix: List<Rate> }

// Run the phases in turn, `rounds` times over and without a restart, and analyze the new readings.
pub data Plan { phases: List<Phase>, phase_length: Duration, rounds: Int }

// What becomes of an operation in the plan.
type Role =
  // It has a phase of its own, and is left out of the others.
  | tried
  // It's cleared, so it runs throughout and keeps the load realistic.
  | kept
  // It never ran, or it's known to leak and would only add noise.
  | dropped

table role(standing: Standing, is_alone: Bool) -> Role {
  :cleared   | _    => :kept
  :confirmed | true => :dropped
  _          | _    => :tried
}

// Each operation's role, given one suspect for each group.
fn roles(suspects: [Suspect], groups: [List<Size>], operation_count: Size) -> List<Role> {
  require suspects.size == groups.size
  claim result.size == operation_count
  claim every operation, given in result {
    if given == :kept {
      any at in 0..groups.size {
        groups[at].has(operation) and suspects[at].standing == :cleared
      }
    }
  }

  claim if are_disjoint(groups) {
    every at, group in groups {
      every operation in group {
        if operation < operation_count {
          result[operation] == role(suspects[at].standing, group.size == 1)
        }
      }
    }
  }

  List.filled_by(operation_count, operation => {
    at = groups.find_where(group => group.has(operation)) else return :dropped
    role(suspects[at].standing, groups[at].size == 1)
  })
}

// Whether a suspect's operations still have to be told from each other, or from the rest.
spec fn is_unsettled(suspect: Suspect) -> Bool {
  suspect.standing is :possible | :unmeasured
    or (suspect.standing is :confirmed and suspect.operations.size > 1)
}

// Whether each operation of an unsettled suspect has a phase, where all else that runs is cleared.
pub spec fn separates(plan: Plan?, suspects: [Suspect]) -> Bool {
  every suspect in suspects {
    every name in suspect.operations {
      if is_unsettled(suspect) { has_phase(plan, name, suspects) }
    }
  }
}

spec fn has_phase(plan: Plan?, name: Text, suspects: [Suspect]) -> Bool {
  plan is some(found) and any phase in found.phases {
    (any rate in phase.mix { rate.operation == name }) and every rate in phase.mix {
      rate.operation == name or is_cleared(rate.operation, suspects)
    }
  }
}

spec fn is_cleared(name: Text, suspects: [Suspect]) -> Bool {
  any suspect in suspects {
    suspect.standing is :cleared and suspect.operations.has(name)
  }
}

pub proof fn order_is_ignored(plan: Plan?, suspects: [Suspect], ranked: [Suspect]) {
  require separates(plan, suspects), is_permutation(ranked, suspects)
  claim separates(plan, ranked)
}

// There's one suspect for each group. Returns none if there's nothing left to separate.
pub fn separating(
  operations: [Text],
  suspects: [Suspect],
  groups: [List<Size>],
  per_minute: [F64],
  background: Standing,
  phase_length: Duration,
) -> Plan? {
  proved require are_disjoint(groups)
  proved require every group in groups {
    every operation in group { operation < operations.size }
  }

  proved require suspects.map(suspect => suspect.operations)
    == groups.map(group => group.map(operation => operations[operation]))
  claim separates(result, suspects)

  given = roles(suspects, groups, operations.size)
  plan = design(operations, given, per_minute, background, phase_length)
  prove every at in 0..given.size {
    if given[at] == :kept { is_cleared(operations[at], suspects) }
  }

  plan
}

// Returns none if there's nothing left to separate. There's one role for each operation.
fn design(
  operations: [Text],
  roles: [Role],
  per_minute: [F64],
  background: Standing,
  phase_length: Duration,
) -> Plan? {
  require roles.size == operations.size
  claim (result is none) == (not roles.has(:tried) and background != :possible)

  // Each remaining suspect runs in some phase that has no other.
  claim every suspect in 0..roles.size {
    if roles[suspect] == :tried {
      result is some(plan)
        and any phase in plan.phases { runs_beside_kept(phase.mix, operations, roles, suspect) }
    }
  }

  if not roles.has(:tried) and background != :possible { return none }

  least_rate = least_calls / (phase_length.float_seconds() / 60)
  rates = List.filled_by(roles.size, at => {
    if roles[at] == :tried { max(per_minute[at], least_rate) } else { per_minute[at] }
  })

  var phases = List<Phase>()
  for operation in 0..roles.size {
    if roles[operation] != :tried { continue }
    phases.push(Phase {
      suspect: operations[operation],
      mix: mix(operations, roles, rates, operation),
    })
  }

  phases.push(Phase { suspect: none, mix: mix(operations, roles, rates, none) })
  Plan { phases, phase_length, rounds }
}

spec fn runs_beside_kept(mix: [Rate], operations: [Text], roles: [Role], suspect: Int) -> Bool {
  (any rate in mix { rate.operation == operations[suspect] }) and every rate in mix {
    any at in 0..roles.size {
      rate.operation == operations[at] and (at == suspect or roles[at] == :kept)
    }
  }
}

fn mix(operations: [Text], roles: [Role], per_minute: [F64], suspect: Size?) -> List<Rate> {
  require roles.size == operations.size
  claim if suspect is some(at) and at < roles.size {
    runs_beside_kept(result, operations, roles, at)
  }

  var rates = List<Rate>()
  for operation in 0..roles.size {
    if roles[operation] == :kept or operation == suspect {
      rates.push(Rate { operation: operations[operation], per_minute: per_minute[operation] })
    }
  }

  rates
}

// Each operation's average rate, given its counts over some seconds.
pub fn rates_per_minute(counts: [List<Count>], seconds: F64) -> List<F64> {
  counts.map(own => math.sum_of(own, count => F64(count)) / seconds * 60)
}

// Long enough for a suspect that's behind the whole leak to show it, in whole minutes.
pub fn phase_length(
  growth: Growth,
  per_second: F64,
  readings: [Reading],
  floors: [Floor],
) -> Duration {
  gaps = floors.sum(floor => floor.low_points.size - 1)
  seconds = math.sum_of(floors, floor => {
    (readings[floor.last_low()].at - readings[floor.low_points[0]].at).float_seconds()
  })

  for_cycles = cycles_per_phase * seconds / F64(gaps)

  // Levels are whole numbers, so even a floor that never falls is uncertain by 1.
  for_rise = rise_over_jitter * (growth.model.jitter() + 1) / per_second
  forecast.duration(max(for_cycles, for_rise)).round_up(1m)
}
