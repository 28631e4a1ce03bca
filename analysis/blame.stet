// Says which operations a leak is down to, and how sure that is.

import ./growth { Growth }
import ./least_squares { Weight }
import ./model { clear_evidence }

// An operation is cleared once it can't be behind this much of the leak.
const notable_share = 0.1

// From most to least suspect.
pub type Standing =
  // The leak can't be explained without it.
  | confirmed
  // It could be behind a tenth of the leak or more, but so could something else.
  | possible
  // It didn't run between the low points that showed the leak.
  | unmeasured
  // It's behind less than a tenth of the leak, if any.
  | cleared

// One operation, or several that always ran in the same proportion and so can't be told apart.
pub data Suspect {
  operations: List<Text>,
  // What each call leaves behind, for each of the operations in turn. If there are several, each
  // cost supposes that the others have none, so the costs mustn't be added.
  costs: List<Weight>,
  // Its part of the leak in the best fit, from 0 to 1.
  share: F64,
  standing: Standing,
}

// Growth that comes with time, whatever the operations do, such as a timer's.
pub data Background { share: F64, standing: Standing }

// One suspect for each group, in the same order.
pub fn suspects(growth: Growth, operations: [Text], groups: [List<Size>]) -> List<Suspect> {
  claim result.map(suspect => suspect.operations)
    == groups.map(group => group.map(operation => operations[operation]))
  claim every suspect in result { suspect.costs.size == suspect.operations.size }

  List.filled_by(groups.size, column => {
    leaked = leaked_by(growth, column)
    Suspect {
      operations: groups[column].map(operation => operations[operation]),
      costs: groups[column].map(operation => cost(leaked, growth.calls(operation))),
      share: leaked / growth.total(),
      standing: standing(growth, column),
    }
  })
}

pub fn background(growth: Growth) -> Background {
  time = growth.model.time()
  Background { share: leaked_by(growth, time) / growth.total(), standing: standing(growth, time) }
}

// Whether time alone is cleared, or some operation is confirmed.
pub fn points_to_operations(growth: Growth) -> Bool {
  standing(growth, growth.model.time()) is :cleared
    or growth.model.groups().any(column => growth.needs(column))
}

fn leaked_by(growth: Growth, column: Size) -> F64 {
  growth.fit.weights[column] * growth.model.total(column)
}

fn cost(leaked: F64, calls: F64) -> Weight {
  if calls > 0 { leaked / calls } else { 0 }
}

// A cost in the best fit says little when columns are alike, as any of them could have been given
// it. So this asks how much worse the fit gets without the column, and with a notable share on it.
fn standing(growth: Growth, column: Size) -> Standing {
  model = growth.model
  if model.total(column) == 0 { return :unmeasured }
  if growth.needs(column) { return :confirmed }

  all = model.sources() + growth.warm_ups
  least = notable_share * growth.total() / model.total(column)
  notable = model.fit_with_least(all, column, least, near: growth.full_fit.weights)
  if model.evidence(growth.full_fit, over: notable) > clear_evidence { :cleared } else { :possible }
}
