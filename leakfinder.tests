test amount {
  0         => "0"
  0.0012345 => "0.00123"
  1         => "1"
  999.6     => "1,000"
  5_254_321 => "5,250,000"
  2e19      => "20000000000000000000"
}

test length {
  0s  => "0 min"
  90s => "1.5 min"
  2h  => "2 h"
  60h => "2.5 days"
}

test "an undecided report says why" {
  expect analyze([], []).summary("bytes")
    == "Undecided: there are too few low points between restarts."
}

test "a summary names time when it's a suspect" {
  readings = List.filled_by(60, i => Reading { at: Moment.epoch() + 1m * i, level: i, counts: [4] })
  expect analyze(["open"], readings).summary("handles") == """
    Leaking 60 handles an hour.
      possible: open, at 0.25 handles a call (100% of the leak)
      possible: time alone
    To narrow it down, run these mixes in turn for 20 min each, 3 times over:
      open 4/min
      nothing
    """
}

test "a summary with a budget adds the outcome, the range and the times" {
  readings = List.filled_by(121, i => Reading { at: Moment.epoch() + 1m * i, level: 7, counts: [] })
  report = analyze([], readings, limit: 31)
  expect report.with_budget(12_345).summary("handles") == """
    No leak found: the floor is steady.
    Within the budget of 12,345 handles an hour.
    The floor may be gaining from 0 to 1 handles an hour.
    At the most, peaks could reach the limit in 24 h.
    """
  expect report.with_budget(0.5).summary("handles") == """
    No leak found: the floor is steady.
    Unsettled against the budget of 0.5 handles an hour.
    The floor may be gaining from 0 to 1 handles an hour.
    To settle it, let the last run go on for about 4 h more.
    At the most, peaks could reach the limit in 24 h.
    """
}

test "a summary says when a leak is over its budget" {
  readings = List.filled_by(121, i => Reading { at: Moment.epoch() + 1m * i, level: i, counts: [] })
  expect analyze([], readings).with_budget(10).summary("handles") == """
    Leaking 60 handles an hour.
      confirmed: time alone (100% of the leak)
    Over the budget of 10 handles an hour.
    The floor may be gaining from 58 to 62 handles an hour.
    """
}

test "a summary says when there's no most and no estimate" {
  expect analyze([], []).with_budget(100).summary("bytes") == """
    Undecided: there are too few low points between restarts.
    Unsettled against the budget of 100 bytes an hour.
    The floor may be gaining 0 or more bytes an hour: the readings give no most.
    There's no estimate of how much longer to run.
    """
}
