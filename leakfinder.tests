test amount {
  0         => "0"
  0.0012345 => "0.00123"
  1         => "1"
  999.6     => "1,000"
  5_254_321 => "5,250,000"
  2e19      => "20000000000000000000"
}

test length {
  0s  => "0 min"
  90s => "1.5 min"
  2h  => "2 h"
  60h => "2.5 days"
}

test "an undecided report says why" {
  expect analyze([], []).summary("bytes")
    == "Undecided: there are too few low points between restarts."
}

test "a summary names time when it's a suspect" {
  readings = List.filled_by(60, i => Reading { at: Moment.epoch() + 1m * i, level: i, counts: [4] })
  expect analyze(["open"], readings).summary("handles") == """
    Leaking 60 handles an hour.
      possible: open, at 0.25 handles a call (100% of the leak)
      possible: time alone
    To narrow it down, run these mixes in turn for 20 min each, 3 times over:
      open 4/min
      nothing
    """
}
