import leakfinder { Reading, analyze }
import random
import ./helpers { gauge, is_within, operations, passes, soak, traffic, whole, with_restart }

test "a leak far smaller than the garbage is found and measured" {
  seed = each(0..10)
  readings = soak(seed, traffic(seed, 1000), 1e5, (_, done) => 40 * done[2])
  expect analyze(operations, readings).verdict is :leak(leak)
    and is_within(leak.per_hour, 20, of: 40 * 50 * 60)
}

test "a noisy level floor is steady" {
  seed = each(0..20)
  expect analyze(operations, soak(seed, traffic(seed, 1000), 1e5, (_, _) => 0)).verdict is :steady
}

test "a floor that wanders at random isn't a leak" {
  var rng = random.new(each(0..20)), level = 1e6
  levels = List.filled_by(300, _ => {
    level += 100 * rng.normal()
    whole(level)
  })

  expect analyze([], gauge(levels)).verdict is not :leak(_)
}

test "handles that are never closed are a leak, with no cycles and no operations" {
  expect analyze([], gauge(List.filled_by(50, i => 20 + i))).verdict is :leak(leak)
    and is_within(leak.per_hour, 0.001, of: 60)
}

test "a gauge that never moves is steady" { expect analyze([], gauge([7; 20])).verdict is :steady }

test "too few low points are never called healthy" {
  expect analyze([], gauge(List.filled(each(0..5), 7))).verdict is :undecided(:too_few_low_points)
}

test "a long climb after a few level cycles isn't called healthy" {
  levels = List.filled_by(100, i => if i < 50 { i % 5 } else { i - 50 })
  expect analyze([], gauge(levels)).verdict is :undecided(:unfinished_cycle)
}

test "a long climb after a few falling cycles isn't called healthy" {
  levels = List.filled_by(200, i => if i < 100 { 1000 - i + 100 * (i % 5) } else { 9 * i })
  expect analyze([], gauge(levels)).verdict is :undecided(:unfinished_cycle)
}

test "a floor that climbs in even stairs is a leak" {
  stair = each(1, 1_048_576)
  expect analyze([], gauge(List.filled_by(1000, i => i / 100 * stair))).verdict is :leak(_)
}

test "a single major collection at the end isn't enough to call a gauge healthy" {
  levels = List.filled_by(62, i => 100_000 * (i % 3) + 1000 * (i % 60 / 3))
  expect analyze([], gauge(levels)).verdict is :undecided(:too_few_low_points)
}

test "a leak that ends in a crash isn't called healthy because start-up had a spike" {
  handles = List.filled_by(1000, i => if 10 < i < 30 { 5000 } else { 20 + i })
  expect analyze([], gauge(handles + [1])).verdict is :undecided(:too_few_low_points)
  expect analyze([], gauge(handles + [0])).verdict is :leak(_)
}

test "no start or ending lets a floor pass that rose until its last readings" {
  garbage = each(0, 1000)
  spike = each(0, 50_000)
  onset = each(0, 300, 500)
  levels = List.filled_by(600, i => {
    10_000 + 20 * max(0, i - onset) + garbage * (i % 5) + if 10 < i < 30 { spike } else { 0 }
  })

  ending = List.filled(each(1, 2, 4, 10, 50), each(0, 9000))
  expect not passes(analyze([], gauge(levels + ending)).verdict)
}

test "a floor that has been falling ever since its warm-up isn't said to be still rising" {
  levels = List.filled_by(400, i => 1_000_000 + 5000 * min(i, 60) - 500 * i)
  expect analyze([], gauge(levels)).verdict is :leveled_off
}

test "a floor that warms up and then keeps falling passes, however far it falls" {
  warm_up = each(20, 60, 150)
  fall = each(1, 30, 200, 500, 2000)
  garbage = each(0, 10_000)
  levels = List.filled_by(400, i => {
    1_000_000 + 5000 * min(i, warm_up) - fall * max(0, i - warm_up) + garbage * (i % 5)
  })

  expect passes(analyze([], gauge(levels)).verdict)
}

test "handles that stop being closed late in the test aren't called healthy" {
  levels = List.filled_by(700, i => 5 + i % 2) + List.filled_by(300, i => 5 + 100 * i)
  expect analyze([], gauge(levels)).verdict is :undecided(:unfinished_cycle)
}

test "a climb that dwarfs every cycle never passes, however long the gauge was level" {
  period = each(2, 5, 12)
  level = List.filled_by(each(300, 3000), i => 1000 + 10 * (i % period))
  runaway = level + List.filled_by(each(5, 20) * period, i => 1000 + 10 * i)
  expect not passes(analyze([], gauge(runaway)).verdict)
  expect not passes(with_restart(runaway, level)) and not passes(with_restart(level, runaway))
}

test "a gauge that sits idle at the end, as high as a cycle takes it, is steady" {
  levels = List.filled_by(900, i => 1000 * (i % 5)) + List.filled(100, 4000)
  expect analyze([], gauge(levels)).verdict is :steady
}

test "a climb that dwarfs every cycle doesn't pass after a falling floor either" {
  warm_up = each(0, 60)
  falling = List.filled_by(700, i => 100_000 + 5000 * min(i, warm_up) - 100 * i + 1000 * (i % 5))
  runaway = falling + List.filled_by(each(100, 200), i => falling[695] + 1000 * i)
  expect analyze([], gauge(runaway)).verdict is :undecided(_)
}
