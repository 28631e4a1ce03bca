import system { FakeLog, FakeStdout }

test "the demo narrows the leak down to checkout" {
  var stdout = FakeStdout.new()
  code = with Console = edit stdout, Log = FakeLog.new() { main() }
  expect code == 0
  expect stdout.out.utf8_lossy() == """
    Leaking 5,290,000 bytes an hour.
      confirmed: add_to_cart or checkout, at 300 or 899 bytes a call (100% of the leak)
    Peaks reach the limit in 10 days, and the floor in 12.4 days.
    To narrow it down, run these mixes in turn for 2.3 h each, 3 times over:
      browse 814/min, add_to_cart 294/min
      browse 814/min, checkout 97.9/min
      browse 814/min

    After doing that:
    Leaking 1,770,000 bytes an hour.
      confirmed: checkout, at 900 bytes a call (100% of the leak)

    """
}
