import system { FakeLog, FakeStdout }

test "a bad order is skipped, and the whole batch can still be abandoned" {
  var stdout = FakeStdout.new()
  code = with Console = edit stdout, Log = FakeLog.new() { main() }
  expect code == 0
  expect stdout.out.utf8_lossy() == """
    Skipped an order for "some glue".
    Abandoning this batch would free 496 bytes:
      Ann | 2 bolts | 10 nuts
      Bo | 1 hinge
      Di | 3 hooks
    After the rollback:
      Ann | 2 bolts | 10 nuts

    """
}
