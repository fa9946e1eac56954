import system { FakeLog, FakeStdout }

test "both payments commit, and the report times out" {
  var stdout = FakeStdout.new()
  code = with Console = edit stdout, Log = FakeLog.new() { main() }
  expect code == 0
  expect stdout.out.utf8_lossy() == """
    rent asks to write ann
      rent is granted its lock
    refund asks to read bob
      refund is granted its lock
    refund upgrades to write bob
      refund is granted its lock
    report asks to read every account
    refund asks to write ann
    rent asks to write bob, which would deadlock
      refund must abort
    refund undoes its work and restarts
      rent is granted its lock
    refund asks to write ann again
    2s pass
      report timed out
    report gives up
    rent commits
      refund is granted its lock
    refund asks to write bob again
      refund is granted its lock
    refund commits

    """
}
