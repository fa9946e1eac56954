import system { FakeStdout }

// Each load checks how many locks it was granted. One that turned quadratic would run out of time.
test "every load ends with 20,000 transactions" with Console = FakeStdout.new() {
  set_time_limit(120s)
  run_loads(20_000)
}
