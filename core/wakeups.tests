fn three_sleepers() -> Wakeups {
  var wakeups = Wakeups()
  for (waiter, name) in [(5, "a"), (4, "a"), (3, "b")] {
    wakeups.sleep(waiter, Place { resource: [name], mode: :shared })
  }

  wakeups
}

test "an obstacle has only its own sleepers, oldest first" {
  var wakeups = three_sleepers()
  expect wakeups.oldest_sleeper(["a"], :exclusive) is none
  expect wakeups.oldest_sleeper(["a"], :shared) == 4
  wakeups.wake(4)
  expect wakeups.oldest_sleeper(["a"], :shared) == 5
}

test "just those who were woken are looked at, oldest first" {
  var wakeups = three_sleepers()
  expect wakeups.pop_awake() is none
  for waiter in [5, 3] { wakeups.wake(waiter) }
  expect wakeups.pop_awake() == 3
  expect wakeups.pop_awake() == 5 and wakeups.pop_awake() is none
}

test "nothing is kept of a waiter that was forgotten, asleep or awake" {
  var wakeups = three_sleepers()
  wakeups.wake(4)
  for waiter in 3..=5 { wakeups.forget(waiter) }
  expect wakeups.pop_awake() is none and wakeups == Wakeups()
}
