test "a blocker wakes only its own sleepers, oldest first" {
  var wakeups = Wakeups()
  for (waiter, blocker) in [(5, 1), (4, 2), (3, 1)] { wakeups.sleep(waiter, blocker) }
  expect wakeups.next() is none
  wakeups.wake_sleepers_on(1)
  expect wakeups.next() == 3 and wakeups.next() == 5 and wakeups.next() is none
}

test "nothing is kept of a waiter that was forgotten, asleep or awake" {
  var wakeups = Wakeups()
  wakeups.sleep(3, 1)
  wakeups.sleep(4, 2)
  wakeups.wake_sleepers_on(1)
  wakeups.forget(3)
  wakeups.forget(4)
  expect wakeups.next() is none and wakeups.blocker_of.is_empty() and wakeups.sleepers_on.is_empty()
}
