fn three_sleepers() -> Wakeups {
  var wakeups = Wakeups()
  for (waiter, blocker, name) in [(5, 1, "a"), (4, 2, "a"), (3, 1, "b")] {
    wakeups.sleep(waiter, Obstacle { blocker, resource: [name] })
  }

  wakeups
}

test "a blocker wakes only its own sleepers, oldest first" {
  var wakeups = three_sleepers()
  expect wakeups.next() is none
  wakeups.wake_all(1)
  expect wakeups.next() == Woken { waiter: 3, blocker: 1 }
  expect wakeups.next() == Woken { waiter: 5, blocker: 1 } and wakeups.next() is none
}

test "a change at one resource wakes only those who sleep there" {
  var wakeups = three_sleepers()
  wakeups.wake_at(1, ["a"])
  expect wakeups.next() == Woken { waiter: 5, blocker: 1 } and wakeups.next() is none
}

test "nothing is kept of a waiter that was forgotten, asleep or awake" {
  var wakeups = three_sleepers()
  wakeups.wake_at(2, ["a"])
  for waiter in 3..=5 { wakeups.forget(waiter) }
  expect wakeups.next() is none and wakeups.obstacles.is_empty() and wakeups.sleepers.is_empty()
}
