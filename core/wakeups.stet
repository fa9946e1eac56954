// Says which waiting transactions are worth another look. Each one sleeps on a single transaction
// that is in its way, and can't be granted its lock until that one has given something up. So a
// release doesn't have to look at the whole queue.

import sorted { SortedMap }
import ./marks { Age }

pub type Wakeups {
  blocker_of: Map<Age, Age>,
  sleepers_on: Map<Age, Set<Age>>,
  awake: SortedMap<Age, ()>,
}

pub fn Wakeups.new() -> Wakeups {
  Wakeups { blocker_of: Map(), sleepers_on: Map(), awake: SortedMap.new() }
}

pub fn Wakeups.sleep(edit self, waiter: Age, blocker: Age) {
  @forget(waiter)
  @blocker_of[waiter] = blocker
  @sleepers_on.get_or_insert(blocker, Set()).add(waiter)
}

pub fn Wakeups.wake_sleepers_on(edit self, blocker: Age) {
  sleepers = @sleepers_on.swap_remove(blocker) else return
  for waiter in sleepers {
    @blocker_of.swap_remove(waiter)
    _ = @awake.put(waiter, ())
  }
}

// Removes and returns the oldest transaction that is awake.
pub fn Wakeups.next(edit self) -> Age? { @awake.pop_first()?.key }

// Forgets a transaction that has stopped waiting.
pub fn Wakeups.forget(edit self, waiter: Age) {
  _ = @awake.remove(waiter)
  blocker = @blocker_of.swap_remove(waiter) else return
  edit sleepers = @sleepers_on[blocker]
  sleepers.swap_remove(waiter)
  if sleepers.is_empty() { @sleepers_on.swap_remove(blocker) }
}
