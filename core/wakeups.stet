// Says which waiting transactions are worth another look. Each one sleeps on a single obstacle, and
// can't be granted its lock until that has changed. So a release doesn't have to look at the whole
// queue.

import sorted { SortedMap }
import ./marks { Age }
import ./resources { Resource }

// A transaction that is in a waiter's way, and the resource where their paths conflict.
pub data Obstacle { blocker: Age, resource: Resource }

pub type Wakeups {
  obstacles: Map<Age, Obstacle>,
  sleepers: Map<Age, Map<Resource, Set<Age>>>,  // The same, by blocker and resource.
  awake: SortedMap<Age, ()>,
}

pub fn Wakeups.new() -> Wakeups {
  Wakeups { obstacles: Map(), sleepers: Map(), awake: SortedMap.new() }
}

pub fn Wakeups.sleep(edit self, waiter: Age, take obstacle: Obstacle) {
  @forget(waiter)
  @sleepers
    .get_or_insert(obstacle.blocker, Map())
    .get_or_insert(obstacle.resource, Set())
    .add(waiter)
  @obstacles[waiter] = obstacle
}

// Wakes those who sleep on a transaction at one resource.
pub fn Wakeups.wake_at(edit self, blocker: Age, resource: [Text]) {
  edit by_resource = @sleepers.get(blocker) else return
  waiters = by_resource.swap_remove(resource) else return
  if by_resource.is_empty() { @sleepers.swap_remove(blocker) }
  @wake(waiters)
}

// Wakes those who sleep on a transaction anywhere.
pub fn Wakeups.wake_all(edit self, blocker: Age) {
  by_resource = @sleepers.swap_remove(blocker) else return
  for _, waiters in by_resource { @wake(waiters) }
}

// Removes and returns the oldest transaction that is awake.
pub fn Wakeups.next(edit self) -> Age? { @awake.pop_first()?.key }

// Forgets a transaction that has stopped waiting.
pub fn Wakeups.forget(edit self, waiter: Age) {
  _ = @awake.remove(waiter)
  obstacle = @obstacles.swap_remove(waiter) else return
  edit by_resource = @sleepers[obstacle.blocker]
  edit waiters = by_resource[obstacle.resource]
  waiters.swap_remove(waiter)
  if waiters.is_empty() { by_resource.swap_remove(obstacle.resource) }
  if by_resource.is_empty() { @sleepers.swap_remove(obstacle.blocker) }
}

fn Wakeups.wake(edit self, waiters: Set<Age>) {
  for waiter in waiters {
    @obstacles.swap_remove(waiter)
    _ = @awake.put(waiter, ())
  }
}
