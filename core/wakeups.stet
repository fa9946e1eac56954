// Which waiters are awake, and which obstacle each of the others sleeps on. See waker.stet.

import sorted { SortedMap }
import ./marks { Age, Marks }
import ./modes { Mode }
import ./obstacles { Place }
import ./resources { Resource }

pub type Wakeups {
  obstacles: Map<Age, Place>,
  sleepers: Marks,  // The same, by obstacle.
  awake: SortedMap<Age, ()>,
}
  claim @awake.is_valid()
  claim every waiter, _ in @obstacles { not @awake.has(waiter) }
  claim every waiter: Age, node: Resource, mode: Mode {
    @sleepers.count(node, mode, waiter) == Int(@sleeps_on(waiter, node, mode))
  }

pub fn Wakeups.new() -> Wakeups {
  claim every who: Age { not result.is_awake(who) and result.obstacle_of(who) is none }

  Wakeups { obstacles: Map(), sleepers: Marks(), awake: SortedMap.new() }
}

pub fn Wakeups.sleep(edit self, waiter: Age, take obstacle: Place) {
  claim @obstacle_of(waiter) == old obstacle and not @is_awake(waiter)
  claim every who: Age { who == waiter or @treats_alike(old self, who) }
  claim @awake_count() <= (old self).awake_count()

  @forget(waiter)
  @sleepers.add(obstacle.resource, obstacle.mode, waiter)
  @obstacles[waiter] = obstacle
}

pub fn Wakeups.has_sleepers(self) -> Bool {
  claim result or every who: Age { @obstacle_of(who) is none }

  not @obstacles.is_empty()
}

// Returns the oldest of those who sleep until they can have a mode on a resource.
pub fn Wakeups.oldest_sleeper(self, resource: [Text], mode: Mode) -> Age? {
  claim if result is some(waiter) { @sleeps_on(waiter, resource, mode) }
  claim every who: Age {
    if @sleeps_on(who, resource, mode) { result is some(waiter) and waiter <= who }
  }

  @sleepers.oldest(resource, mode)
}

pub fn Wakeups.wake(edit self, waiter: Age) {
  claim @obstacle_of(waiter) is none and @is_awake(waiter)
  claim every who: Age { who == waiter or @treats_alike(old self, who) }
  claim @asleep_count()
    == (old self).asleep_count() - Int((old self).obstacle_of(waiter) is not none)

  @forget(waiter)
  _ = @awake.put(waiter, ())
}

// Removes and returns the oldest transaction that is awake.
pub fn Wakeups.pop_awake(edit self) -> Age? {
  claim if result is some(waiter) { (old self).is_awake(waiter) and not @is_awake(waiter) }
  claim every who: Age {
    if result is none { not @is_awake(who) }
  }

  claim every who: Age { @obstacle_of(who) == (old self).obstacle_of(who) }
  claim every who: Age { result == who or @is_awake(who) == (old self).is_awake(who) }
  claim if result is not none { @awake_count() < (old self).awake_count() }

  @awake.pop_first()?.key
}

// Forgets a transaction that has stopped waiting.
pub fn Wakeups.forget(edit self, waiter: Age) {
  claim @obstacle_of(waiter) is none and not @is_awake(waiter)
  claim every who: Age { who == waiter or @treats_alike(old self, who) }
  claim @awake_count() <= (old self).awake_count()

  _ = @awake.remove(waiter)
  obstacle = @obstacles.swap_remove(waiter) else return
  @sleepers.remove(obstacle.resource, obstacle.mode, waiter)
}

// The claims are written in these terms.

pub spec fn Wakeups.is_awake(self, waiter: Age) -> Bool { @awake.has(waiter) }

pub spec fn Wakeups.awake_count(self) -> Int { @awake.size }

pub spec fn Wakeups.asleep_count(self) -> Int { @obstacles.size }

pub spec fn Wakeups.obstacle_of(self, waiter: Age) -> Place? { @obstacles.get(waiter) }

pub spec fn Wakeups.sleeps_on(self, waiter: Age, node: [Text], mode: Mode) -> Bool {
  @obstacles.get(waiter) is some(obstacle) and obstacle.resource == node and obstacle.mode == mode
}

pub spec fn Wakeups.treats_alike(self, other: Wakeups, waiter: Age) -> Bool {
  @is_awake(waiter) == other.is_awake(waiter) and @obstacle_of(waiter) == other.obstacle_of(waiter)
}
