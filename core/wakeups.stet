// Says which waiting transactions are worth another look. Each one sleeps on a single obstacle, and
// can't be granted its lock until that has changed. So a release doesn't have to look at the whole
// queue.

import sorted { SortedMap }
import ./marks { Age }
import ./resources { Resource }

// A transaction that is in a waiter's way, and the resource where their paths conflict.
pub data Obstacle { blocker: Age, resource: Resource }

// A transaction that is awake, and the one that it slept on.
pub data Woken { waiter: Age, blocker: Age }

pub type Wakeups {
  obstacles: Map<Age, Obstacle>,
  sleepers: Map<Age, Map<Resource, Set<Age>>>,  // The same, by blocker and resource.
  awake: SortedMap<Age, Age>,                   // Each with the blocker that it slept on.
}
  claim @awake.is_valid()
  claim every waiter, _ in @obstacles { not @awake.has(waiter) }
  claim every waiter: Age, blocker: Age, node: Resource {
    is_listed(@sleepers, waiter, blocker, node)
      == (@obstacles.get(waiter) is some(obstacle)
        and obstacle.blocker == blocker
        and obstacle.resource == node)
  }

pub fn Wakeups.new() -> Wakeups {
  claim every who: Age { not result.is_awake(who) and result.obstacle_of(who) is none }

  Wakeups { obstacles: Map(), sleepers: Map(), awake: SortedMap.new() }
}

pub fn Wakeups.sleep(edit self, waiter: Age, take obstacle: Obstacle) {
  claim @obstacle_of(waiter) == old obstacle and not @is_awake(waiter)
  claim every who: Age { who == waiter or @treats_alike(old self, who) }
  claim @awake_count() <= (old self).awake_count()

  @forget(waiter)
  @sleepers
    .get_or_insert(obstacle.blocker, Map())
    .get_or_insert(obstacle.resource, Set())
    .add(waiter)
  @obstacles[waiter] = obstacle
}

// Wakes those who sleep on a transaction at one resource.
pub fn Wakeups.wake_at(edit self, blocker: Age, resource: [Text]) {
  claim every who: Age {
    if (old self).obstacle_of(who) is some(obstacle)
        and obstacle.blocker == blocker
        and obstacle.resource == resource {
      @is_awake(who) and @obstacle_of(who) is none
    } else {
      @treats_alike(old self, who)
    }
  }

  edit by_resource = @sleepers.get(blocker) else return
  waiters = by_resource.swap_remove(resource) else return
  if by_resource.is_empty() { @sleepers.swap_remove(blocker) }
  wake(waiters, blocker, edit @obstacles, edit @awake)
}

// Wakes those who sleep on a transaction anywhere.
pub fn Wakeups.wake_all(edit self, blocker: Age) {
  claim every who: Age {
    if (old self).obstacle_of(who) is some(obstacle) and obstacle.blocker == blocker {
      @is_awake(who) and @obstacle_of(who) is none
    } else {
      @treats_alike(old self, who)
    }
  }

  resources = (@sleepers.get(blocker) else return).keys()
  prove every who: Age {
    if @obstacle_of(who) is some(obstacle) and obstacle.blocker == blocker {
      is_listed(@sleepers, who, blocker, obstacle.resource) and resources.has(obstacle.resource)
    }
  }

  for at, resource in resources {
    invariant every who: Age {
      if (old self).obstacle_of(who) is some(obstacle)
          and obstacle.blocker == blocker
          and resources[..at].has(obstacle.resource) {
        @is_awake(who) and @obstacle_of(who) is none
      } else {
        @treats_alike(old self, who)
      }
    }

    @wake_at(blocker, resource)
  }
}

// Removes and returns the oldest transaction that is awake.
pub fn Wakeups.next(edit self) -> Woken? {
  claim if result is some(woken) {
    (old self).is_awake(woken.waiter) and not @is_awake(woken.waiter)
  }

  claim every who: Age {
    if result is none { not @is_awake(who) }
  }

  claim every who: Age { @obstacle_of(who) == (old self).obstacle_of(who) }
  claim every who: Age {
    result?.waiter == who or @is_awake(who) == (old self).is_awake(who)
  }

  claim if result is not none { @awake_count() < (old self).awake_count() }

  first = try @awake.pop_first()
  Woken { waiter: first.key, blocker: first.value }
}

// Forgets a transaction that has stopped waiting.
pub fn Wakeups.forget(edit self, waiter: Age) {
  claim @obstacle_of(waiter) is none and not @is_awake(waiter)
  claim every who: Age { who == waiter or @treats_alike(old self, who) }
  claim @awake_count() <= (old self).awake_count()

  _ = @awake.remove(waiter)
  obstacle = @obstacles.swap_remove(waiter) else return
  edit by_resource = @sleepers[obstacle.blocker]
  edit waiters = by_resource[obstacle.resource]
  waiters.swap_remove(waiter)
  if waiters.is_empty() { by_resource.swap_remove(obstacle.resource) }
  if by_resource.is_empty() { @sleepers.swap_remove(obstacle.blocker) }
}

fn wake(
  waiters: Set<Age>,
  blocker: Age,
  edit obstacles: Map<Age, Obstacle>,
  edit awake: SortedMap<Age, Age>,
) {
  proved require awake.is_valid()
  claim awake.is_valid()
  claim every who: Age { awake.has(who) == (waiters.has(who) or (old awake).has(who)) }
  claim every who: Age {
    obstacles.get(who) == if waiters.has(who) { none } else { (old obstacles).get(who) }
  }

  for waiter in waiters {
    obstacles.swap_remove(waiter)
    _ = awake.put(waiter, blocker)
  }
}

// The claims are written in these terms.

pub spec fn Wakeups.is_awake(self, waiter: Age) -> Bool { @awake.has(waiter) }

pub spec fn Wakeups.awake_count(self) -> Int { @awake.size }

pub spec fn Wakeups.obstacle_of(self, waiter: Age) -> Obstacle? { @obstacles.get(waiter) }

pub spec fn Wakeups.treats_alike(self, other: Wakeups, waiter: Age) -> Bool {
  @is_awake(waiter) == other.is_awake(waiter) and @obstacle_of(waiter) == other.obstacle_of(waiter)
}

spec fn is_listed(
  sleepers: Map<Age, Map<Resource, Set<Age>>>,
  waiter: Age,
  blocker: Age,
  node: Resource,
) -> Bool {
  sleepers.get(blocker) is some(by_resource)
    and by_resource.get(node) is some(waiters)
    and waiters.has(waiter)
}
