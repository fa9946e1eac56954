// Finds the waiters that can be granted their locks, without looking at the whole queue. This only
// saves work: the rules are in arbiter.stet, which tells the waker of each change that it makes.
//
// Three things work together, and a waiter goes round them until it's granted:
// 1. It sleeps in `wakeups` on one obstacle, and can't be granted while that is there.
// 2. A call notes each lock that it drops, held or wanted, in `dropped`. At its end, it looks along
//    their paths and wakes those whose obstacle has cleared. It doesn't do so sooner, since a new
//    request may take a dropped one's place, and they'd all have been woken for nothing.
// 3. A waiter that is awake looks for another obstacle, where `checklists` says to. It goes back to
//    sleep on that, and if there is none, it's ready.

import ./checklists { Checklists }
import ./lock_tree { Lock, LockTree, conflict, mode_at, rules_out }
import ./marks { Age }
import ./modes { Access, Mode, are_compatible }
import ./obstacles { Place, blocks, has_blocker_at, is_blocked_at, needs }
import ./queue { Queue }
import ./requests { Request }
import ./resources { Resource }
import ./wakeups { Wakeups }

pub type Waker { pub readonly wakeups: Wakeups, dropped: List<Lock>, checklists: Checklists }

pub fn Waker.new() -> Waker {
  Waker { wakeups: Wakeups(), dropped: [], checklists: Checklists() }
}

// Notes a new request that was granted at once.
pub fn Waker.note_granted(edit self, request: Request) { @checklists.reopen_behind(request) }

// Notes a new request that has to wait, and puts it to sleep.
pub fn Waker.note_queued(edit self, request: Request, take obstacle: Place) {
  @wakeups.sleep(request.owner, obstacle)
  @checklists.reopen_behind(request)
  @checklists.add(request)
}

// Notes a request that left the queue without its locks.
pub fn Waker.note_withdrawn(edit self, request: Request) {
  @wakeups.forget(request.owner)
  @checklists.forget(request)
  @dropped.extend(request.locks)
}

pub fn Waker.note_released(edit self, take lock: Lock) { @dropped.push(lock) }

// Notes all of a transaction's locks, unless nobody is asleep who could be woken for them.
pub fn Waker.note_all_released(edit self, owner: Age, owned: Map<Resource, Access>) {
  claim identical(@wakeups, old @wakeups)
  claim every lock: Lock {
    if (old @dropped).has(lock)
        or (lock.owner == owner and owned.get(lock.resource) == lock.access) {
      @dropped.has(lock) or every who: Age { @wakeups.obstacle_of(who) is none }
    }
  }

  if not @wakeups.has_sleepers() { return }
  @dropped.append(owned.map((resource, access) => Lock { owner, resource, access }))
}

// Wakes those whose obstacle this call has cleared.
pub fn Waker.wake_cleared(edit self, held: LockTree, queue: Queue) {
  proved require every who: Age { @keeps_track_of(who, held, queue) }
  proved require no_waiter_holds_up_an_older(held, queue)
  claim every who: Age { @keeps_track_of(who, held, queue) }
  claim @dropped.is_empty() and woke_only_the_cleared(old @wakeups, @wakeups, held, queue)

  for lock in @dropped { wake_along(edit @wakeups, held, queue, lock) }
  @dropped = []
}

// Returns the oldest waiter that is awake and has nothing in its way, and forgets it. The older
// ones that were awake go back to sleep.
pub fn Waker.pop_ready(edit self, held: LockTree, queue: Queue) -> Age? {
  proved require every who: Age { @keeps_track_of(who, held, queue) }
  claim every who: Age { result == who or @keeps_track_of(who, held, queue) }
  claim identical(@dropped, old @dropped)
  claim if result is none {
    every who: Age { not @wakeups.is_awake(who) }
  }

  claim if result is some(waiter) {
    @has_forgotten(waiter)
      and @wakeups.awake_count() < (old @wakeups).awake_count()
      and queue.get(waiter) is some(request)
      and every wanted: Lock, other: Lock {
        not (request.has(wanted) and blocks(held, queue, other, wanted))
      }
  }

  while @wakeups.pop_awake() is some(waiter) {
    decreases @wakeups.awake_count()
    invariant every who: Age { @keeps_track_of(who, held, queue) }

    request = queue.get(waiter) else never
    obstacle = @checklists.next_obstacle(held, queue, request) else {
      @checklists.forget(request)
      return waiter
    }

    @wakeups.sleep(waiter, obstacle)
  }

  none
}

// Wakes those whose obstacle has cleared, now that a lock or a request has gone.
fn wake_along(edit wakeups: Wakeups, held: LockTree, queue: Queue, gone: Lock) {
  proved require sleepers_are_queued(wakeups, queue) and no_waiter_holds_up_an_older(held, queue)
  claim woke_only_the_cleared(old wakeups, wakeups, held, queue)
  claim every who: Age {
    if wakeups.obstacle_of(who) is some(obstacle)
        and rules_out(gone, obstacle.resource, obstacle.mode) {
      is_blocked_at(held, queue, who, obstacle.resource, obstacle.mode)
    }
  }

  if not wakeups.has_sleepers() { return }
  for depth in 0..gone.resource.size + 1 {
    invariant woke_only_the_cleared(old wakeups, wakeups, held, queue)

    freed = mode_at(depth, gone.resource, gone.access)
    for at, mode in Mode.all {
      invariant every who: Age {
        if wakeups.obstacle_of(who) is some(obstacle)
            and rules_out(gone, obstacle.resource, obstacle.mode)
            and (obstacle.resource.size < depth
              or (obstacle.resource.size == depth and Int(obstacle.mode) < at)) {
          is_blocked_at(held, queue, who, obstacle.resource, obstacle.mode)
        }
      }

      if not are_compatible(mode, freed) {
        wake_at(edit wakeups, held, queue, gone.resource[..depth], mode)
      }
    }
  }
}

// Wakes those who can now have a mode on a resource, oldest first. It stops at the first who can't,
// since whoever is in that one's way is in the way of the younger ones too.
fn wake_at(edit wakeups: Wakeups, held: LockTree, queue: Queue, resource: [Text], mode: Mode) {
  proved require sleepers_are_queued(wakeups, queue) and no_waiter_holds_up_an_older(held, queue)
  claim woke_only_the_cleared(old wakeups, wakeups, held, queue)
  claim every who: Age {
    if wakeups.sleeps_on(who, resource, mode) { is_blocked_at(held, queue, who, resource, mode) }
  }

  while wakeups.oldest_sleeper(resource, mode) is some(waiter) {
    decreases wakeups.asleep_count()

    if has_blocker_at(held, queue, waiter, resource, mode) { return }
    wakeups.wake(waiter)
  }
}

// The claims are written in these terms.

// No wakeup is lost: a waiter only sleeps on something that is in its way, or was just dropped. And
// only a waiter sleeps or is awake.
pub spec fn Waker.keeps_track_of(self, who: Age, held: LockTree, queue: Queue) -> Bool {
  request = queue.get(who) else return @has_forgotten(who)
  @wakeups.is_awake(who)
    or (@wakeups.obstacle_of(who) is some(obstacle)
      and needs(request, obstacle)
      and (is_blocked_at(held, queue, who, obstacle.resource, obstacle.mode)
        or any_rules_out(@dropped, obstacle.resource, obstacle.mode)))
}

pub spec fn Waker.has_forgotten(self, who: Age) -> Bool {
  not @wakeups.is_awake(who) and @wakeups.obstacle_of(who) is none
}

spec fn any_rules_out(locks: [Lock], node: [Text], mode: Mode) -> Bool {
  any lock: Lock { locks.has(lock) and rules_out(lock, node, mode) }
}

// Whether each sleeper has a request that needs the mode that it sleeps on.
spec fn sleepers_are_queued(wakeups: Wakeups, queue: Queue) -> Bool {
  every who: Age {
    if wakeups.obstacle_of(who) is some(obstacle) {
      queue.get(who) is some(request) and needs(request, obstacle)
    }
  }
}

// A younger holder in a waiter's way has been wounded, so it isn't waiting itself.
spec fn no_waiter_holds_up_an_older(held: LockTree, queue: Queue) -> Bool {
  every wanted: Lock, other: Lock {
    if queue.has(wanted) and held.has(other) and conflict(wanted, other) {
      other.owner < wanted.owner or queue.get(other.owner) is none
    }
  }
}

// Whether the only change is that some were woken, who have nobody in their way where they slept.
spec fn woke_only_the_cleared(
  before: Wakeups,
  after: Wakeups,
  held: LockTree,
  queue: Queue,
) -> Bool {
  every who: Age {
    after.treats_alike(before, who)
      or (after.is_awake(who)
        and after.obstacle_of(who) is none
        and before.obstacle_of(who) is some(obstacle)
        and not is_blocked_at(held, queue, who, obstacle.resource, obstacle.mode))
  }
}
