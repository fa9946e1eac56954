// The rules: who gets a lock, who waits and who must abort.
//
// A request is granted whole, with the intention locks on its ancestors, or not at all. So one that
// waits holds nothing new, and there is nothing to undo if it's given up.

import ./lock_tree { Lock, LockTree }
import ./marks { Age }
import ./queue { Queue }
import ./wakeups { Obstacle, Wakeups }

pub type Notice = granted(Age) | timed_out(Age) | must_abort(Age)

pub type Arbiter {
  pub readonly held: LockTree,
  pub readonly queue: Queue,
  pub readonly wounded: Set<Age>,
  wakeups: Wakeups,
}

pub fn Arbiter.new() -> Arbiter {
  Arbiter { held: LockTree(), queue: Queue(), wounded: Set(), wakeups: Wakeups() }
}

// Grants a lock, or else queues the request and wounds the younger holders in its way. Its owner
// mustn't be waiting or wounded.
pub fn Arbiter.request(
  edit self,
  take lock: Lock,
  deadline: MonotonicTime?,
  now: MonotonicTime,
  edit notices: List<Notice>,
) {
  obstacle = @obstacle(lock) else {
    @grant(lock, edit notices)
    return
  }

  // Nobody is wounded for a request that won't wait, since it couldn't gain by that.
  if deadline is some(time) and time <= now {
    notices.push(:timed_out(lock.owner))
    return
  }

  @wakeups.sleep(lock.owner, obstacle)
  @wound_younger_rivals(lock, edit notices)
  @queue.put(lock, deadline)
}

pub fn Arbiter.release(edit self, owner: Age, resource: [Text]) {
  access = @held.get(owner, resource) else return
  @held.remove(owner, resource)
  @wake_along(Lock { owner, resource, access })
}

// Drops a transaction's request and all of its locks, which heals any wound.
pub fn Arbiter.release_all(edit self, owner: Age) {
  @withdraw(owner)
  @held.remove_all(owner)
  @wounded.swap_remove(owner)
  @wakeups.wake_all(owner)
}

// Drops a transaction's request, if it has one.
pub fn Arbiter.withdraw(edit self, owner: Age) {
  lock = copy @queue.get(owner) else return
  @queue.remove(owner)
  @wakeups.forget(owner)
  @wake_along(lock)
}

// Drops each request whose deadline has come, earliest first.
pub fn Arbiter.expire(edit self, now: MonotonicTime, edit notices: List<Notice>) {
  while @queue.first_due() is some((deadline, waiter)) and deadline <= now {
    @withdraw(waiter)
    notices.push(:timed_out(waiter))
  }
}

// Grants each waiting request that has nothing in its way any more, oldest first.
pub fn Arbiter.grant_ready(edit self, edit notices: List<Notice>) {
  while @wakeups.next() is some(waiter) {
    lock = copy @queue.get(waiter) else panic("only a waiting transaction is woken")
    if @obstacle(lock) is some(obstacle) {
      @wakeups.sleep(waiter, obstacle)
    } else {
      // Whoever sleeps on this request is just as blocked by the lock, so it can sleep on.
      @queue.remove(waiter)
      @grant(lock, edit notices)
    }
  }
}

// Returns a transaction that is in a request's way. The one just ahead in the queue comes first, so
// that a long line for one resource forms a chain, and each release wakes only the next in it.
fn Arbiter.obstacle(self, lock: Lock) -> Obstacle? {
  rival = try (@queue.rival_ahead(lock) else @held.youngest_rival(lock))
  Obstacle { blocker: rival.owner, resource: lock.resource[..rival.depth] }
}

// Wakes those who may have been waiting for a lock or a request that has gone. Where its owner
// still holds the same mode, nothing has changed for them.
fn Arbiter.wake_along(edit self, gone: Lock) {
  for depth in 0..gone.resource.size + 1 {
    if not @held.has_mark_of(gone, depth) { @wakeups.wake_at(gone.owner, gone.resource[..depth]) }
  }
}

// A request only has to do this once. While it waits, no younger one can get a lock in its way.
fn Arbiter.wound_younger_rivals(edit self, lock: Lock, edit notices: List<Notice>) {
  var limit: Age? = none
  while @held.youngest_rival(lock, older_than: limit)?.owner is some(rival) and rival > lock.owner {
    limit = rival
    if @wounded.has(rival) { continue }

    // It keeps its locks, but stops waiting, so that no cycle of waits can pass through it.
    @withdraw(rival)
    @wounded.add(rival)
    notices.push(:must_abort(rival))
  }
}

fn Arbiter.grant(edit self, lock: Lock, edit notices: List<Notice>) {
  // Asking for less than one has doesn't give anything up.
  if @held.get(lock.owner, lock.resource) != :exclusive { @held.put(lock) }
  notices.push(:granted(lock.owner))
}
