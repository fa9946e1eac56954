// The requests that are waiting. A transaction has at most one, and they are in order of age.

import sorted { SortedMap }
import ./lock_tree { Lock, LockTree, Rival }
import ./marks { Age }

data Request { lock: Lock, deadline: MonotonicTime? }

pub type Queue {
  requests: Map<Age, Request>,
  wanted: LockTree,
  by_deadline: SortedMap<(MonotonicTime, Age), ()>,
}

pub fn Queue.new() -> Queue {
  Queue { requests: Map(), wanted: LockTree(), by_deadline: SortedMap.new() }
}

// Returns the lock that a transaction is waiting for.
pub fn Queue.get(self, owner: Age) -> read Lock? { (try @requests.get(owner)).lock }

// Adds a request, in place of any that its owner has.
pub fn Queue.put(edit self, take lock: Lock, deadline: MonotonicTime?) {
  @remove(lock.owner)
  @wanted.put(lock)
  if deadline is some(time) { _ = @by_deadline.put((time, lock.owner), ()) }
  @requests[lock.owner] = Request { lock, deadline }
}

pub fn Queue.remove(edit self, owner: Age) {
  request = @requests.swap_remove(owner) else return
  @wanted.remove_all(owner)
  if request.deadline is some(time) { _ = @by_deadline.remove((time, owner)) }
}

// Returns the earliest deadline, and whose it is.
pub fn Queue.first_due(self) -> (MonotonicTime, Age)? { @by_deadline.first()?.key }

// Returns the transaction just ahead of a request: the youngest one that is older, and is waiting
// for a lock that conflicts with it.
pub fn Queue.rival_ahead(self, lock: Lock) -> Rival? {
  @wanted.youngest_rival(lock, older_than: lock.owner)
}
