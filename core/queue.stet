// The requests that are waiting. A transaction has at most one, and they are in order of age.

import ./lock_tree { Lock, LockTree }
import ./marks { Age }

pub type Queue { requests: Map<Age, Lock>, wanted: LockTree }

pub fn Queue.new() -> Queue { Queue { requests: Map(), wanted: LockTree() } }

// Returns the lock that a transaction is waiting for.
pub fn Queue.get(self, owner: Age) -> read Lock? { @requests.get(owner) }

// Adds a request, in place of any that its owner has.
pub fn Queue.put(edit self, take lock: Lock) {
  @remove(lock.owner)
  @wanted.put(lock)
  @requests[lock.owner] = lock
}

pub fn Queue.remove(edit self, owner: Age) {
  @requests.swap_remove(owner)
  @wanted.remove_all(owner)
}

// Returns the transaction just ahead of a request: the youngest one that is older, and is waiting
// for a lock that conflicts with it.
pub fn Queue.rival_ahead(self, lock: Lock) -> Age? {
  @wanted.youngest_rival(lock, older_than: lock.owner)
}
