// The locks that a transaction asks for together.

import ./lock_tree { Lock, LockTree }
import ./marks { Age }
import ./modes { Access }
import ./resources { Resource }

// One of the locks in a list.
pub data Need { resource: Resource, access: Access }

// Its locks are in the order first named, with one for each resource.
pub type Request { pub readonly owner: Age, pub readonly locks: List<Lock> }
  claim every lock in @locks { @has(lock) }

pub fn Request.new(owner: Age, needs: [Need]) -> Request {
  claim result.owner == owner
  claim every node: Resource { result.get(node) == asked(needs, node) }

  var merged = Map<Resource, Access>()
  for at, need in needs {
    invariant every node: Resource { merged.get(node) == asked(needs[..at], node) }

    if merged.get(need.resource) != :exclusive { merged[need.resource] = need.access }
  }

  Request { owner, locks: merged.map((resource, access) => Lock { owner, resource, access }) }
}

pub fn Request.single(take lock: Lock) -> Request {
  claim result.locks == [old lock]
  claim every other: Lock { result.has(other) == (other == old lock) }

  Request { owner: lock.owner, locks: [lock] }
}

// Adds all of its locks to a tree.
pub fn Request.add_to(self, edit tree: LockTree) {
  claim every who: Age, node: Resource {
    tree.get(who, node) == held_after(old tree, who, node, if who == @owner { self } else { none })
  }

  claim tree.sets_no_more_aside(old tree)

  for at, lock in @locks {
    invariant every who: Age, node: Resource {
      tree.get(who, node) == (old tree).get(who, node)
        or (who == @owner and tree.get(who, node) == held_after(old tree, who, node, self))
    }

    invariant every done in @locks[..at] {
      tree.get(@owner, done.resource) == held_after(old tree, @owner, done.resource, self)
    }

    // Asking for less than one has doesn't give anything up.
    if tree.get(@owner, lock.resource) != :exclusive { tree.put(lock) }
  }
}

// The claims are written in these terms.

// What a list asks for on just this resource, which is exclusive if any of its mentions says so.
pub spec fn asked(needs: [Need], resource: Resource) -> Access? {
  if needs.has(Need { resource, access: :exclusive }) { return :exclusive }
  if needs.has(Need { resource, access: :shared }) { :shared } else { none }
}

// The lock that is asked for on just this resource.
pub spec fn Request.get(self, resource: [Text]) -> Access? { access_in(@locks, resource) }

pub spec fn Request.has(self, lock: Lock) -> Bool {
  lock.owner == @owner and @get(lock.resource) == lock.access
}

// What a transaction holds on a node once it has been granted a request, or none.
pub spec fn held_after(before: LockTree, who: Age, node: Resource, granted: Request?) -> Access? {
  had = before.get(who, node)
  if granted is some(request) and request.get(node) is some(access) and had != :exclusive {
    access
  } else {
    had
  }
}

spec fn access_in(locks: [Lock], resource: [Text]) -> Access? {
  locks.first_where(lock => lock.resource == resource)?.access
}
