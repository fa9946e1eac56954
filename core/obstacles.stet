// What is in a request's way: a conflicting lock that is held, or that someone older waits for.

import ./lock_tree { Lock, LockTree, conflict, mode_at, mode_on, rules_out }
import ./marks { Age }
import ./modes { Mode }
import ./queue { Queue }
import ./requests { Request }
import ./resources { Resource }

// A resource on the path of one of a request's locks, and the mode that the lock takes there. An
// obstacle is a place where someone is in the request's way.
pub data Place { resource: Resource, mode: Mode }

// Checks a request in full, and returns one of its obstacles. It can be granted if there is none.
pub fn find_obstacle(held: LockTree, queue: Queue, request: Request) -> Place? {
  claim if result is none {
    every wanted: Lock, other: Lock {
      not (request.has(wanted) and blocks(held, queue, other, wanted))
    }
  }

  claim if result is some(obstacle) { is_obstacle(held, queue, obstacle, request) }

  for lock in request.locks {
    rival = (queue.rival_ahead(lock) else held.youngest_rival(lock)) else continue
    return Place {
      resource: lock.resource[..rival.depth],
      mode: mode_at(rival.depth, lock.resource, lock.access),
    }
  }

  none
}

// Whether anyone is in a transaction's way at one place.
pub fn has_blocker_at(held: LockTree, queue: Queue, asker: Age, node: [Text], mode: Mode) -> Bool {
  claim result == is_blocked_at(held, queue, asker, node, mode)

  queue.has_rival_ahead_at(asker, node, mode)
    or held.youngest_rival_at(asker, node, mode) is not none
}

// The claims are written in these terms.

// A request waits for a conflicting lock that is held, or that an older transaction is waiting for.
pub spec fn blocks(held: LockTree, queue: Queue, other: Lock, wanted: Lock) -> Bool {
  conflict(wanted, other) and is_ahead_of(held, queue, other, wanted.owner)
}

// Whether a lock is another transaction's, which holds it, or is older and is waiting for it.
pub spec fn is_ahead_of(held: LockTree, queue: Queue, other: Lock, who: Age) -> Bool {
  other.owner != who and (held.has(other) or (queue.has(other) and other.owner < who))
}

// Whether a lock that is ahead of a transaction keeps it from having a mode on a node.
pub spec fn is_blocked_at(
  held: LockTree,
  queue: Queue,
  who: Age,
  node: [Text],
  mode: Mode,
) -> Bool {
  any other: Lock {
    is_ahead_of(held, queue, other, who) and rules_out(other, node, mode)
  }
}

// Whether a place is one of a request's, and someone is in its way there.
pub spec fn is_obstacle(held: LockTree, queue: Queue, place: Place, request: Request) -> Bool {
  needs(request, place) and is_blocked_at(held, queue, request.owner, place.resource, place.mode)
}

// Whether one of a request's locks takes a place's mode on its resource.
pub spec fn needs(request: Request, place: Place) -> Bool {
  any lock: Lock {
    request.has(lock) and mode_on(lock.resource, lock.access, place.resource) == place.mode
  }
}
