// The requests that are waiting. A transaction has at most one, and they are in order of age.

import sorted { SortedMap }
import ./lock_tree { Lock, LockTree, Rival, collide_at, conflict, mode_on, rules_out }
import ./marks { Age, ages_within }
import ./modes { Mode }
import ./requests { Request }
import ./resources { Resource }

data Entry { request: Request, deadline: MonotonicTime? }

pub type Queue {
  requests: Map<Age, Entry>,
  wanted: LockTree,
  by_deadline: SortedMap<(MonotonicTime, Age), ()>,
}
  claim every owner, entry in @requests { entry.request.owner == owner }
  claim every lock: Lock {
    @wanted.has(lock) == (@requests.get(lock.owner) is some(entry) and entry.request.has(lock))
  }
  claim @by_deadline.is_valid()
  claim every owner, entry in @requests {
    if entry.deadline is some(time) { @by_deadline.has((time, owner)) }
  }
  claim every due in @by_deadline.entries() {
    @requests.get(due.key.1) is some(entry) and entry.deadline == due.key.0
  }

pub fn Queue.new() -> Queue {
  claim every who: Age { result.get(who) is none }

  Queue { requests: Map(), wanted: LockTree(), by_deadline: SortedMap.new() }
}

// Returns what a transaction is waiting for.
pub fn Queue.get(self, owner: Age) -> read Request? {
  claim if result is some(request) { request.owner == owner }

  (try @requests.get(owner)).request
}

// Adds a request, in place of any that its owner has.
pub fn Queue.put(edit self, request: Request, deadline: MonotonicTime?) {
  claim @get(request.owner) == request and @deadline(request.owner) == deadline
  claim every who: Age {
    who == request.owner
      or (@get(who) == (old self).get(who) and @deadline(who) == (old self).deadline(who))
  }

  @remove(request.owner)
  prove every node: Resource {
    if @wanted.get(request.owner, node) is some(access) {
      @wanted.has(Lock { owner: request.owner, resource: node, access })
    }
  }

  prove every node: Resource { @wanted.get(request.owner, node) is none }
  request.add_to(edit @wanted)
  prove every node: Resource { @wanted.get(request.owner, node) == request.get(node) }
  if deadline is some(time) { _ = @by_deadline.put((time, request.owner), ()) }
  @requests[request.owner] = Entry { request, deadline }
}

// Removes and returns a transaction's request, if it has one.
pub fn Queue.remove(edit self, owner: Age) -> ignorable Request? {
  claim result == (old self).get(owner) and @get(owner) is none
  claim @size() == (old self).size() - Int((old self).get(owner) is not none)
  claim every who: Age {
    who == owner
      or (@get(who) == (old self).get(who) and @deadline(who) == (old self).deadline(who))
  }

  entry = try @requests.swap_remove(owner)
  @wanted.remove_all(owner)
  if entry.deadline is some(time) { _ = @by_deadline.remove((time, owner)) }
  entry.request
}

// Returns the earliest deadline, and whose it is.
pub fn Queue.first_due(self) -> (MonotonicTime, Age)? {
  claim if result is some((time, owner)) { @get(owner) is not none and @deadline(owner) == time }
  claim every who: Age {
    if @deadline(who) is some(time) { result is some((first, _)) and first <= time }
  }

  @by_deadline.first()?.key
}

// Returns the transaction just ahead of a request: the youngest one that is older, and is waiting
// for a lock that conflicts with it.
pub fn Queue.rival_ahead(self, lock: Lock) -> Rival? {
  claim if result is some(rival) {
    rival.depth <= lock.resource.size and rival.owner < lock.owner and any other: Lock {
      @has(other)
        and other.owner == rival.owner
        and collide_at(lock, other, lock.resource[..rival.depth])
    }
  }

  claim every other: Lock {
    if @has(other) and other.owner < lock.owner and conflict(lock, other) { result is not none }
  }

  @wanted.youngest_rival(lock, older_than: lock.owner)
}

// Returns all of the older transactions that are waiting for a lock that conflicts with this one.
pub fn Queue.rivals_ahead(self, lock: Lock) -> List<Age> {
  claim every who: Age {
    result.has(who)
      == (who < lock.owner
        and any other: Lock { @has(other) and other.owner == who and conflict(lock, other) })
  }

  @wanted.rivals(lock, older_than: lock.owner)
}

// Whether an older request that conflicts with a lock is still within its deadline, if it has one.
pub fn Queue.has_live_rival_ahead(self, lock: Lock, now: MonotonicTime) -> Bool {
  claim result == any other: Lock {
    @is_live(other, now) and other.owner < lock.owner and conflict(lock, other)
  }

  var limit = lock.owner
  while @wanted.youngest_rival(lock, older_than: limit) is some(rival) {
    decreases ages_within(limit)
    invariant limit <= lock.owner
    invariant every other: Lock {
      not (@is_live(other, now) and limit <= other.owner < lock.owner and conflict(lock, other))
    }

    entry = @requests.get(rival.owner) else never
    deadline = entry.deadline else return true
    if now < deadline { return true }
    limit = rival.owner
  }

  false
}

// Whether an older request keeps a transaction from having a mode on a resource.
pub fn Queue.has_rival_ahead_at(self, asker: Age, node: [Text], mode: Mode) -> Bool {
  claim result == any other: Lock {
    @has(other) and other.owner < asker and rules_out(other, node, mode)
  }

  @wanted.youngest_rival_at(asker, node, mode, older_than: asker) is not none
}

// Whether a transaction is waiting for a lock that takes a mode on a resource.
pub fn Queue.needs(self, owner: Age, node: [Text], mode: Mode) -> Bool {
  claim result == any lock: Lock {
    @has(lock) and lock.owner == owner and mode_on(lock.resource, lock.access, node) == mode
  }

  @wanted.modes(owner, node).has(mode)
}

pub spec fn Queue.has(self, lock: Lock) -> Bool {
  @get(lock.owner) is some(request) and request.has(lock)
}

// Whether a lock is waited for by a request whose deadline hasn't come.
pub spec fn Queue.is_live(self, lock: Lock, now: MonotonicTime) -> Bool {
  @has(lock) and not (@deadline(lock.owner) is some(time) and time <= now)
}

pub spec fn Queue.size(self) -> Int { @requests.size }

pub spec fn Queue.deadline(self, owner: Age) -> MonotonicTime? {
  if @requests.get(owner) is some(entry) { entry.deadline } else { none }
}

pub spec fn Queue.treats_alike(self, other: Queue, owner: Age) -> Bool {
  @get(owner) == other.get(owner) and @deadline(owner) == other.deadline(owner)
}
