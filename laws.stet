// What is true of every lock table, between any two calls. None of this is compiled.

part of locktable

// If two transactions hold a resource, or one holds an ancestor of the other's, both are readers.
pub proof fn holders_never_conflict(
  locks: LockTable,
  a: Id,
  above: Resource,
  b: Id,
  below: Resource,
) {
  require a != b and above.is_prefix_of(below)
  claim if locks.held(a, above) is some(first) and locks.held(b, below) is some(second) {
    first == :shared and second == :shared
  }

  if locks.held(a, above) is some(first) and locks.held(b, below) is some(second) {
    prove locks.arbiter.held.has(Lock { owner: locks.ages[a], resource: above, access: first })
    prove locks.arbiter.held.has(Lock { owner: locks.ages[b], resource: below, access: second })
  }
}

pub proof fn nobody_waits_for_nothing(locks: LockTable, waiter: Id) {
  claim (locks.status(waiter) == :waiting) == any other: Id { locks.waits_for(waiter, other) }
}

pub proof fn waits_are_for_the_older_or_the_wounded(locks: LockTable, waiter: Id, other: Id) {
  require locks.waits_for(waiter, other)
  claim locks.ages[other] < locks.ages[waiter] or locks.status(other) == :wounded
}

// No chain of waits leads back to where it began.
pub proof fn no_deadlock(locks: LockTable, chain: [Id]) {
  require chain.size >= 2 and is_chain_of_waits(locks, chain)
  claim chain[0] != chain[chain.size - 1]

  chain_gets_older(locks, chain)
}

proof fn chain_gets_older(locks: LockTable, chain: [Id]) {
  require chain.size >= 2 and is_chain_of_waits(locks, chain)
  claim locks.status(chain[0]) == :waiting
  claim locks.ages[chain[chain.size - 1]] < locks.ages[chain[0]]
    or locks.status(chain[chain.size - 1]) == :wounded

  waits_are_for_the_older_or_the_wounded(locks, chain[chain.size - 2], chain[chain.size - 1])
  if chain.size > 2 { chain_gets_older(locks, chain[..chain.size - 1]) }
}

pub spec fn is_chain_of_waits(locks: LockTable, chain: [Id]) -> Bool {
  every at in 1..chain.size { locks.waits_for(chain[at - 1], chain[at]) }
}

// Whether a waiter's request conflicts with a lock that the other holds, or is ahead in line for.
pub spec fn LockTable.waits_for(self, waiter: Id, other: Id) -> Bool {
  @ages.get(waiter) is some(age) and @arbiter.queue.get(age) is some(wanted) and any lock: Lock {
    @ages.get(other) == lock.owner and blocks(@arbiter.held, @arbiter.queue, lock, wanted)
  }
}

// If a lock was held before a call, it still is, or has been upgraded.
pub spec fn LockTable.still_holds(self, before: LockTable, id: Id, resource: [Text]) -> Bool {
  before.held(id, resource) is none
    or @held(id, resource) == before.held(id, resource)
    or @held(id, resource) == :exclusive
}

// Whether a transaction was waiting for a lock before a call, and now holds it.
pub spec fn LockTable.has_what_it_wanted(self, before: LockTable, id: Id) -> Bool {
  @ages.get(id) is some(age)
    and before.arbiter.queue.get(age) is some(lock)
    and covers(@arbiter.held, lock)
}

// If a transaction was wounded before a call, it still is.
pub spec fn LockTable.stays_wounded(self, before: LockTable, id: Id) -> Bool {
  before.status(id) != :wounded or @status(id) == :wounded
}
