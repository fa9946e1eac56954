// What is true of every lock table between any two calls, and the terms in which each call claims
// what it does. None of this is compiled.

part of locktable

// If two transactions hold a resource, or one holds an ancestor of the other's, both are readers.
pub proof fn holders_never_conflict(
  locks: LockTable,
  a: Id,
  above: Resource,
  b: Id,
  below: Resource,
) {
  require a != b and above.is_prefix_of(below)
  claim if locks.held(a, above) is some(first) and locks.held(b, below) is some(second) {
    first == :shared and second == :shared
  }

  if locks.held(a, above) is some(first) and locks.held(b, below) is some(second) {
    prove locks.arbiter.held.has(Lock { owner: locks.ages[a], resource: above, access: first })
    prove locks.arbiter.held.has(Lock { owner: locks.ages[b], resource: below, access: second })
  }
}

pub proof fn nobody_waits_for_nothing(locks: LockTable, waiter: Id) {
  claim (locks.status(waiter) == :waiting) == any other: Id { locks.waits_for(waiter, other) }

  prove every wanted: Lock, lock: Lock {
    if locks.ages.get(waiter) == wanted.owner
        and locks.arbiter.queue.has(wanted)
        and blocks(locks.arbiter.held, locks.arbiter.queue, lock, wanted) {
      locks.ids.get(lock.owner) is some(other) and locks.waits_for(waiter, other)
    }
  }
}

// The laws speak of `waits_for`. This says what that means, in terms of paths alone.
pub proof fn a_wait_is_for_a_conflict(locks: LockTable, waiter: Id, other: Id) {
  claim locks.waits_for(waiter, other) == any mine: Resource, theirs: Resource {
    waiter != other
      and (mine.is_prefix_of(theirs) or theirs.is_prefix_of(mine))
      and locks.wanted(waiter, mine) is some(access)
      and (excludes(locks.held(other, theirs), access)
        or (excludes(locks.wanted(other, theirs), access)
          and locks.ages[other] < locks.ages[waiter]))
  }

  if locks.ages.get(other) is some(owner) {
    prove every theirs: Resource {
      if locks.held(other, theirs) is some(access) {
        locks.arbiter.held.has(Lock { owner, resource: theirs, access })
      }
    }
  }
}

pub proof fn waits_are_for_the_older_or_the_wounded(locks: LockTable, waiter: Id, other: Id) {
  require locks.waits_for(waiter, other)
  claim locks.ages[other] < locks.ages[waiter] or locks.status(other) == :wounded
}

// No chain of waits leads back to where it began.
pub proof fn no_deadlock(locks: LockTable, chain: [Id]) {
  require chain.size >= 2 and is_chain_of_waits(locks, chain)
  claim chain[0] != chain[chain.size - 1]

  chain_gets_older(locks, chain)
}

proof fn chain_gets_older(locks: LockTable, chain: [Id]) {
  require chain.size >= 2 and is_chain_of_waits(locks, chain)
  claim locks.status(chain[0]) == :waiting
  claim locks.ages[chain[chain.size - 1]] < locks.ages[chain[0]]
    or locks.status(chain[chain.size - 1]) == :wounded

  waits_are_for_the_older_or_the_wounded(locks, chain[chain.size - 2], chain[chain.size - 1])
  if chain.size > 2 { chain_gets_older(locks, chain[..chain.size - 1]) }
}

// A caller that sleeps until its answer comes is never left asleep, and never woken too soon. Each
// call claims what this requires, of all but a transaction that withdraws its request in that call.
pub proof fn a_waiter_is_told_when_its_wait_ends(
  before: LockTable,
  after: LockTable,
  events: [Event],
  id: Id,
  now: MonotonicTime,
) {
  require before.status(id) == :waiting and after.ages.has(id)
  require after.answers(before, events, id, now)
  claim (after.status(id) == :waiting) == not mentions(events, id)
}

// An upgrade that times out leaves just the original lock, and so does any other request that does.
pub proof fn a_timeout_changes_no_lock(
  before: LockTable,
  after: LockTable,
  events: [Event],
  id: Id,
  resource: Resource,
  now: MonotonicTime,
) {
  require after.answers(before, events, id, now)
    and after.holds_as_told(before, events, id, resource)
  claim if events.has(:timed_out(id)) { after.held(id, resource) == before.held(id, resource) }
}

// The two harms that the exact rules must rule out: a lock that is lost or weakened, and a grant
// that leaves a waiter short. They're stated without those rules, in case one has a slip.
pub proof fn no_lock_is_lost(before: LockTable, after: LockTable, events: [Event], id: Id) {
  require every node: Resource { after.holds_as_told(before, events, id, node) }
  claim every node: Resource { after.still_holds(before, id, node) }
}

pub proof fn a_grant_gives_what_was_wanted(
  before: LockTable,
  after: LockTable,
  events: [Event],
  id: Id,
  now: MonotonicTime,
) {
  require after.ages.get(id) == before.ages.get(id) and after.answers(before, events, id, now)
  require every node: Resource { after.holds_as_told(before, events, id, node) }
  claim if events.has(:granted(id)) { after.has_what_it_wanted(before, id) }
}

// Nobody is left with a part of what it waited for: a call gives it every lock, or changes none.
// Each call claims what this requires, of all but the transactions that the call names.
pub proof fn a_request_is_granted_whole(
  before: LockTable,
  after: LockTable,
  events: [Event],
  id: Id,
) {
  require every node: Resource { after.holds_as_told(before, events, id, node) }
  claim every node: Resource, other: Resource {
    if after.held(id, node) != before.held(id, node) and before.wanted(id, other) is some(access) {
      after.held(id, other) == access or after.held(id, other) == :exclusive
    }
  }
}

pub spec fn is_chain_of_waits(locks: LockTable, chain: [Id]) -> Bool {
  every at in 1..chain.size { locks.waits_for(chain[at - 1], chain[at]) }
}

// Whether a waiter's request conflicts with a lock that the other holds, or is ahead in line for.
pub spec fn LockTable.waits_for(self, waiter: Id, other: Id) -> Bool {
  any wanted: Lock, lock: Lock {
    @ages.get(waiter) == wanted.owner
      and @arbiter.queue.has(wanted)
      and @ages.get(other) == lock.owner
      and blocks(@arbiter.held, @arbiter.queue, lock, wanted)
  }
}

// Whether the other holds a lock that conflicts with a given one, or is ahead in line for one.
pub spec fn LockTable.stands_between(
  self,
  other: Id,
  waiter: Id,
  mine: Resource,
  access: Access,
) -> Bool {
  other != waiter and any theirs: Resource {
    (mine.is_prefix_of(theirs) or theirs.is_prefix_of(mine))
      and (excludes(@held(other, theirs), access)
        or (excludes(@wanted(other, theirs), access)
          and @ages.get(waiter) is some(age)
          and @ages[other] < age))
  }
}

// Whether this is a lock that a transaction waits for, with just those who are in its way. There is
// at least one, and each is older than the next.
pub spec fn LockTable.explains(self, blocked: Blocked, id: Id) -> Bool {
  @wanted(id, blocked.resource) == blocked.access
    and not blocked.blockers.is_empty()
    and @is_oldest_first(blocked.blockers)
    and every other: Id {
      blocked.blockers.has(other) == @stands_between(other, id, blocked.resource, blocked.access)
    }
}

pub spec fn LockTable.is_oldest_first(self, ids: [Id]) -> Bool {
  every at in 1..ids.size {
    @ages.get(ids[at - 1]) is some(older)
      and @ages.get(ids[at]) is some(younger)
      and older < younger
  }
}

// If a lock was held before a call, it still is, or has been upgraded.
pub spec fn LockTable.still_holds(self, before: LockTable, id: Id, resource: [Text]) -> Bool {
  before.held(id, resource) is none
    or @held(id, resource) == before.held(id, resource)
    or @held(id, resource) == :exclusive
}

// Whether a transaction was waiting before a call, and now holds all that it waited for.
pub spec fn LockTable.has_what_it_wanted(self, before: LockTable, id: Id) -> Bool {
  @ages.get(id) is some(age)
    and before.arbiter.queue.get(age) is some(request)
    and covers(@arbiter.held, request)
}

// If a transaction was wounded before a call, it still is.
pub spec fn LockTable.stays_wounded(self, before: LockTable, id: Id) -> Bool {
  before.status(id) != :wounded or @status(id) == :wounded
}

// What a call that returns events owes to a transaction that it isn't about: to tell it just what
// became of it, to change its locks only as it was told, and not to let it pass an older waiter.
pub spec fn LockTable.serves(
  self,
  before: LockTable,
  events: [Event],
  id: Id,
  now: MonotonicTime,
) -> Bool {
  @answers(before, events, id, now)
    and @passed_nobody(events, id)
    and every node: Resource { @holds_as_told(before, events, id, node) }
}

// Whether a call's events tell a transaction, once, just what became of it. So a request stays as
// it is until its one answer comes, and no answer comes without a request.
pub spec fn LockTable.answers(
  self,
  before: LockTable,
  events: [Event],
  id: Id,
  now: MonotonicTime,
) -> Bool {
  is_waiting = @status(id) == :waiting
  is_overdue = is_due(before.deadline(id), now)
  is_granted = before.status(id) == :waiting and @status(id) == :running and not is_overdue
  is_newly_wounded = before.status(id) != :wounded and @status(id) == :wounded
  events.count_of(:granted(id)) == Int(is_granted)
    and events.count_of(:timed_out(id)) == Int(is_overdue)
    and events.count_of(:must_abort(id)) == Int(is_newly_wounded)
    and (not is_waiting
      or (not is_overdue
        and @deadline(id) == before.deadline(id)
        and every node: Resource { @wanted(id, node) == before.wanted(id, node) }))
}

// What a request owes to its own transaction, whether it's for one lock or for a list.
pub spec fn LockTable.takes_request(
  self,
  before: LockTable,
  events: [Event],
  id: Id,
  needs: [Need],
  deadline: MonotonicTime?,
  now: MonotonicTime,
) -> Bool {
  @answers_or_queues(events, id, needs, deadline, now)
    and @gains_all_or_none(before, events, id, needs)
    and @wounds_only_rivals(before, id, needs)
    and @passed_nobody(events, id)
}

// Whether a request is answered once, or else all of it waits, until a deadline that hasn't come.
// It only times out at once if it won't wait, and something is in the way of one of its locks.
pub spec fn LockTable.answers_or_queues(
  self,
  events: [Event],
  id: Id,
  needs: [Need],
  deadline: MonotonicTime?,
  now: MonotonicTime,
) -> Bool {
  events.count_of(:granted(id)) + events.count_of(:timed_out(id)) == Int(@status(id) == :running)
    and not events.has(:must_abort(id))
    and (@status(id) == :running
      or (@status(id) == :waiting
        and @deadline(id) == deadline
        and not is_due(deadline, now)
        and every node: Resource { @wanted(id, node) == asked(needs, node) }))
    and (not events.has(:timed_out(id))
      or (is_due(deadline, now) and any node: Resource {
        asked(needs, node) is some(access) and @is_blocked(id, node, access)
      }))
}

// Whether a transaction gains just the locks that it asked for if that is reported as granted, and
// else none.
pub spec fn LockTable.gains_all_or_none(
  self,
  before: LockTable,
  events: [Event],
  id: Id,
  needs: [Need],
) -> Bool {
  every node: Resource {
    @held(id, node)
      == if events.has(:granted(id)) and asked(needs, node) is some(access) {
        stronger(before.held(id, node), access)
      } else {
        before.held(id, node)
      }
  }
}

// Whether a request only wounds if it has to wait, and then only the younger holders in its way.
pub spec fn LockTable.wounds_only_rivals(self, before: LockTable, id: Id, needs: [Need]) -> Bool {
  every who: Id {
    if @status(who) == :wounded and before.status(who) != :wounded {
      @status(id) == :waiting and @ages[who] > @ages[id] and any mine: Resource, theirs: Resource {
        asked(needs, mine) is some(access)
          and excludes(before.held(who, theirs), access)
          and (theirs.is_prefix_of(mine) or mine.is_prefix_of(theirs))
      }
    }
  }
}

// The refusal of a call that needs a transaction to be running, if it isn't.
pub spec fn LockTable.why_not_running(self, id: Id) -> Refusal? {
  status = @status(id) else return :unknown_transaction
  match status {
    :running => none
    :waiting => :already_waiting
    :wounded => :wounded
  }
}

pub spec fn mentions(events: [Event], id: Id) -> Bool {
  events.count_of(:granted(id)) > 0
    or events.count_of(:timed_out(id)) > 0
    or events.count_of(:must_abort(id)) > 0
}

// The lock that a transaction is waiting for on just this resource.
pub spec fn LockTable.wanted(self, id: Id, resource: [Text]) -> Access? {
  if @ages.get(id) is some(age) and @arbiter.queue.get(age) is some(request) {
    request.get(resource)
  } else {
    none
  }
}

// When a transaction's request times out, if it's waiting and gave a timeout.
pub spec fn LockTable.deadline(self, id: Id) -> MonotonicTime? {
  if @ages.get(id) is some(age) { @arbiter.queue.deadline(age) } else { none }
}

// Whether a transaction holds just what it did before a call, with any lock that it was waiting for
// there if the call's events grant its request.
pub spec fn LockTable.holds_as_told(
  self,
  before: LockTable,
  events: [Event],
  id: Id,
  resource: [Text],
) -> Bool {
  had = before.held(id, resource)
  if events.count_of(:granted(id)) > 0 and before.wanted(id, resource) is some(access) {
    @held(id, resource) == stronger(had, access)
  } else {
    @held(id, resource) == had
  }
}

pub spec fn stronger(had: Access?, granted: Access) -> Access? {
  if had == :exclusive { had } else { granted }
}

// If a call's events grant a transaction a lock, no older one is left waiting for it.
pub spec fn LockTable.passed_nobody(self, events: [Event], id: Id) -> Bool {
  events.count_of(:granted(id)) == 0 or every waiter: Id {
    if @waits_for(waiter, id) { @ages[id] < @ages[waiter] }
  }
}

// Whether a request would conflict with a lock that another holds, or that an older one waits for.
pub spec fn LockTable.is_blocked(self, id: Id, resource: Resource, access: Access) -> Bool {
  @ages.get(id) is some(owner) and @arbiter.is_blocked(Lock { owner, resource, access })
}

// Whether a giver has another lock, above or below, that would conflict with the one that it gives.
pub spec fn LockTable.would_keep_a_conflict(self, giver: Id, resource: [Text]) -> Bool {
  @held(giver, resource) is some(access) and any kept: Resource {
    kept != resource
      and (kept.is_prefix_of(resource) or resource.is_prefix_of(kept))
      and excludes(@held(giver, kept), access)
  }
}

// Whether someone older than a transaction waits for a conflicting lock, and isn't overdue.
pub spec fn LockTable.has_older_waiter(
  self,
  id: Id,
  resource: [Text],
  access: Access,
  now: MonotonicTime,
) -> Bool {
  @ages.get(id) is some(age) and any waiter: Id, theirs: Resource {
    (theirs.is_prefix_of(resource) or resource.is_prefix_of(theirs))
      and excludes(@wanted(waiter, theirs), access)
      and @ages[waiter] < age
      and not is_due(@deadline(waiter), now)
  }
}

pub spec fn excludes(lock: Access?, access: Access) -> Bool {
  lock == :exclusive or (lock == :shared and access == :exclusive)
}
