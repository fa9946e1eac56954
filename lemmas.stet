// Steps of the calls' proofs. Each says in terms of ids and paths what the arbiter says in terms of
// ages and locks. None of this is compiled.

part of locktable

proof fn events_tell_what_notices_do(
  before: LockTable,
  after: LockTable,
  notices: [Notice],
  events: [Event],
  now: MonotonicTime,
) {
  require after.are_by_id(events, notices)
  claim every who: Id {
    if after.ages.get(who) is some(age)
        and before.ages.get(who) == age
        and after.arbiter.answers(before.arbiter, notices, age, now) {
      after.answers(before, events, who, now) and after.passed_nobody(events, who)
    }
  }

  claim every who: Id, node: Resource {
    if after.ages.get(who) is some(age)
        and before.ages.get(who) == age
        and after.arbiter.holds_as_told(before.arbiter, notices, age, node) {
      after.holds_as_told(before, events, who, node)
    }
  }

  claim every who: Id {
    if after.ages.get(who) == before.ages.get(who)
        and (after.ages.get(who) is none
          or after.arbiter.serves(before.arbiter, notices, after.ages[who], now)) {
      after.serves(before, events, who, now)
    }
  }
}

proof fn a_request_is_taken(
  before: LockTable,
  after: LockTable,
  notices: [Notice],
  events: [Event],
  id: Id,
  needs: [Need],
  request: Request,
  deadline: MonotonicTime?,
  now: MonotonicTime,
) {
  require identical(after.ages, before.ages) and after.are_by_id(events, notices)
  require before.ages.get(id) == request.owner
  require every node: Resource { request.get(node) == asked(needs, node) }
  require after.arbiter.takes_request(before.arbiter, notices, request, deadline, now)
  require every age: Age {
    age == request.owner or after.arbiter.serves(before.arbiter, notices, age, now)
  }

  claim after.answers_or_queues(events, id, needs, deadline, now)
  claim after.gains_all_or_none(before, events, id, needs)
  claim after.wounds_only_rivals(before, id, needs) by { rivals_hold_conflicts(before, request) }
  claim after.passed_nobody(events, id)
  claim every who: Id { after.stays_wounded(before, who) }
  claim every who: Id { who == id or after.serves(before, events, who, now) } by {
    events_tell_what_notices_do(before, after, notices, events, now)
  }
}

proof fn standing_between_is_blocking(locks: LockTable, other: Id, waiter: Id, wanted: Lock) {
  require locks.ages.get(waiter) == wanted.owner
  claim locks.stands_between(other, waiter, wanted.resource, wanted.access) == any lock: Lock {
    locks.ages.get(other) == lock.owner
      and blocks(locks.arbiter.held, locks.arbiter.queue, lock, wanted)
  }

  if locks.ages.get(other) is some(owner) {
    prove every theirs: Resource {
      if locks.held(other, theirs) is some(access) {
        locks.arbiter.held.has(Lock { owner, resource: theirs, access })
      }
    }

    prove every theirs: Resource {
      if locks.wanted(other, theirs) is some(access) {
        locks.arbiter.queue.has(Lock { owner, resource: theirs, access })
      }
    }

    prove every lock: Lock {
      if lock.owner == owner and blocks(locks.arbiter.held, locks.arbiter.queue, lock, wanted) {
        excludes(locks.held(other, lock.resource), wanted.access)
          or (excludes(locks.wanted(other, lock.resource), wanted.access) and owner < wanted.owner)
      }
    }
  }
}

proof fn rivals_hold_conflicts(locks: LockTable, request: Request) {
  claim every who: Id {
    if locks.ages.get(who) is some(age) and holds_up_an_older(locks.arbiter.held, age, request) {
      any mine: Resource, theirs: Resource {
        request.get(mine) is some(access)
          and excludes(locks.held(who, theirs), access)
          and (theirs.is_prefix_of(mine) or mine.is_prefix_of(theirs))
      }
    }
  }

  prove every who: Id, wanted: Lock, other: Lock {
    if request.has(wanted)
        and locks.arbiter.held.has(other)
        and locks.ages.get(who) == other.owner {
      request.get(wanted.resource) == wanted.access
        and locks.held(who, other.resource) == other.access
    }
  }
}

// These two are for the reasons to refuse a hand-over.
proof fn a_kept_conflict_is_entangled(locks: LockTable, giver: Id, lock: Lock) {
  require locks.ages.get(giver) == lock.owner and locks.arbiter.held.has(lock)
  claim locks.would_keep_a_conflict(giver, lock.resource)
    == any other: Lock { locks.arbiter.held.has(other) and entangle(lock, other) }

  prove every kept: Resource {
    if locks.held(giver, kept) is some(access) {
      locks.arbiter.held.has(Lock { owner: lock.owner, resource: kept, access })
    }
  }

  prove every other: Lock {
    if locks.arbiter.held.has(other) and entangle(lock, other) {
      excludes(locks.held(giver, other.resource), lock.access)
    }
  }
}

proof fn an_older_waiter_is_a_live_rival(locks: LockTable, id: Id, lock: Lock, now: MonotonicTime) {
  require locks.ages.get(id) == lock.owner
  claim locks.has_older_waiter(id, lock.resource, lock.access, now) == any other: Lock {
    locks.arbiter.queue.is_live(other, now) and other.owner < lock.owner and conflict(lock, other)
  }

  prove every waiter: Id, theirs: Resource {
    if locks.wanted(waiter, theirs) is some(access) and not is_due(locks.deadline(waiter), now) {
      locks.arbiter.queue.is_live(Lock { owner: locks.ages[waiter], resource: theirs, access }, now)
    }
  }

  prove every other: Lock {
    if locks.arbiter.queue.is_live(other, now) {
      locks.ids.get(other.owner) is some(waiter)
        and locks.ages[waiter] == other.owner
        and locks.wanted(waiter, other.resource) == other.access
        and not is_due(locks.deadline(waiter), now)
    }
  }
}

proof fn a_held_lock_keeps_waiters_out(
  before: LockTable,
  after: LockTable,
  events: [Event],
  lock: Lock,
) {
  require after.arbiter.held.has(lock) and before.arbiter.queue.get(lock.owner) is none
  require identical(before.ages, after.ages)
  claim every who: Id, node: Resource {
    if excludes(before.wanted(who, node), lock.access)
        and (node.is_prefix_of(lock.resource) or lock.resource.is_prefix_of(node))
        and after.holds_as_told(before, events, who, node) {
      not events.has(:granted(who))
    }
  }

  prove every who: Id, node: Resource {
    if after.held(who, node) is some(access) {
      after.arbiter.held.has(Lock { owner: after.ages[who], resource: node, access })
    }
  }
}

// Whether the events are the notices, with each transaction named by its id.
spec fn LockTable.are_by_id(self, events: [Event], notices: [Notice]) -> Bool {
  every id: Id {
    if @ages.get(id) is some(age) {
      events.count_of(:granted(id)) == notices.count_of(:granted(age))
        and events.count_of(:timed_out(id)) == notices.count_of(:timed_out(age))
        and events.count_of(:must_abort(id)) == notices.count_of(:must_abort(age))
    } else {
      not mentions(events, id)
    }
  }
}
