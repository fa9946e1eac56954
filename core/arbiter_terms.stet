// The terms in which the arbiter's claims are written, and its lemmas. None of this is compiled.

part of arbiter

// Whether a transaction is younger than a lock's owner, and holds something that conflicts with it.
spec fn is_younger_rival(held: LockTree, who: Age, lock: Lock) -> Bool {
  who > lock.owner and any other: Lock {
    held.has(other) and other.owner == who and conflict(lock, other)
  }
}

// Whether a transaction is younger than a request's owner, and holds something in its way.
pub spec fn holds_up_an_older(held: LockTree, who: Age, request: Request) -> Bool {
  who > request.owner and any wanted: Lock, other: Lock {
    request.has(wanted) and held.has(other) and other.owner == who and conflict(wanted, other)
  }
}

// Whether a call tells a transaction what became of it, and leaves it holding what it was told.
pub spec fn Arbiter.serves(
  self,
  before: Arbiter,
  notices: [Notice],
  who: Age,
  now: MonotonicTime,
) -> Bool {
  @answers(before, notices, who, now)
    and every node: Resource { @holds_as_told(before, notices, who, node) }
}

// Whether a transaction holds what it did on a node, with what it waited for if that was granted.
pub spec fn Arbiter.holds_as_told(
  self,
  before: Arbiter,
  notices: [Notice],
  who: Age,
  node: Resource,
) -> Bool {
  @held.get(who, node) == held_after(
    before.held,
    who,
    node,
    if notices.count_of(:granted(who)) == 0 { none } else { before.queue.get(who) },
  )
}

// Whether every wound has lasted, and each new one is of a younger holder that a request waits for.
pub spec fn Arbiter.wounds_only_for(self, before: Arbiter, request: Request) -> Bool {
  every who: Age {
    if before.wounded.has(who) {
      @wounded.has(who)
    } else if @wounded.has(who) {
      holds_up_an_older(before.held, who, request) and @queue.get(request.owner) == request
    }
  }
}

// Whether a call's notices tell a transaction, once, just what became of it.
pub spec fn Arbiter.answers(
  self,
  before: Arbiter,
  notices: [Notice],
  who: Age,
  now: MonotonicTime,
) -> Bool {
  is_overdue = is_due(before.queue.deadline(who), now)
  is_granted = has_left(before.queue, @queue, who) and not is_overdue and not @wounded.has(who)
  notices.count_of(:granted(who)) == Int(is_granted)
    and notices.count_of(:timed_out(who)) == Int(is_overdue)
    and notices.count_of(:must_abort(who)) == Int(@wounded.has(who) and not before.wounded.has(who))
    and (@queue.get(who) is none or (not is_overdue and @queue.treats_alike(before.queue, who)))
}

// Whether a transaction is left with no request, and is told nothing.
pub spec fn Arbiter.has_withdrawn(self, who: Age, notices: [Notice]) -> Bool {
  @queue.get(who) is none
    and notices.count_of(:granted(who)) == 0
    and notices.count_of(:timed_out(who)) == 0
    and notices.count_of(:must_abort(who)) == 0
}

// Whether a call answers or queues its request, gives its owner just what it reports, and only
// wounds for it.
pub spec fn Arbiter.takes_request(
  self,
  before: Arbiter,
  notices: [Notice],
  request: Request,
  deadline: MonotonicTime?,
  now: MonotonicTime,
) -> Bool {
  owner = request.owner
  grants = notices.count_of(:granted(owner))
  @answers_or_queues(request, deadline, now, grants, notices.count_of(:timed_out(owner)))
    and @wounds_only_for(before, request)
    and notices.count_of(:must_abort(owner)) == 0
    and not @wounded.has(owner)
    and every node: Resource {
      @held.get(owner, node)
        == held_after(before.held, owner, node, if grants == 0 { none } else { request })
    }
}

// Whether a new request was rightly answered once, or else waits until a deadline that hasn't come.
pub spec fn Arbiter.answers_or_queues(
  self,
  request: Request,
  deadline: MonotonicTime?,
  now: MonotonicTime,
  grants: Int,
  timeouts: Int,
) -> Bool {
  if @queue.get(request.owner) is not none {
    grants == 0
      and timeouts == 0
      and @queue.get(request.owner) == request
      and @queue.deadline(request.owner) == deadline
      and not is_due(deadline, now)
  } else if timeouts == 0 {
    grants == 1 and covers(@held, request)
  } else {
    grants == 0 and timeouts == 1 and is_due(deadline, now) and @must_wait(request)
  }
}

// How many times a notice was added.
spec fn added(before: [Notice], after: [Notice], notice: Notice) -> Int {
  after.count_of(notice) - before.count_of(notice)
}

spec fn has_left(before: Queue, after: Queue, who: Age) -> Bool {
  before.get(who) is not none and after.get(who) is none
}

pub spec fn is_due(deadline: MonotonicTime?, now: MonotonicTime) -> Bool {
  deadline is some(time) and time <= now
}

// Whether a request's owner holds each of its locks, or a stronger one on the same resource.
pub spec fn covers(held: LockTree, request: Request) -> Bool {
  every node: Resource {
    if request.get(node) is some(access) {
      held.get(request.owner, node) == access or held.get(request.owner, node) == :exclusive
    }
  }
}

// Whether a lock is held, neither side is waiting, and the giver would keep none that conflicts.
pub spec fn Arbiter.can_move(self, lock: Lock, receiver: Age) -> Bool {
  @held.has(lock)
    and @queue.get(lock.owner) is none
    and @queue.get(receiver) is none
    and (receiver == lock.owner
      or every other: Lock { not (@held.has(other) and entangle(lock, other)) })
}

pub spec fn Arbiter.is_blocked(self, wanted: Lock) -> Bool {
  any other: Lock { blocks(@held, @queue, other, wanted) }
}

pub spec fn Arbiter.must_wait(self, request: Request) -> Bool {
  any wanted: Lock { request.has(wanted) and @is_blocked(wanted) }
}

// Nobody waits unless something is in the way.
pub spec fn Arbiter.is_settled(self) -> Bool {
  every who: Age {
    if @queue.get(who) is some(request) { @must_wait(request) }
  }
}

// After each of these three changes, whatever was in a waiter's way still is. So the waker can let
// everyone sleep on.

proof fn a_grant_clears_nothing(before: LockTree, after: LockTree, queue: Queue, request: Request) {
  require every who: Age, node: Resource {
    after.get(who, node)
      == held_after(before, who, node, if who == request.owner { request } else { none })
  }

  claim every other: Lock {
    if after.has(other) { before.has(other) or request.has(other) }
  }

  claim every who: Age, node: Resource, mode: Mode {
    if is_blocked_at(before, queue, who, node, mode) {
      is_blocked_at(after, queue, who, node, mode)
    }
  }

  prove every other: Lock {
    if before.has(other) {
      after.has(other) or after.has(Lock { ..other, access: :exclusive })
    }
  }
}

proof fn a_request_clears_nothing(held: LockTree, before: Queue, after: Queue, request: Request) {
  require before.get(request.owner) is none and after.get(request.owner) == request
  require every who: Age { who == request.owner or after.get(who) == before.get(who) }
  claim every other: Lock {
    after.has(other) == (before.has(other) or request.has(other))
  }

  claim every who: Age, node: Resource, mode: Mode {
    if is_blocked_at(held, before, who, node, mode) { is_blocked_at(held, after, who, node, mode) }
  }
}

proof fn a_move_clears_nothing(
  before: LockTree,
  after: LockTree,
  queue: Queue,
  lock: Lock,
  receiver: Age,
) {
  require after.has(Lock { ..lock, owner: receiver })
  require every other: Lock {
    if before.has(other) { after.has(other) or other == lock }
  }

  claim every who: Age, node: Resource, mode: Mode {
    if who != receiver and is_blocked_at(before, queue, who, node, mode) {
      is_blocked_at(after, queue, who, node, mode)
    }
  }
}
