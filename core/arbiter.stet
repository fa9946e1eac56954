// The rules: who gets a lock, who waits and who must abort.
//
// A request is granted whole, with all of its locks and their intention locks, or not at all. So
// one that waits holds nothing new, and there is nothing to undo if it's given up.
//
// Each public method that edits makes a whole call: along with its own change, it times out what is
// due, and then grants what is ready. The private ones are the steps of those calls.

part arbiter_terms

import ./lock_tree { Lock, LockTree, conflict, entangle }
import ./marks { Age, ages_within, is_within }
import ./modes { Mode }
import ./obstacles { blocks, find_obstacle, is_ahead_of, is_blocked_at }
import ./queue { Queue }
import ./requests { Request, held_after }
import ./resources { Resource }
import ./waker { Waker }

pub type Notice = granted(Age) | timed_out(Age) | must_abort(Age)

pub type Arbiter {
  pub readonly held: LockTree,
  pub readonly queue: Queue,
  pub readonly wounded: Set<Age>,
  waker: Waker,
}
  // Conflicting holders never coexist.
  claim every a: Lock, b: Lock {
    if @held.has(a) and @held.has(b) { not conflict(a, b) }
  }

  // A younger holder in a waiter's way has been wounded, and the wounded don't wait.
  claim every wanted: Lock, other: Lock {
    if @queue.has(wanted) and @held.has(other) and conflict(wanted, other) {
      other.owner < wanted.owner or @wounded.has(other.owner)
    }
  }

  claim every who: Age {
    if @wounded.has(who) { @queue.get(who) is none }
  }

  // Only the wounded are skipped in the search for whom to wound.
  claim every who: Age {
    if @held.has_set_aside(who) { @wounded.has(who) }
  }

  // No call leaves anyone waiting for nothing.
  claim every pub method { @is_settled() }

  // No wakeup is lost.
  claim every who: Age { @waker.keeps_track_of(who, @held, @queue) }

  // Nor is one wasted: only `grant_ready` wakes anyone, and it leaves nobody awake.
  claim every method {
    every who: Age {
      if @waker.wakeups.is_awake(who) { (old @waker).wakeups.is_awake(who) }
    }
  }

pub fn Arbiter.new() -> Arbiter {
  claim every who: Age, node: Resource { result.held.get(who, node) is none }
  claim every who: Age {
    result.queue.get(who) is none and not result.wounded.has(who)
  }

  Arbiter { held: LockTree(), queue: Queue(), wounded: Set(), waker: Waker() }
}

// Grants a request, queues it or times it out. Its owner mustn't be waiting or wounded.
pub fn Arbiter.request(
  edit self,
  request: Request,
  deadline: MonotonicTime?,
  now: MonotonicTime,
) -> List<Notice> {
  require @queue.get(request.owner) is none and not @wounded.has(request.owner)
  claim every who: Age { who == request.owner or @serves(old self, result, who, now) }
  claim @takes_request(old self, result, request, deadline, now)

  var notices = List<Notice>()
  @expire(now, edit notices)
  @admit(request, deadline, now, edit notices)
  prove every who: Age {
    if @wounded.has(who) and not (old @wounded).has(who) { @must_wait(request) }
  }

  @grant_ready(edit notices)
  notices
}

// Timeouts come first, so that nothing is granted after its deadline.
pub fn Arbiter.advance(edit self, now: MonotonicTime) -> List<Notice> {
  claim every who: Age { @serves(old self, result, who, now) }
  claim identical(@wounded, old @wounded)

  var notices = List<Notice>()
  @expire(now, edit notices)
  @grant_ready(edit notices)
  notices
}

// The request goes before the timeouts, so it gets no answer even if it's overdue.
pub fn Arbiter.cancel(edit self, owner: Age, now: MonotonicTime) -> List<Notice> {
  claim every who: Age { who == owner or @serves(old self, result, who, now) }
  claim identical(@wounded, old @wounded) and @has_withdrawn(owner, result)
  claim every node: Resource { @held.get(owner, node) == (old @held).get(owner, node) }

  @withdraw(owner)
  @advance(now)
}

pub fn Arbiter.release(
  edit self,
  owner: Age,
  resource: [Text],
  now: MonotonicTime,
) -> List<Notice> {
  claim every who: Age { @answers(old self, result, who, now) }
  claim identical(@wounded, old @wounded)
  claim every who: Age, node: Resource {
    (who == owner and node == resource) or @holds_as_told(old self, result, who, node)
  }

  // The lock is gone, unless a request for it was waiting and is granted in this call.
  claim @held.get(owner, resource)
    == if result.count_of(:granted(owner)) > 0 and (old @queue).get(owner) is some(request) {
      request.get(resource)
    } else {
      none
    }

  if @held.get(owner, resource) is some(access) {
    @held.remove(owner, resource)
    @waker.note_released(Lock { owner, resource, access })
  }

  @advance(now)
}

// This cancels any request too, and heals any wound.
pub fn Arbiter.release_all(edit self, owner: Age, now: MonotonicTime) -> List<Notice> {
  claim every who: Age { who == owner or @serves(old self, result, who, now) }
  claim every who: Age {
    @wounded.has(who) == (who != owner and (old @wounded).has(who))
  }

  claim @has_withdrawn(owner, result) and every node: Resource { @held.get(owner, node) is none }

  @drop_all(owner)
  @advance(now)
}

// The move comes last, so that the receiver isn't in the way of an overdue request. Whoever waited
// for the lock still does, and is younger than the receiver, so it wakes nobody and wounds nobody.
pub fn Arbiter.hand_over(edit self, lock: Lock, receiver: Age, now: MonotonicTime) -> List<Notice> {
  proved require @can_move(lock, receiver)
  proved require every wanted: Lock {
    if @queue.is_live(wanted, now) and conflict(Lock { ..lock, owner: receiver }, wanted) {
      receiver < wanted.owner
    }
  }

  claim every who: Age { @answers(old self, result, who, now) }
  claim identical(@wounded, old @wounded)
  claim every who: Age, node: Resource {
    if who == receiver and node == lock.resource {
      @held.get(who, node) == lock.access
    } else if who == lock.owner and node == lock.resource {
      @held.get(who, node) is none
    } else {
      @holds_as_told(old self, result, who, node)
    }
  }

  notices = @advance(now)
  spec before = @held
  @held.remove(lock.owner, lock.resource)
  @held.put(Lock { ..lock, owner: receiver })
  proof a_move_clears_nothing(before, @held, @queue, lock, receiver)
  notices
}

// Returns the transactions that are in a lock's way, once each and oldest first.
pub fn Arbiter.blockers(self, lock: Lock) -> List<Age> {
  claim every who: Age {
    result.has(who) == any other: Lock { other.owner == who and blocks(@held, @queue, other, lock) }
  }

  claim every at in 1..result.size { result[at - 1] < result[at] }

  var found = @held.rivals(lock) + @queue.rivals_ahead(lock)
  found.sort()
  found.dedup()
  found
}

// Grants a request, or else queues it and wounds the younger holders in its way.
fn Arbiter.admit(
  edit self,
  request: Request,
  deadline: MonotonicTime?,
  now: MonotonicTime,
  edit notices: List<Notice>,
) {
  require @queue.get(request.owner) is none and not @wounded.has(request.owner)
  claim every who: Age, node: Resource {
    @held.get(who, node) == held_after(
      old @held,
      who,
      node,
      if added(old notices, notices, :granted(who)) == 0 { none } else { request },
    )
  }

  claim @wounds_only_for(old self, request)
  claim every who: Age {
    who == request.owner or @wounded.has(who) or @queue.treats_alike(old @queue, who)
  }

  claim every who: Age {
    added(old notices, notices, :must_abort(who))
      == Int(@wounded.has(who) and not (old @wounded).has(who))
  }

  claim every who: Age {
    who == request.owner
      or (added(old notices, notices, :granted(who)) == 0
        and added(old notices, notices, :timed_out(who)) == 0)
  }

  claim @answers_or_queues(
    request,
    deadline,
    now,
    added(old notices, notices, :granted(request.owner)),
    added(old notices, notices, :timed_out(request.owner)),
  )

  obstacle = find_obstacle(@held, @queue, request) else {
    grant(edit @held, request, edit notices)
    @waker.note_granted(request)
    proof a_grant_clears_nothing(old @held, @held, @queue, request)
    return
  }

  // Nobody is wounded for a request that won't wait, since it couldn't gain by that.
  if deadline is some(time) and time <= now {
    notices.push(:timed_out(request.owner))
    return
  }

  @wound_for(request, edit notices)

  // The obstacle is a holder or an older request, and a wound removes neither.
  prove is_blocked_at(@held, @queue, request.owner, obstacle.resource, obstacle.mode)
  spec before = @queue
  @queue.put(request, deadline)
  proof a_request_clears_nothing(@held, before, @queue, request)
  @waker.note_queued(request, obstacle)
}

// Wounds the younger holders in the way of any of a request's locks, and tells the youngest first.
// A request only has to do this once. While it waits, no younger one can get a lock in its way.
fn Arbiter.wound_for(edit self, request: Request, edit notices: List<Notice>) {
  claim every who: Age, node: Resource { @held.get(who, node) == (old @held).get(who, node) }
  claim every who: Age {
    @wounded.has(who) == ((old @wounded).has(who) or holds_up_an_older(old @held, who, request))
  }

  claim every who: Age {
    @queue.get(who) == if @wounded.has(who) { none } else { (old @queue).get(who) }
  }

  claim every who: Age { @wounded.has(who) or @queue.treats_alike(old @queue, who) }
  claim every notice: Notice {
    added(old notices, notices, notice)
      == Int(notice is :must_abort(who) and @wounded.has(who) and not (old @wounded).has(who))
  }

  var victims = List<Age>()
  for at, lock in request.locks {
    invariant every who: Age, node: Resource { @held.get(who, node) == (old @held).get(who, node) }
    invariant every who: Age {
      if (old @wounded).has(who) { @wounded.has(who) }
    }

    invariant every who: Age {
      if @wounded.has(who) {
        (old @wounded).has(who) or holds_up_an_older(old @held, who, request)
      }
    }

    invariant every i: Int, other: Lock {
      if 0 <= i < at
          and (old @held).has(other)
          and other.owner > request.owner
          and conflict(request.locks[i], other) {
        @wounded.has(other.owner)
      }
    }

    @wound_younger_rivals(lock, edit victims)
  }

  victims.sort()
  for at, victim in reverse victims {
    invariant every notice: Notice {
      added(old notices, notices, notice)
        == if notice is :must_abort(who) { victims[at..].count_of(who) } else { 0 }
    }

    notices.push(:must_abort(victim))
  }
}

fn Arbiter.wound_younger_rivals(edit self, lock: Lock, edit victims: List<Age>) {
  claim every who: Age, node: Resource { @held.get(who, node) == (old @held).get(who, node) }
  claim every who: Age {
    @wounded.has(who) == ((old @wounded).has(who) or is_younger_rival(@held, who, lock))
  }

  claim every who: Age {
    @queue.get(who) == if @wounded.has(who) { none } else { (old @queue).get(who) }
  }

  claim every who: Age { @wounded.has(who) or @queue.treats_alike(old @queue, who) }
  claim every who: Age {
    victims.count_of(who) - (old victims).count_of(who)
      == Int(@wounded.has(who) and not (old @wounded).has(who))
  }

  var limit: Age? = none
  while @held.youngest_rival(lock, older_than: limit, skips_aside: true) is some(rival)
      and rival.owner > lock.owner {
    decreases ages_within(limit)
    invariant every who: Age, node: Resource { @held.get(who, node) == (old @held).get(who, node) }
    invariant every who: Age {
      if (old @wounded).has(who) { @wounded.has(who) }
    }

    invariant every who: Age {
      if @wounded.has(who) {
        (old @wounded).has(who) or is_younger_rival(old @held, who, lock)
      }
    }

    invariant every other: Lock {
      if (old @held).has(other) and conflict(lock, other) and not is_within(other.owner, limit) {
        @wounded.has(other.owner)
      }
    }

    limit = rival.owner
    if @wounded.has(rival.owner) {
      // It may be slow to abort, and every request until then would find it here again.
      @held.set_aside(rival, lock)
      continue
    }

    @wound(rival.owner)
    victims.push(rival.owner)
  }
}

// A victim keeps its locks, but stops waiting, so that no cycle of waits can pass through it.
fn Arbiter.wound(edit self, victim: Age) {
  claim identical(@held, old @held)
  claim every who: Age {
    @wounded.has(who) == (who == victim or (old @wounded).has(who))
  }

  claim every who: Age { who == victim or @queue.treats_alike(old @queue, who) }

  @withdraw(victim)
  @wounded.add(victim)
}

// Drops a transaction's request and all of its locks, which heals any wound.
fn Arbiter.drop_all(edit self, owner: Age) {
  claim every who: Age, node: Resource {
    @held.get(who, node) == if who == owner { none } else { (old @held).get(who, node) }
  }

  claim every who: Age {
    @wounded.has(who) == (who != owner and (old @wounded).has(who))
  }

  claim every who: Age {
    @queue.get(who) == if who == owner { none } else { (old @queue).get(who) }
  }

  claim every who: Age { who == owner or @queue.treats_alike(old @queue, who) }

  @withdraw(owner)
  @wounded.swap_remove(owner)
  spec was_held = @held
  owned = @held.remove_all(owner)

  // Whatever was in someone's way still is, unless it was one of these locks.
  prove every other: Lock {
    if was_held.has(other) {
      @held.has(other) or (other.owner == owner and owned.get(other.resource) == other.access)
    }
  }

  @waker.note_all_released(owner, owned)
}

// Drops a transaction's request, if it has one.
fn Arbiter.withdraw(edit self, owner: Age) {
  claim identical(@held, old @held) and identical(@wounded, old @wounded)
  claim every who: Age {
    @queue.get(who) == if who == owner { none } else { (old @queue).get(who) }
  }

  claim every who: Age {
    who == owner or @queue.deadline(who) == (old @queue).deadline(who)
  }

  claim @queue.size() == (old @queue).size() - Int((old @queue).get(owner) is not none)

  request = @queue.remove(owner) else return
  @waker.note_withdrawn(request)
}

// Drops each request whose deadline has come, earliest first.
fn Arbiter.expire(edit self, now: MonotonicTime, edit notices: List<Notice>) {
  claim identical(@held, old @held) and identical(@wounded, old @wounded)
  claim every who: Age {
    if is_due((old @queue).deadline(who), now) {
      @queue.get(who) is none
    } else {
      @queue.treats_alike(old @queue, who)
    }
  }

  claim every notice: Notice {
    added(old notices, notices, notice)
      == Int(notice is :timed_out(who) and is_due((old @queue).deadline(who), now))
  }

  while @queue.first_due() is some((deadline, waiter)) and deadline <= now {
    decreases @queue.size()
    invariant every who: Age {
      if @queue.get(who) == (old @queue).get(who) {
        @queue.deadline(who) == (old @queue).deadline(who)
      } else {
        @queue.get(who) is none and is_due((old @queue).deadline(who), now)
      }
    }

    invariant every notice: Notice {
      added(old notices, notices, notice)
        == Int(notice is :timed_out(who) and has_left(old @queue, @queue, who))
    }

    @withdraw(waiter)
    notices.push(:timed_out(waiter))
  }
}

// Grants each waiting request that has nothing in its way any more, oldest first.
fn Arbiter.grant_ready(edit self, edit notices: List<Notice>) {
  claim identical(@wounded, old @wounded)
  claim @is_settled()
  claim every who: Age { not @waker.wakeups.is_awake(who) }
  claim every who: Age {
    @queue.get(who) is none or @queue.treats_alike(old @queue, who)
  }

  claim every notice: Notice {
    added(old notices, notices, notice)
      == Int(notice is :granted(who) and has_left(old @queue, @queue, who))
  }

  claim every who: Age, node: Resource {
    @held.get(who, node) == held_after(
      old @held,
      who,
      node,
      if @queue.get(who) is none { (old @queue).get(who) } else { none },
    )
  }

  // A grant never clears the way for another.
  claim every wanted: Lock {
    if (old self).is_blocked(wanted) { @is_blocked(wanted) }
  }

  claim every wanted: Lock {
    if (old @queue).has(wanted) and (old self).is_blocked(wanted) { @queue.has(wanted) }
  }

  @waker.wake_cleared(@held, @queue)
  while @waker.pop_ready(@held, @queue) is some(waiter) {
    decreases @waker.wakeups.awake_count()
    invariant every who: Age {
      @queue.get(who) is none or @queue.treats_alike(old @queue, who)
    }

    invariant every wanted: Lock, other: Lock {
      if (old @queue).has(wanted) and blocks(old @held, old @queue, other, wanted) {
        @queue.has(wanted)
      }
    }

    invariant every wanted: Lock, other: Lock {
      if blocks(old @held, old @queue, other, wanted) {
        blocks(@held, @queue, other, wanted)
          or blocks(@held, @queue, Lock { ..other, access: :exclusive }, wanted)
      }
    }

    invariant every notice: Notice {
      added(old notices, notices, notice)
        == Int(notice is :granted(who) and has_left(old @queue, @queue, who))
    }

    spec was_held = @held
    spec was_queued = @queue

    // Its locks can only be in the way of younger waiters.
    prove every wanted: Lock, other: Lock {
      if @queue.has(wanted)
          and @queue.has(other)
          and other.owner == waiter
          and conflict(wanted, other) {
        other.owner < wanted.owner
      }
    }

    grant_queued(edit @held, edit @queue, waiter, edit notices)

    // Nobody else has gained a lock or a request.
    prove every other: Lock {
      if @held.has(other) {
        was_held.has(other) or (other.owner == waiter and was_queued.has(other))
      }
    }

    prove every wanted: Lock {
      if @queue.has(wanted) { was_queued.has(wanted) }
    }
  }
}

// Whoever a request kept asleep is just as blocked by its locks, so this wakes nobody.
fn grant_queued(edit held: LockTree, edit queue: Queue, owner: Age, edit notices: List<Notice>) {
  proved require queue.get(owner) is not none
  claim every who: Age, node: Resource {
    held.get(who, node)
      == held_after(old held, who, node, if who == owner { (old queue).get(owner) } else { none })
  }

  claim held.sets_no_more_aside(old held)
  claim queue.get(owner) is none
  claim every who: Age { who == owner or queue.treats_alike(old queue, who) }
  claim every notice: Notice {
    added(old notices, notices, notice) == Int(notice == :granted(owner))
  }

  claim every who: Age, node: Resource, mode: Mode {
    if is_blocked_at(old held, old queue, who, node, mode) {
      is_blocked_at(held, queue, who, node, mode)
    }
  } by {
    prove every other: Lock {
      if is_ahead_of(old held, old queue, other, who) {
        is_ahead_of(held, queue, other, who)
          or is_ahead_of(held, queue, Lock { ..other, access: :exclusive }, who)
      }
    }
  }

  request = queue.remove(owner) else never
  grant(edit held, request, edit notices)
}

fn grant(edit held: LockTree, request: Request, edit notices: List<Notice>) {
  claim every who: Age, node: Resource {
    held.get(who, node)
      == held_after(old held, who, node, if who == request.owner { request } else { none })
  }

  claim held.sets_no_more_aside(old held)
  claim notices == old notices + [:granted(request.owner)]

  request.add_to(edit held)
  notices.push(:granted(request.owner))
}
