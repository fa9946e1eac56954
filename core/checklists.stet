// Says where a waiter that was woken looks next. It goes round its places by turns, on from where
// it last slept, and sleeps again at the first obstacle. So if it stays blocked at one place, it
// comes to sleep there within a round, whatever comes and goes at the others.
//
// No rule relies on this, since a request is checked in full before it's granted. waker.stet says
// how it's used.

import ./lock_tree { Lock, LockTree, mode_at }
import ./marks { Age, Marks, ages_within }
import ./modes { Mode, are_compatible }
import ./obstacles { Place, blocks, find_obstacle, has_blocker_at, is_obstacle }
import ./queue { Queue }
import ./requests { Request }

// How far round its places a waiter has come. Speed needs both shapes. A list may have a million
// places, so it can't afford to look at them all in each round. A single lock has so few that
// looking again costs less than keeping track of which are clear: with a list's shape, bench/ ran a
// quarter more instructions, and waiters that are woken again and again ran nearly twice as many.
type Checklist =
  // A single lock's places are its path, and this is the depth at which it last slept.
  | path(Size)
  // A list's places that may be blocked, with the next at the back. Its others are marked as clear.
  | places(Deque<Place>)

pub type Checklists {
  by_waiter: Map<Age, Checklist>,
  // The places that a list has found clear. Each stays so until an older request comes.
  clear: Marks,
}

pub fn Checklists.new() -> Checklists { Checklists { by_waiter: Map(), clear: Marks() } }

// Starts the checklist of a list that has to wait. Most single locks are granted when they're first
// woken, so `next_obstacle` starts theirs, for the few that aren't.
pub fn Checklists.add(edit self, request: Request) {
  if request.locks.size < 2 { return }
  var places = Set<Place>()
  each_place(request, (resource, mode) => { places.put(Place { resource, mode }) })
  @by_waiter[request.owner] = :places(Deque.of(places.keys()))
}

// Moves a waiter on to its next obstacle, and returns that. It can be granted if there is none.
pub fn Checklists.next_obstacle(
  edit self,
  held: LockTree,
  queue: Queue,
  request: Request,
) -> Place? {
  proved require queue.get(request.owner) == request
  claim if result is none {
    every wanted: Lock, other: Lock {
      not (request.has(wanted) and blocks(held, queue, other, wanted))
    }
  }

  claim if result is some(obstacle) { is_obstacle(held, queue, obstacle, request) }

  edit checklist = @by_waiter.get(request.owner) else {
    obstacle = try find_obstacle(held, queue, request)
    @by_waiter[request.owner] = :path(obstacle.resource.size)
    return obstacle
  }

  next = match edit checklist {
    :path(depth) => next_on_path(edit depth, held, queue, request)
    :places(unchecked) => next_unchecked(edit unchecked, edit @clear, held, queue, request.owner)
  }

  next else find_obstacle(held, queue, request)
}

// Has the younger lists check again wherever a new request has gone ahead of them.
pub fn Checklists.reopen_behind(edit self, request: Request) {
  if @clear.is_empty() { return }
  each_place(request, (resource, taken) => {
    for mode in Mode.all {
      if not are_compatible(mode, taken) { @reopen(resource, mode, request.owner) }
    }
  })
}

// Forgets a request that has stopped waiting.
pub fn Checklists.forget(edit self, request: Request) {
  if @by_waiter.swap_remove(request.owner) is not some(:places(_)) { return }
  each_place(request, (resource, mode) => {
    if @clear.count(resource, mode, request.owner) > 0 {
      @clear.remove(resource, mode, request.owner)
    }
  })
}

// Goes down a single lock's path, and then on from the root.
fn next_on_path(edit last_depth: Size, held: LockTree, queue: Queue, request: Request) -> Place? {
  claim if result is some(obstacle) { is_obstacle(held, queue, obstacle, request) }

  lock = try request.locks.first()
  places = lock.resource.size + 1
  for step in 1..=places {
    depth = (last_depth + step) % places
    mode = mode_at(depth, lock.resource, lock.access)
    if has_blocker_at(held, queue, lock.owner, lock.resource[..depth], mode) {
      last_depth = depth
      return Place { resource: lock.resource[..depth], mode }
    }
  }

  none
}

// Goes through a list's unchecked places, and marks those that it passes as clear.
fn next_unchecked(
  edit unchecked: Deque<Place>,
  edit clear: Marks,
  held: LockTree,
  queue: Queue,
  waiter: Age,
) -> Place? {
  claim if result is some(obstacle) and queue.get(waiter) is some(request) {
    is_obstacle(held, queue, obstacle, request)
  }

  while unchecked.last() is some(place) {
    decreases unchecked.size

    // Nothing is proved of what a checklist holds, so the queue confirms that it's the waiter's.
    if has_blocker_at(held, queue, waiter, place.resource, place.mode)
        and queue.needs(waiter, place.resource, place.mode) {
      return place
    }

    if clear.count(place.resource, place.mode, waiter) == 0 {
      clear.add(place.resource, place.mode, waiter)
    }

    _ = unchecked.pop_back()
  }

  none
}

fn Checklists.reopen(edit self, resource: [Text], mode: Mode, newcomer: Age) {
  var limit: Age? = none
  while @clear.youngest(resource, mode, newcomer, limit) is some(waiter) and waiter > newcomer {
    decreases ages_within(limit)

    limit = waiter
    @clear.remove(resource, mode, waiter)
    if edit @by_waiter.get(waiter) is some(:places(unchecked)) {
      unchecked.push_front(Place { resource, mode })
    }
  }
}

// Visits each resource on the path of each of a request's locks, with the mode that it needs there.
fn each_place(request: Request, visit: fn([Text], Mode)) {
  for lock in request.locks {
    for depth in 0..lock.resource.size + 1 {
      visit(lock.resource[..depth], mode_at(depth, lock.resource, lock.access))
    }
  }
}
