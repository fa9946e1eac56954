// Keeps track of where each waiting list may still be blocked, so that it doesn't look at all of
// its locks whenever it's woken. A place that was found clear stays so until an older request
// comes.
//
// A waiter tries its places by turns, even with a single lock. So if it stays blocked at one of
// them, it comes to sleep there within a round, whatever comes and goes at the others.
//
// This only saves work, and no rule relies on it: a request is checked in full before it's granted.

import ./lock_tree { mode_at }
import ./marks { Age, Marks }
import ./modes { Mode, are_compatible }
import ./obstacles { Place }
import ./requests { Request }

pub type Checklists {
  // Each mode that a list needs on a resource is either unchecked or clear.
  unchecked: Map<Age, Deque<Place>>,
  clear: Marks,
  // How far down its path a single lock went back to sleep, if it has had to.
  depths: Map<Age, Size>,
}

pub fn Checklists.new() -> Checklists {
  Checklists { unchecked: Map(), clear: Marks(), depths: Map() }
}

// Starts the checklist of a request that has to wait. A single lock doesn't need one.
pub fn Checklists.add(edit self, request: Request) {
  if request.locks.size < 2 { return }
  var places = Set<Place>()
  each_place(request, (resource, mode) => { places.put(Place { resource, mode }) })
  @unchecked[request.owner] = Deque.of(places.keys())
}

// Notes where a waiter that was woken goes back to sleep. A list's checklist already says so.
pub fn Checklists.note_obstacle(edit self, request: Request, obstacle: Place) {
  if request.locks.size == 1 { @depths[request.owner] = obstacle.resource.size }
}

pub fn Checklists.last_depth(self, waiter: Age) -> Size? { @depths.get(waiter) }

// Returns a place that a waiter still has to check.
pub fn Checklists.next(self, waiter: Age) -> Place? {
  claim (result is none) == (@unchecked_count(waiter) == 0)

  (try @unchecked.get(waiter)).last()
}

// Notes that the place which `next` gave is clear.
pub fn Checklists.check_off(edit self, waiter: Age) {
  claim @unchecked_count(waiter) == max((old self).unchecked_count(waiter) - 1, 0)

  edit places = @unchecked.get(waiter) else return
  place = places.pop_back() else return
  if @clear.count(place.resource, place.mode, waiter) == 0 {
    @clear.add(place.resource, place.mode, waiter)
  }
}

// Has the younger lists check again wherever a new request has gone ahead of them.
pub fn Checklists.reopen_behind(edit self, request: Request) {
  if @unchecked.is_empty() { return }
  each_place(request, (resource, taken) => {
    for mode in Mode.all {
      if not are_compatible(mode, taken) { @reopen(resource, mode, request.owner) }
    }
  })
}

// Forgets a request that has stopped waiting.
pub fn Checklists.forget(edit self, request: Request) {
  @depths.swap_remove(request.owner)
  if @unchecked.swap_remove(request.owner) is none { return }
  each_place(request, (resource, mode) => {
    if @clear.count(resource, mode, request.owner) > 0 {
      @clear.remove(resource, mode, request.owner)
    }
  })
}

fn Checklists.reopen(edit self, resource: [Text], mode: Mode, newcomer: Age) {
  var limit: Age? = none
  while @clear.youngest(resource, mode, newcomer, limit) is some(waiter) and waiter > newcomer {
    decreases if limit is some(age) { age - newcomer } else { 1 << 64 }

    limit = waiter
    @clear.remove(resource, mode, waiter)
    @unchecked.get_or_insert(waiter, Deque()).push_front(Place { resource, mode })
  }
}

// Visits each resource on the path of each of a request's locks, with the mode that it needs there.
fn each_place(request: Request, visit: fn([Text], Mode)) {
  for lock in request.locks {
    for depth in 0..lock.resource.size + 1 {
      visit(lock.resource[..depth], mode_at(depth, lock.resource, lock.access))
    }
  }
}

pub spec fn Checklists.unchecked_count(self, waiter: Age) -> Int {
  if @unchecked.get(waiter) is some(places) { places.size } else { 0 }
}
