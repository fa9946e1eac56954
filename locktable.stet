// A lock table for nested resources, such as a database's tables and rows or a tree of folders.
//
// It never blocks and reads no clock. Each call returns events, which say who was granted a lock,
// timed out or must abort, and the caller passes them on. A call that fails changes nothing.
//
// What all calls have in common is claimed below `LockTable`, and by `serves` in laws.stet, which
// is what a call owes to everyone else. The rest of a call's claims are its own.

pub module

// The package has no `panic` of its own. It can't say `must not panic`, only because a SortedMap
// panics at 2^48 entries.
must only panic explicitly
must terminate

part laws, lemmas

import ./core/arbiter { Arbiter, Notice, covers, holds_up_an_older, is_due }
import ./core/lock_tree { Lock, conflict, entangle, mode_on }
import ./core/marks
import ./core/modes
import ./core/obstacles { blocks }
import ./core/requests { Request, asked }
import ./core/resources

pub type Access = modes.Access
pub type Mode = modes.Mode
pub type Resource = resources.Resource
pub type Need = requests.Need
pub type EmptyPath = resources.EmptyPath
pub type ClimbingPath = resources.ClimbingPath
pub type TooDeepPath = resources.TooDeepPath

// The caller's own number for a transaction.
pub type Id = Int

// A transaction's rank, where a lower number is older. Give jobs theirs in the order that they
// first start, with gaps between, and give a helper one just after its job's.
pub type Age = marks.Age

// A transaction has one request at a time, so its id says which request an event is about.
pub type Event =
  | granted(Id)
  // The request is dropped, and the transaction keeps what it held.
  | timed_out(Id)
  // This is sent once, and answers any request that was waiting. The transaction keeps its locks
  // until the caller has undone its work and calls `restart` or `finish`.
  | must_abort(Id)

// A lock that a transaction is waiting for, and those who are in its way, oldest first.
pub data Blocked { resource: Resource, access: Access, blockers: List<Id> }

pub type Status = running | waiting | wounded

pub type Refusal =
  | id_in_use
  | age_in_use
  | unknown_transaction
  | already_waiting
  | wounded
  | not_waiting
  | not_held
  | would_conflict
  | would_pass_waiter

pub Refusal is Shown {
  fn text(self) -> Text {
    match self {
      :id_in_use => "a transaction with that id has begun and not finished"
      :age_in_use => "another transaction has that age"
      :unknown_transaction => "that transaction hasn't begun, or has finished"
      :already_waiting => "that transaction is already waiting for a lock"
      :wounded => "that transaction was told to abort, and has to restart or finish"
      :not_waiting => "that transaction isn't waiting for a lock"
      :not_held => "that transaction wasn't granted a lock on that resource"
      :would_conflict =>
        "the giver has a lock above or below that one, which would conflict with it"
      :would_pass_waiter => "a transaction that is older than the receiver is waiting for that lock"
    }
  }
}

pub type LockTable { ages: Map<Id, Age>, ids: Map<Age, Id>, arbiter: Arbiter }
  claim @arbiter.is_settled()
  claim every id, age in @ages { @ids.get(age) == id }
  claim every age, id in @ids { @ages.get(id) == age }
  claim every age: Age, node: Resource {
    @ids.has(age)
      or (@arbiter.held.get(age, node) is none
        and @arbiter.queue.get(age) is none
        and not @arbiter.wounded.has(age))
  }
  // A call that is refused changes nothing.
  claim every pub method {
    if fails { identical(self, old self) }
  }
  // A transaction keeps its age from its `begin` to its `finish`.
  claim every pub method except [begin, finish] { identical(@ages, old @ages) }
  // Only a request wounds anyone.
  claim every pub method except [request, request_all] {
    every who: Id {
      if @status(who) == :wounded { (old self).status(who) == :wounded }
    }
  }
  // A wound lasts until its transaction's own `restart` or `finish`.
  claim every pub method except [restart, finish] {
    every who: Id { @stays_wounded(old self, who) }
  }

// Turns a path such as "src/lib/" into a resource. It drops empty names and ".". It refuses a path
// that is empty, has "..", or else has more than 256 names.
pub fn parse_path(path: Str) -> Resource fails EmptyPath | ClimbingPath | TooDeepPath {
  spec parts = path.bytes.parts('/')
  spec names = parts.filter(part => part != "" and part != ".")

  claim fails == (path.is_empty() or parts.has("..") or names.size > 256)
  claim if path.is_empty() { fails EmptyPath {} }
  claim if parts.has("..") { fails ClimbingPath { .. } }
  claim if not parts.has("..") and names.size > 256 { fails TooDeepPath {} }
  claim if succeeds { result.map(name => name.bytes) == names }

  resources.parse_path(path)
}

pub fn LockTable.new() -> LockTable {
  claim every who: Id { result.status(who) is none }

  LockTable { ages: Map(), ids: Map(), arbiter: Arbiter() }
}

// Adds a transaction. Its id and its age can be used again once it has finished.
pub fn LockTable.begin(edit self, id: Id, age: Age) fails Refusal {
  claim fails == (old @ages.has(id) or old @ids.has(age))
  claim if fails {
    if old @ages.has(id) { fails :id_in_use } else { fails :age_in_use }
  }

  claim every who: Id, node: Resource { @held(who, node) == (old self).held(who, node) }
  claim if succeeds { @ages.get(id) == age and @status(id) == :running }
  claim every who: Id { who == id or @ages.get(who) == (old @ages).get(who) }
  claim identical(@arbiter, old @arbiter)

  if @ages.has(id) { fail :id_in_use }
  if @ids.has(age) { fail :age_in_use }
  @ages[id] = age
  @ids[age] = id
}

// Asks for a lock on a resource and all that is below it, or upgrades a shared lock to an exclusive
// one. The answer is an event, from this call or a later one. Younger transactions that hold
// something in the way are told to abort.
//
// With no timeout it waits as long as it takes. With one of zero or less it's answered at once, and
// wounds nobody.
pub fn LockTable.request(
  edit self,
  id: Id,
  resource: [Text],
  access: Access,
  now: MonotonicTime,
  timeout: Duration? = none,
) -> List<Event> fails Refusal {
  spec needs = [Need { resource, access }]
  spec deadline = timeout.map(wait => now + wait)

  claim if (old self).why_not_running(id) is some(why) { fails why } else { succeeds }
  claim if succeeds { @takes_request(old self, result, id, needs, deadline, now) }
  claim if succeeds {
    every who: Id { who == id or @serves(old self, result, who, now) }
  }

  request = Request.single(Lock { owner: @age_of_running(id), resource, access })
  notices = @arbiter.request(request, timeout.map(wait => now + wait), now)
  events = @to_events(notices)
  proof a_request_is_taken(old self, self, notices, events, id, needs, request, deadline, now)
  events
}

// Asks for several locks in one request, which gets one answer, as `request` does. It takes none of
// them until it can have them all, and meanwhile keeps its place for each, even one that is free.
// A resource that is named twice is asked for once, as exclusive if either says so.
pub fn LockTable.request_all(
  edit self,
  id: Id,
  needs: [Need],
  now: MonotonicTime,
  timeout: Duration? = none,
) -> List<Event> fails Refusal {
  spec deadline = timeout.map(wait => now + wait)

  claim if (old self).why_not_running(id) is some(why) { fails why } else { succeeds }
  claim if succeeds { @takes_request(old self, result, id, needs, deadline, now) }
  claim if succeeds {
    every who: Id { who == id or @serves(old self, result, who, now) }
  }

  request = Request(@age_of_running(id), needs)
  notices = @arbiter.request(request, timeout.map(wait => now + wait), now)
  events = @to_events(notices)
  proof a_request_is_taken(old self, self, notices, events, id, needs, request, deadline, now)
  events
}

// Times out the requests whose deadlines have come, as every call that is given the time does.
pub fn LockTable.advance(edit self, now: MonotonicTime) -> List<Event> {
  claim every who: Id { @serves(old self, result, who, now) }

  notices = @arbiter.advance(now)
  events = @to_events(notices)
  proof events_tell_what_notices_do(old self, self, notices, events, now)
  events
}

// Returns when `advance` next has something to do.
pub fn LockTable.next_deadline(self) -> MonotonicTime? {
  claim if result is some(first) {
    any who: Id { @deadline(who) == first }
  }

  claim every who: Id {
    if @deadline(who) is some(time) { result is some(first) and first <= time }
  }

  (try @arbiter.queue.first_due()).0
}

// Withdraws a waiting request, which then gets no answer.
pub fn LockTable.cancel(edit self, id: Id, now: MonotonicTime) -> List<Event> fails Refusal {
  claim fails == ((old self).status(id) != :waiting)
  claim if fails {
    if (old self).status(id) is none { fails :unknown_transaction } else { fails :not_waiting }
  }

  claim if succeeds {
    every who: Id { who == id or @serves(old self, result, who, now) }
  }

  claim if succeeds { @status(id) != :waiting and not mentions(result, id) }
  claim every node: Resource { @held(id, node) == (old self).held(id, node) }

  owner = @age_of(id)
  if @status(id) != :waiting { fail :not_waiting }
  notices = @arbiter.cancel(owner, now)
  events = @to_events(notices)
  proof events_tell_what_notices_do(old self, self, notices, events, now)
  events
}

// Releases one lock early, with the intention locks that only it needed. Locks that the transaction
// asked for above or below it stay.
pub fn LockTable.release(edit self, id: Id, resource: [Text], now: MonotonicTime) -> List<Event>
    fails Refusal {
  claim fails == ((old self).held(id, resource) is none)
  claim if fails {
    if (old self).status(id) is none { fails :unknown_transaction } else { fails :not_held }
  }

  claim if succeeds {
    every who: Id { who == id or @serves(old self, result, who, now) }
  }

  // Its owner is served as the others are, but for this lock.
  claim if succeeds {
    @answers(old self, result, id, now) and @passed_nobody(result, id) and every node: Resource {
      node == resource or @holds_as_told(old self, result, id, node)
    }
  }

  // The lock is gone, unless a request for it was waiting and is granted in this call.
  claim if succeeds {
    @held(id, resource)
      == if result.has(:granted(id)) { (old self).wanted(id, resource) } else { none }
  }

  owner = @age_of(id)
  if @held(id, resource) is none { fail :not_held }
  notices = @arbiter.release(owner, resource, now)
  events = @to_events(notices)
  proof events_tell_what_notices_do(old self, self, notices, events, now)
  events
}

// Moves a lock from one running transaction to another, shared or exclusive as it is, so that it's
// never free in between. The move has no event, and the giver's other locks stay.
//
// It's refused if one of those would then conflict with it, or if a transaction that is older than
// the receiver would be left waiting for it.
pub fn LockTable.hand_over(
  edit self,
  giver: Id,
  receiver: Id,
  resource: [Text],
  now: MonotonicTime,
) -> List<Event> fails Refusal {
  spec had = (old self).held(giver, resource)
  spec can_give = (old self).status(giver) == :running and had is not none
  spec are_ready = can_give and (old self).status(receiver) == :running
  spec would_conflict = giver != receiver and (old self).would_keep_a_conflict(giver, resource)
  spec would_pass =
    had is some(access) and (old self).has_older_waiter(receiver, resource, access, now)

  claim fails == (not are_ready or would_conflict or would_pass)
  claim if (old self).why_not_running(giver) is some(why) { fails why }
  claim if (old self).status(giver) == :running and had is none { fails :not_held }
  claim if can_give and (old self).why_not_running(receiver) is some(why) { fails why }
  claim if are_ready and would_conflict { fails :would_conflict }
  claim if are_ready and not would_conflict and would_pass { fails :would_pass_waiter }

  // The lock is never free: unless the call is refused, the receiver has it.
  claim if succeeds {
    @held(receiver, resource) == had and (giver == receiver or @held(giver, resource) is none)
  }

  // The receiver had nothing stronger there, and no other lock of either changes.
  claim @still_holds(old self, receiver, resource)
  claim every who: Id, node: Resource {
    if (who == giver or who == receiver) and node != resource {
      @held(who, node) == (old self).held(who, node)
    }
  }

  // Nobody who was waiting for it gets in.
  claim if succeeds {
    every who: Id, node: Resource {
      if had is some(access)
          and excludes((old self).wanted(who, node), access)
          and (node.is_prefix_of(resource) or resource.is_prefix_of(node)) {
        not result.has(:granted(who))
      }
    }
  }

  // The two are told nothing and keep running, and the receiver has passed nobody.
  claim if succeeds {
    @status(giver) == :running
      and @status(receiver) == :running
      and not mentions(result, giver)
      and not mentions(result, receiver)
  }

  claim if succeeds {
    every waiter: Id {
      if @waits_for(waiter, receiver) { @ages[receiver] < @ages[waiter] }
    }
  }

  claim if succeeds {
    every who: Id {
      who == giver or who == receiver or @serves(old self, result, who, now)
    }
  }

  owner = @age_of_running(giver)
  access = @held(giver, resource) else fail :not_held
  lock = Lock { owner, resource, access }
  moved = Lock { ..lock, owner: @age_of_running(receiver) }
  proof a_kept_conflict_is_entangled(self, giver, lock)
  proof an_older_waiter_is_a_live_rival(self, receiver, moved, now)
  if giver != receiver and @arbiter.held.is_entangled(lock) { fail :would_conflict }
  if @arbiter.queue.has_live_rival_ahead(moved, now) { fail :would_pass_waiter }

  // The move can't weaken a lock that the receiver has.
  prove if giver != receiver { @held(receiver, resource) != :exclusive } by {
    prove @arbiter.held.has(lock)
    prove not @arbiter.held.has(Lock { ..moved, access: :exclusive })
  }

  notices = @arbiter.hand_over(lock, moved.owner, now)
  events = @to_events(notices)
  proof events_tell_what_notices_do(old self, self, notices, events, now)
  prove every who: Id {
    who == giver or who == receiver or @serves(old self, events, who, now)
  }

  proof a_held_lock_keeps_waiters_out(old self, self, events, moved)
  events
}

// Starts a transaction again after an abort. It loses its locks, its request and its wound, but
// keeps its age, so those who began after it can never abort it.
pub fn LockTable.restart(edit self, id: Id, now: MonotonicTime) -> List<Event> fails Refusal {
  claim fails == ((old self).status(id) is none)
  claim if fails { fails :unknown_transaction }
  claim every who: Id { who == id or @stays_wounded(old self, who) }
  claim if succeeds {
    @status(id) == :running and every node: Resource { @held(id, node) is none }
  }

  claim if succeeds { not mentions(result, id) }
  claim if succeeds {
    every who: Id { who == id or @serves(old self, result, who, now) }
  }

  notices = @arbiter.release_all(@age_of(id), now)
  events = @to_events(notices)
  proof events_tell_what_notices_do(old self, self, notices, events, now)
  events
}

// Ends a transaction, whether it committed or aborted. This releases its locks and withdraws its
// request.
pub fn LockTable.finish(edit self, id: Id, now: MonotonicTime) -> List<Event> fails Refusal {
  claim fails == ((old self).status(id) is none)
  claim if fails { fails :unknown_transaction }
  claim every who: Id { who == id or @stays_wounded(old self, who) }
  claim every who: Id { who == id or @ages.get(who) == (old @ages).get(who) }
  claim @status(id) is none

  claim if succeeds { not mentions(result, id) }
  claim if succeeds {
    every who: Id { who == id or @serves(old self, result, who, now) }
  }

  owner = @age_of(id)
  @ages.swap_remove(id)
  @ids.swap_remove(owner)
  notices = @arbiter.release_all(owner, now)
  events = @to_events(notices)
  proof events_tell_what_notices_do(old self, self, notices, events, now)
  events
}

// Returns none if the transaction hasn't begun, or has finished.
pub fn LockTable.status(self, id: Id) -> Status? {
  owner = try @ages.get(id)
  if @arbiter.wounded.has(owner) { return :wounded }
  if @arbiter.queue.get(owner) is not none { :waiting } else { :running }
}

// Returns each lock of a transaction's waiting request that is blocked, in the order first named.
// Those in its way hold a conflicting lock, wounded or not, or are older and are waiting for one.
pub fn LockTable.in_the_way(self, id: Id) -> List<Blocked> {
  claim result.is_empty() == (@status(id) != :waiting)
  claim every blocked in result { @explains(blocked, id) }

  // No lock that is blocked is left out.
  claim every node: Resource, other: Id {
    if @wanted(id, node) is some(access) and @stands_between(other, id, node, access) {
      any blocked in result { blocked.resource == node }
    }
  }

  owner = @ages.get(id) else return []
  request = @arbiter.queue.get(owner) else return []
  var found = List<Blocked>()
  for at, lock in request.locks {
    invariant every blocked in found { @explains(blocked, id) }
    invariant every i: Int, other: Id {
      if 0 <= i < at
          and @stands_between(other, id, request.locks[i].resource, request.locks[i].access) {
        any blocked in found { blocked.resource == request.locks[i].resource }
      }
    }

    invariant if found.is_empty() {
      every done in request.locks[..at] { not @arbiter.is_blocked(done) }
    }

    blockers = @blockers(lock)
    if blockers.is_empty() { continue }
    found.push(Blocked { resource: lock.resource, access: lock.access, blockers })
  }

  found
}

// Returns the lock that a transaction was granted on just this resource, and not on an ancestor.
pub fn LockTable.held(self, id: Id, resource: [Text]) -> Access? {
  @arbiter.held.get(try @ages.get(id), resource)
}

// Returns all the modes that a transaction has on a resource, with its intention locks. Shared
// together with intention exclusive is what databases call SIX.
pub fn LockTable.modes(self, id: Id, resource: [Text]) -> List<Mode> {
  claim every mode: Mode {
    result.has(mode) == any node: Resource {
      @held(id, node) is some(access) and mode_on(node, access, resource) == mode
    }
  }

  owner = @ages.get(id) else return []
  prove every node: Resource {
    if @held(id, node) is some(access) { @arbiter.held.has(Lock { owner, resource: node, access }) }
  }

  @arbiter.held.modes(owner, resource)
}

fn LockTable.age_of(self, id: Id) -> Age fails Refusal {
  @ages.get(id) else fail :unknown_transaction
}

// Only a transaction that is running can make a request, or give or receive a lock.
fn LockTable.age_of_running(self, id: Id) -> Age fails Refusal {
  owner = @age_of(id)
  if @status(id) == :waiting { fail :already_waiting }
  if @status(id) == :wounded { fail :wounded }
  owner
}

fn LockTable.blockers(self, lock: Lock) -> List<Id> {
  proved require @ids.has(lock.owner)
  claim result.is_empty() == not @arbiter.is_blocked(lock)
  claim @is_oldest_first(result)
  claim every other: Id {
    result.has(other) == @stands_between(other, @ids[lock.owner], lock.resource, lock.access)
  }

  prove every other: Id {
    @stands_between(other, @ids[lock.owner], lock.resource, lock.access) == any rival: Lock {
      @ages.get(other) == rival.owner and blocks(@arbiter.held, @arbiter.queue, rival, lock)
    }
  } by {
    standing_between_is_blocking(self, other, @ids[lock.owner], lock)
  }

  @arbiter.blockers(lock).map(age => @ids[age])
}

// Names each notice's transaction by its id, and not by its age.
fn LockTable.to_events(self, notices: [Notice]) -> List<Event> {
  proved require every age: Age {
    @ids.has(age)
      or (notices.count_of(:granted(age)) == 0
        and notices.count_of(:timed_out(age)) == 0
        and notices.count_of(:must_abort(age)) == 0)
  }

  claim @are_by_id(result, notices)

  notices.map(notice => match notice {
    :granted(age) => Event.granted(@ids[age])
    :timed_out(age) => Event.timed_out(@ids[age])
    :must_abort(age) => Event.must_abort(@ids[age])
  })
}
