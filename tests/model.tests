// A slow and plain lock table, written from SPEC.md and NOTES.md. It has no intention locks and no
// indexes: it compares every pair of locks by their paths, and looks at every waiter in each call.

import locktable { Access, Blocked, Event, Mode, Refusal, Status }

pub data Lock { path: List<Text>, access: Access }

pub data Transaction {
  id: Int,
  age: Int,
  locks: List<Lock> = [],
  wants: List<Lock>? = none,
  deadline: MonotonicTime? = none,
  is_wounded: Bool = false,
}

// The transactions are kept oldest first.
pub data Model { transactions: List<Transaction> = [] }

pub fn clash(a: Lock, b: Lock) -> Bool {
  common = min(a.path.size, b.path.size)
  a.path[..common] == b.path[..common] and (a.access == :exclusive or b.access == :exclusive)
}

fn clashes(locks: [Lock], lock: Lock) -> Bool { locks.any(other => clash(other, lock)) }

// Each resource stays where it was first named, and is exclusive if any of its mentions is.
fn without_repeats(list: [Lock]) -> List<Lock> {
  var wanted = List<Lock>()
  for lock in list {
    if wanted.any(earlier => earlier.path == lock.path) { continue }
    exclusive = Lock { path: lock.path, access: :exclusive }
    wanted.push(if list.has(exclusive) { exclusive } else { lock })
  }

  wanted
}

pub fn Model.begin(edit self, id: Int, age: Int) {
  if @transactions.any(other => other.id == id) { fail Refusal.id_in_use }
  if @transactions.any(other => other.age == age) { fail Refusal.age_in_use }
  @transactions.push(Transaction { id, age })
  @transactions.sort_by(other => other.age)
}

pub fn Model.request(
  edit self,
  id: Int,
  list: [Lock],
  now: MonotonicTime,
  timeout: Duration?,
) -> List<Event> {
  at = @position_of_running(id)
  var events = @expire(now)
  wanted = without_repeats(list)
  if not wanted.any(lock => @is_blocked(at, lock)) {
    events.push(@grant(at, wanted))
  } else if timeout is some(wait) and wait <= 0s {
    events.push(:timed_out(id))
  } else {
    @transactions[at].wants = wanted
    @transactions[at].deadline = timeout.map(wait => now + wait)
    for younger in reverse at + 1..@transactions.size {
      edit other = @transactions[younger]
      if not other.is_wounded and wanted.any(lock => clashes(other.locks, lock)) {
        other.is_wounded = true
        other.wants = none
        events.push(:must_abort(other.id))
      }
    }
  }

  events + @advance(now)
}

pub fn Model.cancel(edit self, id: Int, now: MonotonicTime) -> List<Event> {
  at = @position(id)
  if @transactions[at].wants is none { fail Refusal.not_waiting }
  @transactions[at].wants = none
  @advance(now)
}

pub fn Model.release(edit self, id: Int, path: [Text], now: MonotonicTime) -> List<Event> {
  at = @position(id)
  if @held(id, path) is none { fail Refusal.not_held }
  @transactions[at].locks.retain(lock => lock.path != path)
  @advance(now)
}

// Makes the whole call on a copy, and keeps that unless it has broken a rule.
pub fn Model.hand_over(
  edit self,
  giver: Int,
  receiver: Int,
  path: [Text],
  now: MonotonicTime,
) -> List<Event> {
  from = @position_of_running(giver)
  lock = Lock { path, access: @held(giver, path) else fail Refusal.not_held }
  to = @position_of_running(receiver)
  var after = copy self
  after.transactions[from].locks.retain(held => held.path != path)
  after.transactions[to].locks.push_unique(lock)
  events = after.advance(now)
  if from != to and clashes(after.transactions[from].locks, lock) { fail Refusal.would_conflict }
  if after.transactions[..to].any(older => older.wants is some(wanted) and clashes(wanted, lock)) {
    fail Refusal.would_pass_waiter
  }

  @transactions = after.transactions
  events
}

pub fn Model.restart(edit self, id: Int, now: MonotonicTime) -> List<Event> {
  at = @position(id)
  @transactions[at] = Transaction { id, age: @transactions[at].age }
  @advance(now)
}

pub fn Model.finish(edit self, id: Int, now: MonotonicTime) -> List<Event> {
  _ = @transactions.remove(@position(id))
  @advance(now)
}

pub fn Model.advance(edit self, now: MonotonicTime) -> List<Event> {
  var events = @expire(now)
  for at in 0..@transactions.size {
    if @transactions[at].wants is some(wanted) and not wanted.any(lock => @is_blocked(at, lock)) {
      events.push(@grant(at, wanted))
    }
  }

  events
}

pub fn Model.next_deadline(self) -> MonotonicTime? {
  @transactions.filter(each => each.wants is not none).filter_map(each => each.deadline).min()
}

pub fn Model.status(self, id: Int) -> Status? {
  found = try @transactions.first_where(each => each.id == id)
  if found.is_wounded { :wounded } else if found.wants is none { :running } else { :waiting }
}

pub fn Model.held(self, id: Int, path: [Text]) -> Access? {
  found = try @transactions.first_where(each => each.id == id)
  found.locks.first_where(lock => lock.path == path)?.access
}

pub fn Model.modes(self, id: Int, path: [Text]) -> List<Mode> {
  found = @transactions.first_where(each => each.id == id) else return []
  below = found.locks.filter(lock => lock.path.size > path.size and lock.path[..path.size] == path)
  Mode.all.filter(mode => match mode {
    :intention_shared => below.any(lock => lock.access == :shared)
    :intention_exclusive => below.any(lock => lock.access == :exclusive)
    :shared => @held(id, path) == :shared
    :exclusive => @held(id, path) == :exclusive
  })
}

pub fn Model.in_the_way(self, id: Int) -> List<Blocked> {
  at = @transactions.find_where(each => each.id == id) else return []
  wanted = @transactions[at].wants else return []
  all = wanted.map(lock => Blocked {
    resource: lock.path,
    access: lock.access,
    blockers: @blockers(at, lock),
  })

  all.filter(each => not each.blockers.is_empty())
}

fn Model.position(self, id: Int) -> Int {
  @transactions.find_where(each => each.id == id) else fail Refusal.unknown_transaction
}

fn Model.position_of_running(self, id: Int) -> Int {
  at = @position(id)
  if @transactions[at].wants is not none { fail Refusal.already_waiting }
  if @transactions[at].is_wounded { fail Refusal.wounded }
  at
}

fn Model.is_blocked(self, at: Int, lock: Lock) -> Bool { not @blockers(at, lock).is_empty() }

fn Model.blockers(self, at: Int, lock: Lock) -> List<Int> {
  var ids = List<Int>()
  for position, other in @transactions {
    holds = position != at and clashes(other.locks, lock)
    is_ahead = position < at and other.wants is some(wanted) and clashes(wanted, lock)
    if holds or is_ahead { ids.push(other.id) }
  }

  ids
}

fn Model.grant(edit self, at: Int, wanted: [Lock]) -> Event {
  edit owner = @transactions[at]
  owner.wants = none
  for lock in wanted {
    if owner.locks.has(Lock { path: lock.path, access: :exclusive }) { continue }
    owner.locks.retain(held => held.path != lock.path)
    owner.locks.push(lock)
  }

  :granted(owner.id)
}

fn Model.expire(edit self, now: MonotonicTime) -> List<Event> {
  var events = List<Event>()
  while @next_deadline() is some(due) and due <= now {
    for edit each in @transactions {
      if each.wants is not none and each.deadline == due {
        each.wants = none
        events.push(:timed_out(each.id))
      }
    }
  }

  events
}
