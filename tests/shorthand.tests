// What the tests of the whole table share. A lock is written as "S a/x", where S is shared and X is
// exclusive, and a list of locks as "S a, X b".

import locktable { Access, Blocked, Event, Id, LockTable, Need, parse_path }

// It's a day after the clock's first moment, so that a test can step back from it.
pub const start = MonotonicTime.distant_past() + 24h

// Transactions 0 to `last` have begun, and a lower id is older. An age is ten times its id, so that
// a test fails if the table takes one for the other.
pub fn new_table(last: Id = 9) -> LockTable {
  table_with_ages(List.filled_by(last + 1, id => (id, id * 10)))
}

pub fn table_with_ages(ages: [(Id, Int)]) -> LockTable {
  var locks = LockTable()
  for (id, age) in ages { locks.begin(id, age) }
  locks
}

// A new table in which these locks have been granted.
pub fn holding(held: [(Id, Str)]) -> LockTable {
  var locks = new_table()
  for (id, lock) in held { expect ask(edit locks, id, lock) == [:granted(id)] }
  locks
}

// Asks for one lock by `request`, or for several by `request_all`, at some time after `start`. A
// "#" stands for the transaction's id, so "X t/#" is a row of its own.
pub fn ask(
  edit locks: LockTable,
  id: Id,
  list: Str,
  timeout: Duration? = none,
  at: Duration = 0s,
) -> List<Event> {
  needs = list.replace("#", "{id}").split(',').map(lock => need(lock.trim()))
  if needs is [only] {
    return locks.request(id, only.resource, only.access, start + at, timeout)
  }

  locks.request_all(id, needs, start + at, timeout)
}

pub fn need(lock: Str) -> Need {
  access = if lock.starts_with("X") { Access.exclusive } else { Access.shared }
  Need { resource: parse_path(lock[2..]), access }
}

pub fn blocked(lock: Str, blockers: [Id]) -> Blocked {
  Blocked { resource: need(lock).resource, access: need(lock).access, blockers }
}
