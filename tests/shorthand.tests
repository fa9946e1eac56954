// Lets a test write a lock as "S a/x". A transaction's id is its age, so 1 is the oldest.

import locktable { Access, Blocked, Id, LockTable, Need, parse_path }

pub const start = MonotonicTime.distant_past() + 24h

pub fn new_table() -> LockTable {
  var locks = LockTable()
  for id in 1..=9 { locks.begin(id, age: id) }
  locks
}

// Reads a lock such as "S a/x", where S is shared and X is exclusive.
pub fn need(lock: Str) -> Need {
  access = if lock.starts_with("X") { Access.exclusive } else { Access.shared }
  Need { resource: parse_path(lock[2..]), access }
}

pub fn blocked(lock: Str, blockers: [Id]) -> Blocked {
  Blocked { resource: need(lock).resource, access: need(lock).access, blockers }
}

pub fn holding(held: [(Id, Str)]) -> LockTable {
  var locks = new_table()
  for (id, lock) in held {
    expect locks.request(id, need(lock).resource, need(lock).access, start) == [:granted(id)]
  }

  locks
}
