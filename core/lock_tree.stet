// A set of locks, with the intention locks that they take on their ancestors. Those let it find a
// conflict by looking along one path, however many locks there are below or beside it.

import ./marks { Age, Marks }
import ./modes { Access, Mode, are_compatible, direct_mode, intention_mode }
import ./resources { Resource }

pub data Lock { owner: Age, resource: Resource, access: Access }

// Another transaction whose lock conflicts with a given one. They meet at the resource that has the
// first `depth` names of the given lock's.
pub data Rival { owner: Age, depth: Size }

// A transaction has at most one lock on a resource. The locks here may conflict with each other.
pub type LockTree { locks: Map<Age, Map<Resource, Access>>, marks: Marks }

pub fn LockTree.new() -> LockTree { LockTree { locks: Map(), marks: Marks() } }

pub fn LockTree.get(self, owner: Age, resource: [Text]) -> Access? {
  try (try @locks.get(owner)).get(resource)
}

// Returns the modes that a transaction has on a resource, which include its intention locks.
pub fn LockTree.modes(self, owner: Age, resource: [Text]) -> List<Mode> {
  Mode.all.filter(mode => @marks.count(resource, mode, owner) > 0)
}

// Adds a lock, in place of any that its owner has on that resource.
pub fn LockTree.put(edit self, lock: Lock) {
  @remove(lock.owner, lock.resource)
  @locks.get_or_insert(lock.owner, Map())[lock.resource] = lock.access
  mark_path(edit @marks, lock.owner, lock.resource, lock.access)
}

// Removes a lock, if it's there.
pub fn LockTree.remove(edit self, owner: Age, resource: [Text]) {
  edit owned = @locks.get(owner) else return
  access = owned.swap_remove(resource) else return
  if owned.is_empty() { @locks.swap_remove(owner) }
  unmark_path(edit @marks, owner, resource, access)
}

pub fn LockTree.remove_all(edit self, owner: Age) {
  owned = @locks.swap_remove(owner) else return
  for resource, access in owned { unmark_path(edit @marks, owner, resource, access) }
}

// Whether a lock's owner has the mode here that the lock would take at this depth of its path.
pub fn LockTree.has_mark_of(self, lock: Lock, depth: Int) -> Bool {
  @marks.count(lock.resource[..depth], mode_at(depth, lock.resource, lock.access), lock.owner) > 0
}

// Returns the youngest of a lock's rivals that is older than the limit, if there is one.
pub fn LockTree.youngest_rival(self, lock: Lock, older_than: Age? = none) -> Rival? {
  var youngest: Rival? = none
  for depth in 0..lock.resource.size + 1 {
    wanted = mode_at(depth, lock.resource, lock.access)
    for mode in Mode.all {
      if are_compatible(mode, wanted) { continue }
      owner = @marks.youngest(lock.resource[..depth], mode, lock.owner, older_than) else continue
      if youngest is some(best) and best.owner >= owner { continue }
      youngest = Rival { owner, depth }
    }
  }

  youngest
}

// Returns the mode that a lock takes on the first `depth` names of its resource.
fn mode_at(depth: Int, resource: [Text], access: Access) -> Mode {
  if depth == resource.size { direct_mode(access) } else { intention_mode(access) }
}

fn mark_path(edit marks: Marks, owner: Age, resource: [Text], access: Access) {
  for depth in 0..resource.size + 1 {
    marks.add(resource[..depth], mode_at(depth, resource, access), owner)
  }
}

fn unmark_path(edit marks: Marks, owner: Age, resource: [Text], access: Access) {
  for depth in 0..resource.size + 1 {
    marks.remove(resource[..depth], mode_at(depth, resource, access), owner)
  }
}
