// A set of locks, with the intention locks that they take on their ancestors. Those let it find a
// conflict by looking along one path, however many locks there are below or beside it.

import ./marks { Age, Marks, ages_within, is_within }
import ./modes { Access, Mode, are_compatible, direct_mode, intention_mode }
import ./resources { Resource }

pub data Lock { owner: Age, resource: Resource, access: Access }

// Another transaction whose lock conflicts with a given one. They meet at the resource that has the
// first `depth` names of the given lock's.
pub data Rival { owner: Age, depth: Size }

// A transaction has at most one lock on a resource. The locks here may conflict with each other.
pub type LockTree { locks: Map<Age, Map<Resource, Access>>, marks: Marks }
  // There are marks for just the locks that are here.
  claim every owner: Age, node: Resource, mode: Mode {
    @marks.count(node, mode, owner)
      == if @locks.get(owner) is some(owned) { takers(owned, node, mode) } else { 0 }
  }

pub fn LockTree.new() -> LockTree {
  claim every who: Age { not result.has_set_aside(who) }
  claim every who: Age, node: Resource { result.get(who, node) is none }

  LockTree { locks: Map(), marks: Marks() }
}

pub fn LockTree.get(self, owner: Age, resource: [Text]) -> Access? {
  try (try @locks.get(owner)).get(resource)
}

// Returns the modes that a transaction has on a resource, which include its intention locks.
pub fn LockTree.modes(self, owner: Age, resource: [Text]) -> List<Mode> {
  claim every mode: Mode {
    if result.has(mode) {
      any lock: Lock {
        @has(lock) and lock.owner == owner and mode_on(lock.resource, lock.access, resource) == mode
      }
    }
  } by {
    marks_have_locks(self)
  }

  claim every lock: Lock {
    if @has(lock)
        and lock.owner == owner
        and mode_on(lock.resource, lock.access, resource) is some(mode) {
      result.has(mode)
    }
  } by {
    lock_has_marks(self, lock, resource)
  }

  Mode.all.filter(mode => @marks.count(resource, mode, owner) > 0)
}

// Whether a lock's owner has another, above or below it, that would conflict with it if they had
// different owners.
pub fn LockTree.is_entangled(self, lock: Lock) -> Bool {
  claim result == any other: Lock { @has(other) and entangle(lock, other) }

  for depth in 0..lock.resource.size {
    above = @get(lock.owner, lock.resource[..depth]) else continue
    prove @has(Lock { owner: lock.owner, resource: lock.resource[..depth], access: above })
    if above == :exclusive or lock.access == :exclusive { return true }
  }

  modes = @modes(lock.owner, lock.resource)
  modes.has(:intention_exclusive) or (modes.has(:intention_shared) and lock.access == :exclusive)
}

// Adds a lock, in place of any that its owner has on that resource.
pub fn LockTree.put(edit self, lock: Lock) {
  claim every who: Age, node: Resource {
    @get(who, node)
      == if who == lock.owner and node == lock.resource {
        some(lock.access)
      } else {
        (old self).get(who, node)
      }
  }

  claim @sets_no_more_aside(old self)

  @remove(lock.owner, lock.resource)
  @locks.get_or_insert(lock.owner, Map())[lock.resource] = lock.access
  mark_path(edit @marks, lock.owner, lock.resource, lock.access)
}

// Removes a lock, if it's there.
pub fn LockTree.remove(edit self, owner: Age, resource: [Text]) {
  claim every who: Age, node: Resource {
    @get(who, node)
      == if who == owner and node == resource { none } else { (old self).get(who, node) }
  }

  claim @sets_no_more_aside(old self)

  edit owned = @locks.get(owner) else return
  access = owned.swap_remove(resource) else return
  if owned.is_empty() { @locks.swap_remove(owner) }
  unmark_path(edit @marks, owner, resource, access)
}

// Removes and returns all of a transaction's locks.
pub fn LockTree.remove_all(edit self, owner: Age) -> ignorable Map<Resource, Access> {
  claim every node: Resource { result.get(node) == (old self).get(owner, node) }
  claim every who: Age, node: Resource {
    @get(who, node) == if who == owner { none } else { (old self).get(who, node) }
  }

  claim @sets_no_more_aside(old self) and not @has_set_aside(owner)

  owned = @locks.swap_remove(owner) else return Map()
  for at in 0..owned.size {
    invariant @marks.sets_no_more_aside(old @marks)
    invariant every node: Resource, mode: Mode, who: Age {
      @marks.count(node, mode, who)
        == (old @marks).count(node, mode, who)
          - if who == owner {
            owned.entry_list()[..at].count(entry => mode_on(entry.key, entry.value, node) == mode)
          } else {
            0
          }
    }

    unmark_path(edit @marks, owner, owned.key_at(at), owned.value_at(at))
  }

  owned
}

// Sets a wounded rival's marks aside where it meets a lock, so that later searches for whom to
// wound don't each step over it there. It holds just what it did, and blocks just whom it did.
pub fn LockTree.set_aside(edit self, rival: Rival, lock: Lock) {
  require rival.depth <= lock.resource.size
  claim every who: Age, node: Resource { @get(who, node) == (old self).get(who, node) }
  claim every who: Age {
    who == rival.owner or @has_set_aside(who) == (old self).has_set_aside(who)
  }

  for mode in Mode.all {
    @marks.set_aside(lock.resource[..rival.depth], mode, rival.owner)
  }
}

// Returns all of a lock's rivals that are older than the limit, if there is one.
pub fn LockTree.rivals(self, lock: Lock, older_than: Age? = none) -> List<Age> {
  claim every who: Age {
    result.has(who) == (is_within(who, older_than) and @has_rival(who, lock))
  }

  var found = List<Age>(), limit = older_than
  while @youngest_rival(lock, limit) is some(rival) {
    decreases ages_within(limit)
    invariant every who: Age {
      if is_within(who, limit) { is_within(who, older_than) }
    }

    invariant every who: Age {
      found.has(who)
        == (is_within(who, older_than) and not is_within(who, limit) and @has_rival(who, lock))
    }

    found.push(rival.owner)
    limit = rival.owner
  }

  found
}

// Returns the youngest of a lock's rivals that is older than the limit, if there is one. Only
// the search for whom to wound passes `skips_aside`, which leaves out the wounded who are set
// aside.
pub fn LockTree.youngest_rival(
  self,
  lock: Lock,
  older_than: Age? = none,
  skips_aside: Bool = false,
) -> Rival? {
  claim if result is some(rival) {
    rival.depth <= lock.resource.size
      and rival.owner != lock.owner
      and is_within(rival.owner, older_than)
      and @obstructs(rival.owner, lock, lock.resource[..rival.depth])
  }

  claim every other: Lock {
    if @has(other)
        and conflict(lock, other)
        and is_within(other.owner, older_than)
        and not (skips_aside and @has_set_aside(other.owner)) {
      result is some(rival) and other.owner <= rival.owner
    }
  }

  if @locks.is_empty() { return none }
  var youngest: Rival? = none
  for depth in 0..lock.resource.size + 1 {
    invariant every other: Lock {
      if @has(other)
          and conflict(lock, other)
          and is_within(other.owner, older_than)
          and not (skips_aside and @has_set_aside(other.owner))
          and min(lock.resource.size, other.resource.size) < depth {
        youngest is some(rival) and other.owner <= rival.owner
      }
    }

    node = lock.resource[..depth]
    wanted = mode_at(depth, lock.resource, lock.access)
    owner = @youngest_rival_at(lock.owner, node, wanted, older_than, skips_aside) else continue
    if youngest is some(best) and best.owner >= owner { continue }
    youngest = Rival { owner, depth }
  }

  youngest
}

// The same, among those that keep a transaction from having a mode on one resource.
pub fn LockTree.youngest_rival_at(
  self,
  asker: Age,
  node: [Text],
  wanted: Mode,
  older_than: Age? = none,
  skips_aside: Bool = false,
) -> Age? {
  claim if result is some(owner) {
    owner != asker and is_within(owner, older_than) and any other: Lock {
      @has(other) and other.owner == owner and rules_out(other, node, wanted)
    }
  }

  claim every other: Lock {
    if @has(other)
        and other.owner != asker
        and rules_out(other, node, wanted)
        and is_within(other.owner, older_than)
        and not (skips_aside and @has_set_aside(other.owner)) {
      result is some(owner) and other.owner <= owner
    }
  } by {
    lock_has_marks(self, other, node)
  }

  var youngest: Age? = none
  for at, mode in Mode.all {
    invariant every who: Age, kind: Mode {
      if Int(kind) < at
          and not are_compatible(wanted, kind)
          and who != asker
          and is_within(who, older_than)
          and not (skips_aside and @marks.is_aside(node, kind, who))
          and @marks.count(node, kind, who) > 0 {
        youngest is some(owner) and who <= owner
      }
    }

    if are_compatible(wanted, mode) { continue }
    owner = @marks.youngest(node, mode, asker, older_than, skips_aside) else continue
    proof marks_have_locks(self)
    youngest = max(owner, youngest else owner)
  }

  youngest
}

// Returns the mode that a lock takes on the first `depth` names of its resource.
pub fn mode_at(depth: Int, resource: [Text], access: Access) -> Mode {
  if depth == resource.size { direct_mode(access) } else { intention_mode(access) }
}

fn mark_path(edit marks: Marks, owner: Age, resource: [Text], access: Access) {
  proved require every node: Resource, mode: Mode {
    marks.count(node, mode, owner) < Int.max_value()
  }

  claim every node: Resource, mode: Mode, who: Age {
    marks.count(node, mode, who)
      == (old marks).count(node, mode, who)
        + Int(who == owner and mode_on(resource, access, node) == mode)
  }

  claim marks.sets_no_more_aside(old marks)

  for depth in 0..resource.size + 1 {
    invariant every node: Resource, mode: Mode, who: Age {
      marks.count(node, mode, who)
        == (old marks).count(node, mode, who)
          + Int(node.size < depth and who == owner and mode_on(resource, access, node) == mode)
    }

    marks.add(resource[..depth], mode_at(depth, resource, access), owner)
  }
}

fn unmark_path(edit marks: Marks, owner: Age, resource: [Text], access: Access) {
  proved require every node: Resource {
    if mode_on(resource, access, node) is some(mode) { marks.count(node, mode, owner) > 0 }
  }

  claim every node: Resource, mode: Mode, who: Age {
    marks.count(node, mode, who)
      == (old marks).count(node, mode, who)
        - Int(who == owner and mode_on(resource, access, node) == mode)
  }

  claim marks.sets_no_more_aside(old marks)

  for depth in 0..resource.size + 1 {
    invariant every node: Resource, mode: Mode, who: Age {
      marks.count(node, mode, who)
        == (old marks).count(node, mode, who)
          - Int(node.size < depth and who == owner and mode_on(resource, access, node) == mode)
    }

    marks.remove(resource[..depth], mode_at(depth, resource, access), owner)
  }
}

// The claims are written in these terms.

// What it means for two locks to conflict, with no mention of intention locks.
pub spec fn conflict(a: Lock, b: Lock) -> Bool {
  a.owner != b.owner
    and (a.resource.is_prefix_of(b.resource) or b.resource.is_prefix_of(a.resource))
    and (a.access == :exclusive or b.access == :exclusive)
}

// Whether two locks only escape a conflict because they have the same owner.
pub spec fn entangle(a: Lock, b: Lock) -> Bool {
  a.owner == b.owner
    and a.resource != b.resource
    and (a.resource.is_prefix_of(b.resource) or b.resource.is_prefix_of(a.resource))
    and (a.access == :exclusive or b.access == :exclusive)
}

// Whether two locks take modes on a node that can't be held side by side.
pub spec fn collide_at(a: Lock, b: Lock, node: [Text]) -> Bool {
  mode_on(a.resource, a.access, node) is some(mode) and rules_out(b, node, mode)
}

// Whether a lock takes a mode on a node that can't be held beside the given one.
pub spec fn rules_out(lock: Lock, node: [Text], mode: Mode) -> Bool {
  mode_on(lock.resource, lock.access, node) is some(taken) and not are_compatible(mode, taken)
}

// The mode that a lock takes on a node, if that's on its path.
pub spec fn mode_on(resource: [Text], access: Access, node: [Text]) -> Mode? {
  if not node.is_prefix_of(resource) { return none }
  if node.size == resource.size { direct_mode(access) } else { intention_mode(access) }
}

pub spec fn LockTree.has(self, lock: Lock) -> Bool {
  @get(lock.owner, lock.resource) == lock.access
}

// Whether a transaction has a lock here that conflicts with the given one.
pub spec fn LockTree.has_rival(self, who: Age, lock: Lock) -> Bool {
  any other: Lock { @has(other) and other.owner == who and conflict(lock, other) }
}

pub spec fn LockTree.has_set_aside(self, owner: Age) -> Bool {
  any node: Resource, mode: Mode { @marks.is_aside(node, mode, owner) }
}

pub spec fn LockTree.sets_no_more_aside(self, before: LockTree) -> Bool {
  every who: Age {
    if @has_set_aside(who) { before.has_set_aside(who) }
  }
}

// How many of a transaction's locks take a mode on a node.
spec fn takers(owned: Map<Resource, Access>, node: [Text], mode: Mode) -> Int {
  owned.entry_list().count(entry => mode_on(entry.key, entry.value, node) == mode)
}

// Whether a transaction has a lock here that collides with the given one on a node.
pub spec fn LockTree.obstructs(self, owner: Age, lock: Lock, node: [Text]) -> Bool {
  any other: Lock {
    @has(other) and other.owner == owner and collide_at(lock, other, node)
  }
}

// Every mark comes from a lock.
//
// Don't turn `owner`, `node` and `mode` into parameters. This package's own proofs would still
// pass, but no program that adds it could be released. There, a lemma's list parameter may be
// larger than any that code can hold, so it can't be passed to `Marks.count`, which is code. An
// `every` only covers the values that code can hold. The gate doesn't notice this, so run
// slow/release.sh after any change here.
proof fn marks_have_locks(tree: LockTree) {
  claim every owner: Age, node: Resource, mode: Mode {
    if tree.marks.count(node, mode, owner) > 0 {
      any lock: Lock {
        tree.has(lock) and lock.owner == owner and mode_on(lock.resource, lock.access, node) == mode
      }
    }
  } by {
    if tree.locks.get(owner) is some(owned) {
      if owned.entry_list().first_where(entry => mode_on(entry.key, entry.value, node) == mode)
          is some(entry) {
        prove tree.has(Lock { owner, resource: entry.key, access: entry.value })
      }
    }
  }
}

proof fn lock_has_marks(tree: LockTree, lock: Lock, node: Resource) {
  claim if tree.has(lock) and mode_on(lock.resource, lock.access, node) is some(mode) {
    tree.marks.count(node, mode, lock.owner) > 0
  }
}
