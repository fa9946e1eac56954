import ./resources { parse_path }

fn lock(owner: Age, path: Str, access: Access) -> Lock {
  Lock { owner, resource: parse_path(path), access }
}

test "an intention lock stays until the last lock below it has gone" {
  var tree = LockTree()
  tree.put(lock(1, "db/a", :exclusive))
  tree.put(lock(1, "db/b", :exclusive))
  tree.put(lock(1, "db/c", :shared))
  tree.remove(1, ["db", "a"])
  expect tree.modes(1, ["db"]) == [:intention_shared, :intention_exclusive]
  tree.remove(1, ["db", "b"])
  expect tree.modes(1, []) == [:intention_shared]
  tree.remove_all(1)
  expect tree.modes(1, []).is_empty() and tree.locks.is_empty()
}

test "a lock replaces its owner's earlier one" {
  var tree = LockTree()
  tree.put(lock(1, "a", :shared))
  tree.put(lock(1, "a", :exclusive))
  expect tree.get(1, ["a"]) == :exclusive
  expect tree.modes(1, ["a"]) == [:exclusive] and tree.modes(1, []) == [:intention_exclusive]
}

test "two locks conflict if one is at or above the other, and either is exclusive" {
  a = each("/", "a", "a/x", "a/x/1", "a/y", "ab")
  b = each("/", "a", "a/x", "a/x/1", "a/y", "ab")
  held = each(Access.all)
  wanted = each(Access.all)
  var tree = LockTree()
  tree.put(lock(1, a, held))

  overlap = a == "/" or b == "/" or "{a}/".starts_with("{b}/") or "{b}/".starts_with("{a}/")
  conflict = overlap and (held == :exclusive or wanted == :exclusive)
  expect (tree.youngest_rival(lock(2, b, wanted))?.owner == 1) == conflict
  expect tree.youngest_rival(lock(1, b, wanted)) is none
}

test "rivals are found youngest first, wherever they are on the path" {
  var tree = LockTree()
  tree.put(lock(3, "a/x/1", :exclusive))
  tree.put(lock(7, "/", :shared))
  tree.put(lock(5, "a/x", :shared))
  wanted = lock(4, "a/x", :exclusive)
  expect tree.youngest_rival(wanted) == Rival { owner: 7, depth: 0 }
  expect tree.youngest_rival(wanted, 7) == Rival { owner: 5, depth: 2 }
  expect tree.youngest_rival(wanted, 5) == Rival { owner: 3, depth: 2 }
  expect tree.youngest_rival(wanted, 3) is none
}

test "a lock is entangled with another of its owner's just if two owners couldn't hold them" {
  a = each("/", "a", "a/x", "a/x/1", "a/y", "ab")
  b = each("/", "a", "a/x", "a/x/1", "a/y", "ab")
  first = each(Access.all)
  second = each(Access.all)
  var tree = LockTree()
  tree.put(lock(1, a, first))
  would_conflict = tree.youngest_rival(lock(2, b, second)) is not none
  expect not tree.is_entangled(lock(2, b, second))

  tree.put(lock(1, b, second))
  expect tree.is_entangled(lock(1, b, second)) == (a != b and would_conflict)
}
