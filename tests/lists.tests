// Requests for several locks at once, and who is in their way.

import locktable { parse_path }
import ./shorthand { ask, blocked, holding, need, new_table, start, table_with_ages }

test "a waiting list takes nothing, and keeps its place for a lock that is free" {
  var locks = holding([(1, "X a")])
  expect ask(edit locks, 2, "S a, X b").is_empty()
  expect locks.modes(2, parse_path(each("a", "b", "/"))).is_empty()
  expect ask(edit locks, 3, "S b/x").is_empty()
  expect locks.in_the_way(2) == [blocked("S a", [1])]
  expect locks.in_the_way(3) == [blocked("S b/x", [2])]
  expect locks.finish(1, start) == [:granted(2)]
  expect locks.held(2, ["a"]) == :shared and locks.held(2, ["b"]) == :exclusive
  expect locks.in_the_way(2).is_empty()
  expect locks.finish(2, start) == [:granted(3)]
}

test "a list wounds each younger holder in its way once, youngest first" {
  var locks = holding([(2, "X t/1"), (2, "X t/2"), (3, "S v"), (4, "S u"), (4, "X t/3")])
  expect ask(edit locks, 1, "S v, S t, X u") == [:must_abort(4), :must_abort(2)]
  expect locks.in_the_way(1) == [blocked("S t", [2, 4]), blocked("X u", [4])]
  expect locks.restart(2, start).is_empty() and locks.modes(1, []).is_empty()
  expect locks.restart(4, start) == [:granted(1)]
  expect locks.status(3) == :running
}

test "a list's order doesn't change the order of its wounds" {
  var locks = holding([(2, "X a"), (3, "X b"), (4, "X c")])
  list = each("S a, S b, S c", "S c, S b, S a", "S b, S c, S a")
  expect ask(edit locks, 1, list) == [:must_abort(4), :must_abort(3), :must_abort(2)]
}

test "a list that times out leaves just what was held, though it had an upgrade" {
  var locks = holding([(1, "S a"), (2, "S a")])
  expect ask(edit locks, 2, "X a, X b", 5s).is_empty()
  expect ask(edit locks, 3, "S b").is_empty()
  expect locks.advance(start + 5s) == [:timed_out(2), :granted(3)]
  expect locks.held(2, ["a"]) == :shared and locks.modes(2, ["b"]).is_empty()
}

test "a list that won't wait takes nothing and wounds nobody, and an empty one is granted" {
  var locks = holding([(2, "X b")])
  expect ask(edit locks, 1, "X a, S b", each(0s, -1s)) == [:timed_out(1)]
  expect locks.modes(1, []).is_empty() and locks.status(2) == :running
  expect locks.request_all(1, [], start) == [:granted(1)] and locks.modes(1, []).is_empty()
}

test "a list can repeat and nest its resources, and each is then a lock of its own" {
  var locks = new_table()
  expect ask(edit locks, 1, "S a, X a/x, X a, S a/y, S a") == [:granted(1)]
  expect locks.held(1, ["a"]) == :exclusive
  expect locks.release(1, ["a"], start).is_empty()
  expect locks.held(1, ["a", "x"]) == :exclusive and locks.held(1, ["a", "y"]) == :shared
  expect locks.request_all(2, [need("S a/y")], start) == [:granted(2)]
  expect ask(edit locks, 2, "S a/y, S a/x").is_empty()
  expect locks.in_the_way(2) == [blocked("S a/x", [1])]
}

test "a wound drops a whole list, and those behind it go on" {
  var locks = holding([(1, "X a"), (3, "X c")])
  expect ask(edit locks, 3, "S a, X b").is_empty()
  expect ask(edit locks, 4, "S b").is_empty()
  expect ask(edit locks, 2, "S c") == [:must_abort(3), :granted(4)]
  expect locks.held(3, ["c"]) == :exclusive and locks.in_the_way(3).is_empty()
  expect locks.modes(3, ["a"]).is_empty() and locks.modes(3, ["b"]).is_empty()
  expect locks.request_all(3, [], start) fails :wounded
  expect locks.restart(3, start) == [:granted(2)]
}

test "an older request goes ahead of a waiting list, at any of its locks" {
  var locks = holding([(1, "X a")])
  expect ask(edit locks, 3, "X b, X a").is_empty()
  expect ask(edit locks, 2, "X b") == [:granted(2)] and locks.status(3) == :waiting
  expect locks.in_the_way(3) == [blocked("X b", [2]), blocked("X a", [1])]
  expect locks.finish(1, start).is_empty()
  expect ask(edit locks, 2, "X a") == [:granted(2)]
  expect locks.release(2, ["b"], start).is_empty()
  expect locks.in_the_way(3) == [blocked("X a", [2])]
  expect locks.finish(2, start) == [:granted(3)]
}

test "a list is refused as a single request is, and is withdrawn whole" {
  var locks = holding([(1, "X a")])
  expect locks.request_all(50, [], start) fails :unknown_transaction
  _ = ask(edit locks, 2, "S a, X b, X c")
  expect locks.request_all(2, [], start) fails :already_waiting
  expect ask(edit locks, 3, "S c").is_empty() and ask(edit locks, 4, "S b").is_empty()
  expect locks.cancel(2, start) == [:granted(3), :granted(4)]
}

test "a lock that is released while a list names it comes back as the list asked" {
  var locks = holding([(1, "X a"), (2, "X b")])
  _ = ask(edit locks, 2, "S b, S a")
  expect locks.release(2, ["b"], start).is_empty() and ask(edit locks, 3, "X b").is_empty()
  expect locks.finish(1, start) == [:granted(2)] and locks.held(2, ["b"]) == :shared
}

test "one that both holds and waits in the way is named once, and a younger waiter isn't" {
  var locks = holding([(1, "S a"), (2, "S a")])
  for id in [2, 5, 3] { _ = ask(edit locks, id, "X a") }
  _ = ask(edit locks, 4, "S a, S b, X a/x, X a")
  expect locks.in_the_way(4) == [blocked("X a", [1, 2, 3]), blocked("X a/x", [1, 2, 3])]
  expect locks.in_the_way(2) == [blocked("X a", [1])]
}

test "nobody is in the way of a transaction that is unknown or running" {
  expect holding([(1, "X a")]).in_the_way(each(1, 2, 50)).is_empty()
}

test "those in the way are named by id and ordered by age, which can be any number" {
  var locks = table_with_ages([(1, Int.max_value()), (2, 0), (3, Int.min_value()), (4, 7)])
  for id in 1..=3 { _ = ask(edit locks, id, "S a") }
  expect ask(edit locks, 4, "X a") == [:must_abort(1)]
  expect locks.in_the_way(4) == [blocked("X a", [3, 2, 1])]
}
