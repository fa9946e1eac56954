// Handing a lock to another transaction.

import locktable { Event, Id, LockTable, parse_path }
import ./shorthand { ask, blocked, holding, need, new_table, start, table_with_ages }

fn LockTable.hand(edit self, giver: Id, path: Str, receiver: Id, at: Duration = 0s) -> List<Event> {
  @hand_over(giver, receiver, parse_path(path), start + at)
}

test "a helper hands its output to its job, and a waiting reader doesn't get in between" {
  var locks = holding([(2, "X out/app")])
  expect ask(edit locks, 3, "S out/app").is_empty()
  expect locks.hand(2, "out/app", 1).is_empty()
  expect locks.held(1, ["out", "app"]) == :exclusive
  expect locks.modes(1, ["out"]) == [:intention_exclusive]
  expect locks.status(2) == :running and locks.modes(2, []).is_empty()
  expect locks.in_the_way(3) == [blocked("S out/app", [1])]
  expect locks.finish(2, start).is_empty()
  expect locks.release(1, ["out", "app"], start) == [:granted(3)]
}

test "a giver keeps its other locks, and can wound a younger receiver to get the lock back" {
  var locks = holding([(1, "X a"), (1, "S b")])
  expect locks.hand(1, "a", 2).is_empty()
  expect locks.held(2, ["a"]) == :exclusive
  expect locks.held(1, ["b"]) == :shared and locks.modes(1, []) == [:intention_shared]
  expect locks.release(1, ["a"], start) fails :not_held
  expect ask(edit locks, 1, "S a") == [:must_abort(2)]
  expect locks.restart(2, start) == [:granted(1)]
}

test "a receiver that already shared the lock still has one, which takes one release" {
  var locks = holding([(1, "S a"), (2, "S a")])
  expect locks.hand(1, "a", 2).is_empty()
  expect locks.modes(1, []).is_empty() and locks.held(2, ["a"]) == :shared
  expect ask(edit locks, 3, "X a").is_empty()
  expect locks.in_the_way(3) == [blocked("X a", [2])]
  expect locks.release(2, ["a"], start) == [:granted(3)]
}

test "one lock of a list can be handed on, handed to oneself and upgraded" {
  var locks = new_table()
  expect ask(edit locks, 1, "X a, S b") == [:granted(1)]
  for (giver, receiver) in [(1, 2), (2, 3), (3, 3)] {
    expect locks.hand(giver, "b", receiver).is_empty()
  }

  expect locks.modes(2, []).is_empty() and locks.held(3, ["b"]) == :shared
  expect ask(edit locks, 3, "X b") == [:granted(3)]
  expect ask(edit locks, 4, "S a, S b").is_empty()
  expect locks.in_the_way(4) == [blocked("S a", [1]), blocked("S b", [3])]
}

test "the giver is checked first, then its lock, and then the receiver" {
  var locks = holding([(1, "X t/1"), (3, "X c")])
  expect locks.hand(50, "t", 51) fails :unknown_transaction
  expect locks.hand(1, "t", 50) fails :not_held
  expect locks.hand(1, "t/1", 50) fails :unknown_transaction
  expect ask(edit locks, 4, "S c").is_empty()
  expect locks.hand(1, "t/1", 4) fails :already_waiting
  expect locks.hand(4, "d", each(4, 50)) fails :already_waiting
  expect ask(edit locks, 2, "S c") == [:must_abort(3)]
  expect locks.hand(1, "t/1", 3) fails :wounded
  expect locks.hand(3, each("c", "d"), each(1, 3)) fails :wounded
  expect locks.held(1, ["t", "1"]) == :exclusive
}

test "a hand-over reports the timeouts that are due, and the grants that follow" {
  receiver = each(1, 2, 5)
  var locks = holding([(1, "X a")])
  expect ask(edit locks, 3, "S a, X b", 5s).is_empty()
  expect ask(edit locks, 4, "S b").is_empty()
  expect locks.hand(1, "a", receiver, at: 5s) == [:timed_out(3), :granted(4)]
  expect locks.held(receiver, ["a"]) == :exclusive
  expect receiver == 1 or locks.modes(1, []).is_empty()
}

test "a lock isn't parted from one above or below it that would then conflict" {
  (above, below) = each(("X a", "X a/x"), ("X a", "S a/x"), ("S a", "X a/x"))
  path = each("a", "a/x")
  var locks = holding([(2, above), (2, below)])
  expect locks.hand(2, path, each(1, 3)) fails :would_conflict
  expect locks.modes(1, []).is_empty() and locks.modes(3, []).is_empty()
  expect locks.hand(2, path, 50) fails :unknown_transaction
  expect locks.hand(2, path, 2).is_empty()
  expect locks.held(2, ["a"]) == need(above).access
  expect locks.held(2, ["a", "x"]) == need(below).access
}

test "nested shared locks can be parted" {
  (given, kept) = each(("a", "a/x"), ("a/x", "a"))
  var locks = holding([(1, "S a"), (1, "S a/x")])
  expect locks.hand(1, given, 2).is_empty()
  expect locks.held(2, parse_path(given)) == :shared and locks.held(1, parse_path(kept)) == :shared
}

// Had 3 got the lock, it could have asked for b, and then 2 and 3 would each wait for the other.
test "a lock isn't handed past an older waiter" {
  var locks = holding([(1, each("X a/x", "S a/x")), (2, "X b")])
  expect ask(edit locks, 2, each("X a", "X a/x", "X a/x/1")).is_empty()
  expect locks.hand(1, "a/x", 3) fails :would_pass_waiter
  expect locks.cancel(2, start).is_empty()
  expect locks.hand(1, "a/x", 3).is_empty()
}

test "an older waiter that doesn't conflict with the lock isn't passed" {
  var locks = holding([(1, "S a"), (1, "X b")])
  expect ask(edit locks, 2, "S a, S b").is_empty()
  expect locks.hand(1, "a", 3).is_empty()
  expect locks.release(1, ["b"], start) == [:granted(2)]
}

test "a waiter counts until its deadline, and a refusal times nobody out" {
  var locks = holding([(1, "X a")])
  expect ask(edit locks, 2, "S a", 5s).is_empty() and ask(edit locks, 3, "S a", 1s).is_empty()
  expect locks.hand(1, "a", 4, at: 4s) fails :would_pass_waiter
  expect locks.status(3) == :waiting
  expect locks.hand(1, "a", 4, at: 5s) == [:timed_out(3), :timed_out(2)]
}

test "an overdue waiter can't give or receive a lock until a call has timed it out" {
  var locks = holding([(1, "X a"), (2, "X b")])
  expect ask(edit locks, 2, "S a", 1s).is_empty()
  expect locks.hand(1, "a", 2, at: 5s) fails :already_waiting
  expect locks.hand(2, "b", 1, at: 5s) fails :already_waiting
  expect locks.advance(start + 5s) == [:timed_out(2)]
  expect locks.hand(1, "a", 2, at: 5s).is_empty()
  expect locks.held(2, ["a"]) == :exclusive and locks.held(2, ["b"]) == :exclusive
}

test "a conflict is reported before a waiter that would be passed" {
  var locks = holding([(1, "X a, X a/x")])
  expect ask(edit locks, 2, "S a/x").is_empty()
  expect locks.hand(1, "a/x", 3) fails :would_conflict
  expect locks.release(1, ["a"], start).is_empty()
  expect locks.hand(1, "a/x", 3) fails :would_pass_waiter
  expect locks.hand(1, "a/x", 1).is_empty()
  expect locks.finish(1, start) == [:granted(2)]
}

// Jobs 1, 2 and 4 are spaced apart, and 1 holds S lib and X out. Its helper is 3.
fn job_with_helper(helper_age: Int) -> LockTable {
  var locks = table_with_ages([(1, 10), (2, 20), (4, 30), (3, helper_age)])
  expect ask(edit locks, 1, "S lib, X out") == [:granted(1)]
  locks
}

test "a helper whose age is just after its job's goes ahead of the younger jobs" {
  var locks = job_with_helper(helper_age: 11)
  expect ask(edit locks, 2, "X lib, S out").is_empty()
  expect ask(edit locks, 3, "S lib") == [:granted(3)]
  expect locks.hand(1, "out", 3).is_empty()
  expect ask(edit locks, 4, "S out").is_empty()
  expect locks.hand(3, "out", 1).is_empty()
  expect locks.finish(3, start).is_empty()
  expect locks.finish(1, start) == [:granted(2), :granted(4)]
}

test "a helper that is the youngest waits behind a job that is waiting for its own" {
  var locks = job_with_helper(helper_age: 40)
  expect ask(edit locks, 2, "X lib").is_empty() and ask(edit locks, 3, "S lib").is_empty()
  expect locks.in_the_way(3) == [blocked("S lib", [2])]
  expect locks.in_the_way(2) == [blocked("X lib", [1])]
}

test "a helper waits for its own job's lock, whatever its age" {
  var locks = job_with_helper(helper_age: each(11, 40))
  expect ask(edit locks, 3, "S out").is_empty() and locks.in_the_way(3) == [blocked("S out", [1])]
}

test "any job that is older than a helper can wound it, and its own job isn't told" {
  (helper_age, rival_age) = each((40, 25), (11, 5))
  var locks = job_with_helper(helper_age)
  locks.begin(5, age: rival_age)
  expect locks.hand(1, "out", 3).is_empty()
  expect ask(edit locks, 5, "S out") == [:must_abort(3)] and locks.status(1) == :running
  expect locks.hand(3, "out", 1) fails :wounded
  expect locks.finish(3, start) == [:granted(5)]
}
