import ./tests/shorthand { ask, blocked, holding, new_table, start, table_with_ages }

test "readers share a resource, and a writer waits for the last of them" {
  var locks = new_table()
  expect ask(edit locks, 1, "S a") == [:granted(1)]
  expect ask(edit locks, 2, "S a") == [:granted(2)]
  expect ask(edit locks, 3, "X a").is_empty() and locks.status(3) == :waiting
  expect locks.finish(2, start).is_empty()
  expect locks.finish(1, start) == [:granted(3)]
  expect locks.held(3, ["a"]) == :exclusive and locks.status(3) == :running
}

test "writers of different rows hold off a reader of their table" {
  var locks = new_table()
  expect ask(edit locks, 1, "X db/t/1") == [:granted(1)]
  expect ask(edit locks, 2, "X db/t/2") == [:granted(2)]
  expect locks.modes(1, ["db", "t"]) == [:intention_exclusive]
  expect ask(edit locks, 3, "S db/t").is_empty() and locks.modes(3, ["db"]).is_empty()
  expect locks.finish(1, start).is_empty()
  expect locks.finish(2, start) == [:granted(3)]
  expect locks.modes(3, ["db"]) == [:intention_shared]
}

test "a reader of a table can write a row, while others read the other rows" {
  var locks = new_table()
  _ = ask(edit locks, 1, "S t")
  expect ask(edit locks, 1, "X t/1") == [:granted(1)]
  expect locks.modes(1, ["t"]) == [:intention_exclusive, :shared]
  expect ask(edit locks, 2, "S t/2") == [:granted(2)]
  expect ask(edit locks, 3, "S t/1").is_empty() and ask(edit locks, 4, "S t").is_empty()
  expect ask(edit locks, 5, "X t/3").is_empty()
}

test "a younger reader can't pass a waiting writer, unless they don't conflict" {
  var locks = new_table()
  _ = ask(edit locks, 1, "S t/1")
  _ = ask(edit locks, 2, "X t")
  expect ask(edit locks, 3, "S t/1").is_empty() and ask(edit locks, 4, "S t/2").is_empty()
  expect ask(edit locks, 5, "S u") == [:granted(5)]
  expect locks.finish(2, start) == [:granted(3), :granted(4)]
}

test "waiters are served oldest first, in whatever order they came" {
  var locks = new_table()
  for id in [1, 4, 2, 3] { _ = ask(edit locks, id, "X a") }
  for id in 1..=3 { expect locks.finish(id, start) == [:granted(id + 1)] }
}

test "an upgrade waits for the other readers, and keeps its shared lock meanwhile" {
  var locks = new_table()
  for id in [1, 2] { _ = ask(edit locks, id, "S a") }
  expect ask(edit locks, 2, "X a").is_empty() and locks.held(2, ["a"]) == :shared
  expect locks.finish(1, start) == [:granted(2)] and locks.held(2, ["a"]) == :exclusive
}

test "asking for less than one holds is granted, and weakens nothing" {
  var locks = new_table()
  for id in [1, 2] { _ = ask(edit locks, id, "X a") }
  expect ask(edit locks, 1, "S a") == [:granted(1)] and locks.held(1, ["a"]) == :exclusive
}

test "a name with a slash in it is one name" {
  var locks = new_table()
  _ = ask(edit locks, 1, "X a")
  expect locks.request(2, ["a/b"], :exclusive, start) == [:granted(2)]
}

test "ids and ages are distinct among the transactions that haven't finished" {
  var locks = new_table()
  expect locks.begin(1, age: 5) fails :id_in_use
  expect locks.begin(50, age: 10) fails :age_in_use
  _ = locks.finish(1, start)
  expect locks.status(1) is none
  expect locks.finish(1, start) fails :unknown_transaction
  expect ask(edit locks, 1, "X a") fails :unknown_transaction
  locks.begin(50, age: 10)
  locks.begin(1, age: 5)
}

test "a transaction has one request at a time" {
  var locks = new_table()
  for id in [1, 2] { _ = ask(edit locks, id, "X a") }
  expect ask(edit locks, 2, "S b") fails :already_waiting
  expect locks.finish(1, start) == [:granted(2)]
}

test "an older transaction wounds a younger holder, which keeps its lock until it restarts" {
  var locks = new_table()
  _ = ask(edit locks, 2, "X a")
  expect ask(edit locks, 1, "S a") == [:must_abort(2)]
  expect locks.status(2) == :wounded and locks.held(2, ["a"]) == :exclusive
  expect locks.status(1) == :waiting
  expect ask(edit locks, 2, "S b") fails :wounded
  expect locks.restart(2, start) == [:granted(1)]
  expect ask(edit locks, 2, "S b") == [:granted(2)]
}

test "only the younger holders that are in the way are wounded, and each just once" {
  var locks = new_table()
  for (id, path) in [(1, "t/1"), (4, "t/2"), (4, "t/3"), (5, "/"), (6, "u")] {
    _ = ask(edit locks, id, "S {path}")
  }

  expect ask(edit locks, 3, "X t") == [:must_abort(5), :must_abort(4)]
  expect ask(edit locks, 2, "X t").is_empty()
  expect locks.status(1) == :running and locks.status(6) == :running
}

test "a wounded holder blocks each request that finds it, and can be wounded again in its retry" {
  var locks = new_table()
  _ = ask(edit locks, 9, "S t")
  expect ask(edit locks, 1, "X t/1") == [:must_abort(9)]
  expect ask(edit locks, 2, "X t/2").is_empty() and ask(edit locks, 3, "X t/3").is_empty()
  expect locks.restart(9, start) == [:granted(1), :granted(2), :granted(3)]
  for id in 1..=3 { _ = locks.finish(id, start) }
  expect ask(edit locks, 9, "S t") == [:granted(9)]
  expect ask(edit locks, 4, "X t/4") == [:must_abort(9)]
}

test "locks that are taken in opposite orders don't deadlock" {
  var locks = new_table()
  _ = ask(edit locks, 1, "X a")
  _ = ask(edit locks, 2, "X b")
  expect ask(edit locks, 2, "X a").is_empty()
  expect ask(edit locks, 1, "X b") == [:must_abort(2)]
  expect locks.finish(2, start) == [:granted(1)]
}

test "two readers that both upgrade don't deadlock" {
  var locks = new_table()
  for id in [1, 2] { _ = ask(edit locks, id, "S a") }
  expect ask(edit locks, 2, "X a").is_empty()
  expect ask(edit locks, 1, "X a") == [:must_abort(2)]
  expect locks.held(2, ["a"]) == :shared
  expect locks.restart(2, start) == [:granted(1)]
}

test "a cycle through a queued request is broken too" {
  var locks = new_table()
  _ = ask(edit locks, 1, "S a")
  _ = ask(edit locks, 3, "X b")
  _ = ask(edit locks, 2, "X a")

  // It's only behind the request of 2, which waits for 1.
  expect ask(edit locks, 3, "S a").is_empty()
  expect ask(edit locks, 1, "X b") == [:must_abort(3)]
  expect locks.finish(3, start) == [:granted(1)]
}

test "an older request passes a younger one that is only queued" {
  var locks = new_table()
  _ = ask(edit locks, 1, "S a")
  _ = ask(edit locks, 3, "X a")
  expect ask(edit locks, 2, "S a") == [:granted(2)] and locks.status(3) == :waiting
}

test "a wounded transaction's request is dropped, and those behind it go on" {
  var locks = new_table()
  _ = ask(edit locks, 2, "S a")
  _ = ask(edit locks, 3, "X b")
  _ = ask(edit locks, 3, "X a")
  _ = ask(edit locks, 4, "S a")
  expect ask(edit locks, 1, "X b") == [:must_abort(3), :granted(4)]
  expect locks.finish(2, start).is_empty() and locks.finish(4, start).is_empty()
}

test "a retry keeps its age, so it wins against those that began since" {
  var locks = new_table()
  _ = ask(edit locks, 2, "X a")
  _ = ask(edit locks, 1, "X a")
  _ = locks.restart(2, start)
  locks.begin(10, age: 100)
  _ = ask(edit locks, 10, "X b")
  expect ask(edit locks, 2, "X b") == [:must_abort(10)]
}

test "ages can be any numbers" {
  var locks = table_with_ages([(1, Int.max_value()), (2, Int.min_value())])
  _ = ask(edit locks, 1, "X /")
  expect ask(edit locks, 2, "X /") == [:must_abort(1)]
  expect locks.restart(1, start) == [:granted(2)]
  expect ask(edit locks, 1, "X /").is_empty()
}

test "a request times out at its deadline, and those behind it go on" {
  var locks = new_table()
  _ = ask(edit locks, 1, "S t/1")
  _ = ask(edit locks, 2, "X t", 5s)
  _ = ask(edit locks, 3, "S t/2", 9s)
  expect locks.next_deadline() == start + 5s
  expect locks.advance(start + 5s - 1us).is_empty()
  expect locks.advance(start + 5s) == [:timed_out(2), :granted(3)]
  expect locks.status(2) == :running and locks.modes(2, []).is_empty()
  expect locks.next_deadline() is none and locks.advance(start + 1h).is_empty()
}

test "an upgrade that times out leaves the original lock held" {
  var locks = new_table()
  for id in [1, 2] { _ = ask(edit locks, id, "S t/1") }
  _ = ask(edit locks, 2, "X t/1", 1s)
  expect locks.advance(start + 1s) == [:timed_out(2)]
  expect locks.held(2, ["t", "1"]) == :shared and locks.modes(2, ["t"]) == [:intention_shared]
  _ = locks.finish(1, start + 1s)
  expect ask(edit locks, 3, "X t").is_empty()
}

test "nothing is granted after its deadline, even if nobody called advance" {
  var locks = new_table()
  _ = ask(edit locks, 1, "X a")
  _ = ask(edit locks, 2, "X a", 2s)
  _ = ask(edit locks, 3, "X a", 1s)
  _ = ask(edit locks, 4, "X a")
  expect locks.finish(1, start + 2s) == [:timed_out(3), :timed_out(2), :granted(4)]
}

test "a request that is overdue holds up no new one" {
  var locks = new_table()
  _ = ask(edit locks, 1, "S a")
  _ = ask(edit locks, 2, "X a", 1s)
  expect locks.request(3, ["a"], :shared, start + 1s, timeout: 0s) == [:timed_out(2), :granted(3)]
}

test "a request that won't wait is answered at once, and wounds nobody" {
  timeout = each(0s, -1s)
  var locks = new_table()
  expect ask(edit locks, 2, "X a", timeout) == [:granted(2)]
  expect ask(edit locks, 1, "X a", timeout) == [:timed_out(1)] and locks.status(2) == :running
}

test "a wound outlasts the request that gave it" {
  var locks = new_table()
  _ = ask(edit locks, 2, "X a")
  _ = ask(edit locks, 1, "X a", 1s)
  expect locks.advance(start + 1s) == [:timed_out(1)] and locks.status(2) == :wounded
}

test "a request keeps no place once it has timed out, so its timeout has to outlast an abort" {
  var locks = new_table(), now = start
  for _ in 0..3 {
    expect locks.request(2, ["a"], :shared, now) == [:granted(2)]
    expect locks.request(1, ["a"], :exclusive, now, 1s) == [:must_abort(2)]
    now += 2s
    expect locks.restart(2, now) == [:timed_out(1)]
  }

  expect locks.request(2, ["a"], :shared, now) == [:granted(2)]
  expect locks.request(1, ["a"], :exclusive, now, 3s) == [:must_abort(2)]
  expect locks.restart(2, now + 2s) == [:granted(1)]
}

test "a clock that steps back, or a huge timeout, times nothing out early" {
  var locks = new_table()
  _ = ask(edit locks, 1, "X a")
  _ = ask(edit locks, 2, "X a", Duration.from_ms(Int.max_value()))
  _ = ask(edit locks, 3, "X a", 1s)
  expect locks.advance(start - 1h).is_empty()
  expect locks.advance(start + 24h * 365_000) == [:timed_out(3)]
}

test "a refused call loses no events" {
  var locks = new_table()
  _ = ask(edit locks, 1, "X a")
  _ = ask(edit locks, 2, "X a", 1s)
  expect locks.request(2, ["b"], :shared, start + 5s) fails :already_waiting
  expect locks.advance(start + 5s) == [:timed_out(2)]
}

test "a canceled request gets no answer, and those behind it go on" {
  var locks = new_table()
  _ = ask(edit locks, 1, "S a")
  _ = ask(edit locks, 2, "X a", 1s)
  _ = ask(edit locks, 3, "S a")
  expect locks.cancel(2, start + 5s) == [:granted(3)]
  expect locks.cancel(2, start) fails :not_waiting
  expect locks.cancel(3, start) fails :not_waiting
}

test "releasing a table keeps the row that was asked for below it" {
  var locks = new_table()
  for path in ["t", "t/1"] { _ = ask(edit locks, 1, "X {path}") }
  _ = ask(edit locks, 2, "S t/1")
  _ = ask(edit locks, 3, "S t/2")
  expect locks.release(1, ["t"], start) == [:granted(3)]
  expect locks.release(1, ["t", "1"], start) == [:granted(2)]
  expect locks.modes(1, []).is_empty()
}

test "an intention lock can't be released by itself" {
  var locks = new_table()
  _ = ask(edit locks, 1, "X t/1")
  expect locks.release(1, ["t"], start) fails :not_held
  expect locks.release(2, ["t", "1"], start) fails :not_held
}

test "a wounded transaction can release a lock at a time, and stays wounded" {
  var locks = new_table()
  _ = ask(edit locks, 2, "X a")
  _ = ask(edit locks, 1, "X a")
  expect locks.release(2, ["a"], start) == [:granted(1)] and locks.status(2) == :wounded
}

test "a resource can be a thousand names deep" {
  var locks = new_table()
  resource = List.filled(1000, Text("d"))
  _ = locks.request(2, resource, :exclusive, start)
  expect locks.request(1, resource[..500], :shared, start) == [:must_abort(2)]
  expect locks.finish(2, start) == [:granted(1)]
}

test "a request that is overdue times out before its transaction is wounded" {
  var locks = new_table()
  _ = ask(edit locks, 2, "X a")
  _ = ask(edit locks, 3, "X b")
  _ = ask(edit locks, 3, "X a", 1s)
  expect locks.request(1, ["b"], :shared, start + 1s) == [:timed_out(3), :must_abort(3)]
}

test "an upgrade goes on waiting when its shared lock is released" {
  var locks = new_table()
  for id in [1, 2] { _ = ask(edit locks, id, "S a") }
  _ = ask(edit locks, 2, "X a")
  expect locks.release(2, ["a"], start).is_empty()
  expect locks.status(2) == :waiting and locks.held(2, ["a"]) is none
  expect locks.finish(1, start) == [:granted(2)] and locks.held(2, ["a"]) == :exclusive
}

test "a request is answered once at either end of the clock" {
  now = each(MonotonicTime.distant_past(), MonotonicTime.distant_future())
  timeout = Duration.from_ms(each(Int.min_value(), 0, 1, Int.max_value()))
  var locks = new_table()
  _ = ask(edit locks, 1, "X a")
  var events = locks.request(2, ["a"], :shared, now, timeout)
  if locks.next_deadline() is some(due) { events.append(locks.advance(due)) }
  expect events == [:timed_out(2)] and locks.status(2) == :running
}

test "a call reports its timeouts, then its wounds, and then its grants" {
  var locks = holding([(1, "S a"), (3, "X b")])
  expect ask(edit locks, 3, "X a").is_empty() and ask(edit locks, 4, "S a").is_empty()
  expect ask(edit locks, 5, "S b", 1s).is_empty()
  expect ask(edit locks, 2, "S b", at: 1s) == [:timed_out(5), :must_abort(3), :granted(4)]
  expect locks.restart(3, start + 1s) == [:granted(2)]
}

test "an overdue request gets no answer if its transaction restarts or finishes" {
  var locks = holding([(1, "X a")])
  for id in 2..=4 { expect ask(edit locks, id, "S a", 1s).is_empty() }
  restarts = each(true, false)
  events = if restarts { locks.restart(2, start + 5s) } else { locks.finish(2, start + 5s) }
  expect events == [:timed_out(3), :timed_out(4)] and locks.next_deadline() is none
}

test "requests with the same deadline time out oldest first" {
  var locks = table_with_ages([(1, 10), (2, 40), (3, 20), (4, 30)])
  expect ask(edit locks, 1, "X a") == [:granted(1)]
  expect ask(edit locks, 4, "S a", 2s).is_empty()
  for id in [2, 3] { expect ask(edit locks, id, "S a", 1s, at: 1s).is_empty() }
  expect locks.advance(start + 2s) == [:timed_out(3), :timed_out(4), :timed_out(2)]
}

test "a wound outlasts a canceled request, but not its own transaction" {
  var locks = holding([(2, "X a")])
  expect ask(edit locks, 1, "S a") == [:must_abort(2)]
  expect locks.cancel(1, start).is_empty()
  expect locks.status(2) == :wounded and locks.held(2, ["a"]) == :exclusive
  expect ask(edit locks, 1, "S a").is_empty()
  expect locks.finish(2, start) == [:granted(1)]
  locks.begin(2, age: 20)
  expect locks.status(2) == :running and ask(edit locks, 2, "S a") == [:granted(2)]
}

test "a waiter stays behind older writers at each level of its path in turn" {
  var locks = holding([(1, "X d/t/1")])
  expect ask(edit locks, 4, "S d/t").is_empty() and ask(edit locks, 2, "X /").is_empty()
  expect locks.finish(1, start) == [:granted(2)]
  expect locks.in_the_way(4) == [blocked("S d/t", [2])]
  expect ask(edit locks, 3, "X d").is_empty()
  expect locks.finish(2, start) == [:granted(3)]
  expect locks.in_the_way(4) == [blocked("S d/t", [3])]
  expect locks.finish(3, start) == [:granted(4)]
}

test "a refusal is shown as its reason" {
  expect "{Refusal.age_in_use}" == "another transaction has that age"
  expect "{Refusal.unknown_transaction}" == "that transaction hasn't begun, or has finished"
}
