// Writers that replace each other in line, ahead of readers that never stop being blocked. If each
// writer woke the readers, these loads would be quadratic, and they'd run out of time.

import locktable { Event, Id, LockTable }
import random
import ./shorthand { need, start }

const size = 20_000

// Transactions 0 to `last` have begun, and an id is an age.
fn table_up_to(last: Id) -> LockTable {
  var locks = LockTable()
  for id in 0..=last { locks.begin(id, age: id) }
  locks
}

// Asks for locks such as "S t/#, S v", where "#" stands for the transaction's own row.
fn LockTable.ask(
  edit self,
  id: Id,
  list: Str,
  at: Duration = 0s,
  timeout: Duration? = none,
) -> List<Event> {
  needs = list.replace("#", "{id}").split(',').map(lock => need(lock.trim()))
  if needs is [only] {
    return @request(id, only.resource, only.access, start + at, timeout)
  }

  @request_all(id, needs, start + at, timeout)
}

fn every_reader_granted() -> List<Event> {
  List.filled_by(size, at => Event.granted(size + 1 + at))
}

test "upgrades that each wound the one before aren't slowed by the readers behind them" {
  set_time_limit(30s)
  var locks = table_up_to(2 * size)
  for id in 0..=size { expect locks.ask(id, "S t") == [:granted(id)] }
  expect locks.ask(size, "X t").is_empty()
  for reader in size + 1..=2 * size { expect locks.ask(reader, "S t").is_empty() }
  for id in reverse 1..size { expect locks.ask(id, "X t") == [:must_abort(id + 1)] }

  expect locks.finish(0, start).is_empty()
  for id in 2..size { expect locks.finish(id, start).is_empty() }
  expect locks.finish(size, start) == [:granted(1)]
  expect locks.finish(1, start) == every_reader_granted()
}

test "writers that time each other out aren't slowed by the readers behind them" {
  set_time_limit(30s)
  (writes, reads) =
    each(("X t", "S t"), ("X t/1", "S t"), ("X t", "S t/1"), ("X t, X u", "S t/#, S v"))

  var locks = table_up_to(2 * size)
  expect locks.ask(0, "S t") == [:granted(0)]
  expect locks.ask(1, writes, timeout: 1ms).is_empty()
  for reader in size + 1..=2 * size { expect locks.ask(reader, reads).is_empty() }
  for turn in 1..size {
    expect locks.ask(1 + turn % 2, writes, turn * 1ms, 1ms) == [:timed_out(2 - turn % 2)]
  }

  expect locks.advance(start + size * 1ms) == [Event.timed_out(2)] + every_reader_granted()
}

const paths: List<Text> = ["/", "a", "b", "c", "d", "a/x", "a/y", "a/x/1", "b/x"]

fn random_path(edit rng: random.Rng) -> Text { paths[rng.below(paths.size)] }

// Returns a list of the given lock and up to three others like it, in any order.
fn random_list(edit rng: random.Rng, access: Str, path: Str) -> Text {
  var named = List.filled_by(rng.below(4), _ => random_path(edit rng))
  named.insert(rng.below(named.size + 1), path)
  named.map(each => "{access} {each}").join(", ")
}

type Replacement = by_timeout | by_wound

// Every writer blocks the readers at one resource, and some block them at others too.
test "waiters that stay blocked at one resource slow nobody, whatever else is asked for" {
  set_time_limit(30s)
  var rng = random.new(each(0..60))
  count = 6_000
  replacement = Replacement.all[rng.below(2)]
  meeting = random_path(edit rng)
  (read, written) = match rng.below(3) {
    0 => (meeting, meeting)
    1 => ("{meeting}/#", meeting)
    else => (meeting, "{meeting}/#")
  }

  reads = random_list(edit rng, "S", read)
  writes = List.filled_by(3, _ => random_list(edit rng, "X", written))
  upgrade = if replacement == :by_wound { ", X w" } else { "" }

  var locks = table_up_to(2 * count)
  expect locks.ask(0, "S /") == [:granted(0)]
  if replacement == :by_wound {
    for id in 1..=count { expect locks.ask(id, "S w") == [:granted(id)] }
  }

  expect locks.ask(count, writes[2] + upgrade, timeout: 1ms).is_empty()
  for reader in count + 1..=2 * count { expect locks.ask(reader, reads).is_empty() }
  for turn in 1..count {
    writer = count - turn
    (at, event) = match replacement {
      :by_timeout => (turn * 1ms, Event.timed_out(writer + 1))
      :by_wound => (0s, Event.must_abort(writer + 1))
    }

    expect locks.ask(writer, writes[turn % 2] + upgrade, at, 1ms) == [event]
  }
}

// The readers are blocked at one resource throughout, and at others by each writer in turn.
test "waiters that stay blocked at one resource don't follow the writers between two others" {
  set_time_limit(30s)
  (held, reads, writes) = each(
    ("X t", "S a, S t, S b, S c", ["X a, X z", "X b, X z", "X c, X z"]),
    ("X db", "S db/t", ["X db/t", "X db/t/1", "X /"]),
    ("X db", "S db/t/1", ["X db/t", "X db/t/1", "X db/t"]),
    ("X db/t", "S db/t", ["X db", "X /", "X db"]),
  )

  var locks = table_up_to(2 * size)
  expect locks.ask(0, "{held}, X z") == [:granted(0)]
  expect locks.ask(1, writes[0], timeout: 1ms).is_empty()
  for reader in size + 1..=2 * size { expect locks.ask(reader, reads).is_empty() }
  for turn in 1..size {
    writer = 1 + turn % 2
    expect locks.ask(writer, writes[writer], turn * 1ms, 1ms) == [:timed_out(3 - writer)]
  }
}
