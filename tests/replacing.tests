// Writers that replace each other in line, ahead of readers that never stop being blocked. If each
// writer woke the readers, these loads would be quadratic, and they'd run out of time.

import locktable { Event }
import random
import ./shorthand { ask, new_table, start }

const size = 20_000

fn every_reader_granted() -> List<Event> {
  List.filled_by(size, at => Event.granted(size + 1 + at))
}

test "upgrades that each wound the one before aren't slowed by the readers behind them" {
  set_time_limit(30s)
  var locks = new_table(2 * size)
  for id in 0..=size { expect ask(edit locks, id, "S t") == [:granted(id)] }
  expect ask(edit locks, size, "X t").is_empty()
  for reader in size + 1..=2 * size { expect ask(edit locks, reader, "S t").is_empty() }
  for id in reverse 1..size { expect ask(edit locks, id, "X t") == [:must_abort(id + 1)] }

  expect locks.finish(0, start).is_empty()
  for id in 2..size { expect locks.finish(id, start).is_empty() }
  expect locks.finish(size, start) == [:granted(1)]
  expect locks.finish(1, start) == every_reader_granted()
}

test "writers that time each other out aren't slowed by the readers behind them" {
  set_time_limit(30s)
  (writes, reads) =
    each(("X t", "S t"), ("X t/1", "S t"), ("X t", "S t/1"), ("X t, X u", "S t/#, S v"))

  var locks = new_table(2 * size)
  expect ask(edit locks, 0, "S t") == [:granted(0)]
  expect ask(edit locks, 1, writes, timeout: 1ms).is_empty()
  for reader in size + 1..=2 * size { expect ask(edit locks, reader, reads).is_empty() }
  for turn in 1..size {
    expect ask(edit locks, 1 + turn % 2, writes, 1ms, at: turn * 1ms) == [:timed_out(2 - turn % 2)]
  }

  expect locks.advance(start + size * 1ms) == [Event.timed_out(2)] + every_reader_granted()
}

const paths: List<Text> = ["/", "a", "b", "c", "d", "a/x", "a/y", "a/x/1", "b/x"]

fn random_path(edit rng: random.Rng) -> Text { paths[rng.below(paths.size)] }

// Returns a list of the given lock and up to three others like it, in any order.
fn random_list(edit rng: random.Rng, access: Str, path: Str) -> Text {
  var named = List.filled_by(rng.below(4), _ => random_path(edit rng))
  named.insert(rng.below(named.size + 1), path)
  named.map(each => "{access} {each}").join(", ")
}

type Replacement = by_timeout | by_wound

// Every writer blocks the readers at one resource, and some block them at others too.
test "waiters that stay blocked at one resource slow nobody, whatever else is asked for" {
  set_time_limit(30s)
  var rng = random.new(each(0..60))
  count = 6_000
  replacement = Replacement.all[rng.below(2)]
  meeting = random_path(edit rng)
  (read, written) = match rng.below(3) {
    0 => (meeting, meeting)
    1 => ("{meeting}/#", meeting)
    else => (meeting, "{meeting}/#")
  }

  reads = random_list(edit rng, "S", read)
  writes = List.filled_by(3, _ => random_list(edit rng, "X", written))
  upgrade = if replacement == :by_wound { ", X w" } else { "" }

  var locks = new_table(2 * count)
  expect ask(edit locks, 0, "S /") == [:granted(0)]
  if replacement == :by_wound {
    for id in 1..=count { expect ask(edit locks, id, "S w") == [:granted(id)] }
  }

  expect ask(edit locks, count, writes[2] + upgrade, timeout: 1ms).is_empty()
  for reader in count + 1..=2 * count { expect ask(edit locks, reader, reads).is_empty() }
  for turn in 1..count {
    writer = count - turn
    (at, event) = match replacement {
      :by_timeout => (turn * 1ms, Event.timed_out(writer + 1))
      :by_wound => (0s, Event.must_abort(writer + 1))
    }

    expect ask(edit locks, writer, writes[turn % 2] + upgrade, 1ms, at) == [event]
  }
}

// The readers are blocked at one resource throughout, and at others by each writer in turn.
test "waiters that stay blocked at one resource don't follow the writers between two others" {
  set_time_limit(30s)
  (held, reads, writes) = each(
    ("X t", "S a, S t, S b, S c", ["X a, X z", "X b, X z", "X c, X z"]),
    ("X db", "S db/t", ["X db/t", "X db/t/1", "X /"]),
    ("X db", "S db/t/1", ["X db/t", "X db/t/1", "X db/t"]),
    ("X db/t", "S db/t", ["X db", "X /", "X db"]),
  )

  var locks = new_table(2 * size)
  expect ask(edit locks, 0, "{held}, X z") == [:granted(0)]
  expect ask(edit locks, 1, writes[0], timeout: 1ms).is_empty()
  for reader in size + 1..=2 * size { expect ask(edit locks, reader, reads).is_empty() }
  for turn in 1..size {
    writer = 1 + turn % 2
    expect ask(edit locks, writer, writes[writer], 1ms, at: turn * 1ms) == [:timed_out(3 - writer)]
  }
}
