import random
import ./modes { Access }
import ./requests { Need }

const now = MonotonicTime.distant_past()

fn Arbiter.ask(edit self, owner: Age, resource: [Text], access: Access) {
  _ = @request(Request.single(Lock { owner, resource, access }), none, now)
}

// Ends a transaction, and returns how many waiters that woke.
fn Arbiter.leave(edit self, owner: Age) -> Int {
  @drop_all(owner)
  @waker.wake_cleared(@held, @queue)
  var woken = 0, wakeups = copy @waker.wakeups
  while wakeups.pop_awake() is not none { woken += 1 }
  _ = @advance(now)
  woken
}

test "a waiter isn't woken by each of those in its way, whichever end they leave from" {
  writers_are_queued = each(false, true)
  is_youngest_first = each(false, true)
  var arbiter = Arbiter()
  if writers_are_queued { arbiter.ask(0, [], :shared) }
  for writer in 1..=50 { arbiter.ask(writer, ["t", "{writer}"], :exclusive) }
  arbiter.ask(51, ["t"], :shared)

  var woken = 0
  for n in 1..=50 {
    woken += arbiter.leave(if is_youngest_first { 51 - n } else { n })
  }

  expect woken == 1
  expect arbiter.held.get(51, ["t"]) == :shared
}

test "a waiter is woken once if those in its way leave from the two ends by turns" {
  var arbiter = Arbiter()
  for writer in 1..=50 { arbiter.ask(writer, ["t", "{writer}"], :exclusive) }
  arbiter.ask(51, ["t"], :shared)

  var woken = 0
  for n in 1..=25 { woken += arbiter.leave(51 - n) + arbiter.leave(n) }
  expect woken == 1 and arbiter.held.get(51, ["t"]) == :shared
}

test "a waiter is woken once if each of those in its way comes before the last has left" {
  var arbiter = Arbiter()
  arbiter.ask(1, ["t", "1"], :exclusive)
  arbiter.ask(51, ["t"], :shared)

  var woken = 0
  for writer in 1..=50 {
    if writer < 50 { arbiter.ask(writer + 1, ["t", "{writer + 1}"], :exclusive) }
    woken += arbiter.leave(writer)
  }

  expect woken == 1 and arbiter.held.get(51, ["t"]) == :shared
}

// No claim sees an empty entry that is left in an index, but it would leak for as long as a table
// is used.
test "nothing is kept once every lock has been released" (seed: u64) {
  most_locks = each(1, 4)
  paths: List<Resource> = [[], ["a"], ["b"], ["a", "x"], ["a", "y"]]
  var arbiter = Arbiter(), rng = random.new(seed)
  for _ in 0..40 {
    owner = rng.below(8)
    list = List.filled_by(1 + rng.below(most_locks), _ => Need {
      resource: paths[rng.below(5)],
      access: Access.all[rng.below(2)],
    })

    if arbiter.queue.get(owner) is not none or arbiter.wounded.has(owner) {
      _ = arbiter.leave(owner)
    } else {
      _ = arbiter.request(Request(owner, list), now + 1s, now)
    }
  }

  // Each round serves at least one waiter, whose lock the next round releases.
  for _ in 0..9 {
    for owner in 0..8 {
      if arbiter.wounded.has(owner) { _ = arbiter.leave(owner) }
      for path in paths { _ = arbiter.release(owner, path, now) }
    }
  }

  expect arbiter == Arbiter()
}
