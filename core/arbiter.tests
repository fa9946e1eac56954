const now = MonotonicTime.distant_past()

fn Arbiter.ask(edit self, owner: Age, resource: [Text], access: Access) {
  _ = @request(Lock { owner, resource, access }, none, now)
}

// Ends a transaction, and returns how many waiters that woke.
fn Arbiter.leave(edit self, owner: Age) -> Int {
  @release_all(owner)
  var woken = 0, wakeups = copy @wakeups
  while wakeups.next() is not none { woken += 1 }
  _ = @settle(now)
  woken
}

test "a waiter isn't woken by each of those in its way, whichever end they leave from" {
  writers_are_queued = each(false, true)
  is_youngest_first = each(false, true)
  var arbiter = Arbiter()
  if writers_are_queued { arbiter.ask(0, [], :shared) }
  for writer in 1..=50 { arbiter.ask(writer, ["t", "{writer}"], :exclusive) }
  arbiter.ask(51, ["t"], :shared)

  var woken = 0
  for n in 1..=50 {
    woken += arbiter.leave(if is_youngest_first { 51 - n } else { n })
  }

  expect woken == if is_youngest_first { 2 } else { 1 }
  expect arbiter.held.get(51, ["t"]) == :shared
}
