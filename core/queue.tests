fn writer(owner: Age, name: Str) -> Lock { Lock { owner, resource: [name], access: :exclusive } }

test "a request is behind the older ones that it conflicts with, whenever they came" {
  var queue = Queue()
  for (owner, name) in [(9, "a"), (3, "a"), (4, "b"), (1, "a")] {
    queue.put(Request.single(writer(owner, name)), none)
  }

  expect queue.rival_ahead(writer(5, "a"))?.owner == 3
  queue.remove(3)
  expect queue.get(3) is none
  expect queue.rival_ahead(writer(5, "a"))?.owner == 1
  expect queue.rival_ahead(writer(1, "a")) is none
}

test "a deadline goes with its request" {
  start = MonotonicTime.distant_past()
  var queue = Queue()
  queue.put(Request.single(writer(1, "a")), start + 2s)
  queue.put(Request.single(writer(2, "a")), start + 1s)
  expect queue.first_due() == (start + 1s, 2)
  queue.remove(2)
  expect queue.first_due() == (start + 2s, 1)
  queue.put(Request.single(writer(1, "a")), none)
  expect queue.first_due() is none
}

test "a request that is overdue isn't a live rival, and doesn't hide one that is" {
  start = MonotonicTime.distant_past()
  var queue = Queue()
  queue.put(Request.single(writer(1, "b")), none)
  queue.put(Request.single(writer(2, "a")), start + 2s)
  queue.put(Request.single(writer(3, "a")), start + 1s)
  queue.put(Request.single(writer(5, "a")), none)
  expect queue.has_live_rival_ahead(writer(4, "a"), start + 1s)
  expect not queue.has_live_rival_ahead(writer(4, "a"), start + 2s)
  expect queue.has_live_rival_ahead(writer(6, "a"), start + 2s)
}
