fn writer(owner: Age, name: Str) -> Lock { Lock { owner, resource: [name], access: :exclusive } }

test "a request is behind the older ones that it conflicts with, whenever they came" {
  var queue = Queue()
  for (owner, name) in [(9, "a"), (3, "a"), (4, "b"), (1, "a")] { queue.put(writer(owner, name)) }
  expect queue.rival_ahead(writer(5, "a")) == 3
  queue.remove(3)
  expect queue.get(3) is none
  expect queue.rival_ahead(writer(5, "a")) == 1
  expect queue.rival_ahead(writer(1, "a")) is none
}
