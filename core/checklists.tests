import ./lock_tree { Lock }
import ./modes { Access }
import ./requests { Need }

fn list_of(owner: Age, names: [Text], access: Access) -> Request {
  Request(owner, names.map(name => Need { resource: [name], access }))
}

// Returns where a waiter sleeps next, while an older transaction has exclusive locks on these.
fn Checklists.look(edit self, request: Request, taken: [List<Text>]) -> Place? {
  var held = LockTree(), queue = Queue()
  for resource in taken { held.put(Lock { owner: 1, resource, access: :exclusive }) }
  queue.put(request, none)
  @next_obstacle(held, queue, request)
}

// Returns the places that a list has to check, in the order of their turns.
fn Checklists.unchecked(self, waiter: Age) -> List<Place> {
  :places(places) = (@by_waiter.get(waiter) else panic("it has no checklist")) else {
    panic("it isn't a list")
  }

  places.map(place => place).reversed()
}

test "a place that was clear is only checked again after an older request that conflicts there" {
  var checklists = Checklists()
  list = list_of(5, ["a", "b", "c"], :shared)
  checklists.add(list)
  expect checklists.unchecked(5).size == 4  // The three have one root.
  expect checklists.look(list, []) is none

  checklists.reopen_behind(list_of(6, ["a"], :exclusive))
  checklists.reopen_behind(list_of(4, ["a"], :shared))
  checklists.reopen_behind(list_of(4, ["d"], :exclusive))
  expect checklists.unchecked(5).is_empty()

  checklists.reopen_behind(list_of(4, ["b"], :exclusive))
  expect checklists.unchecked(5) == [Place { resource: ["b"], mode: :shared }]
}

test "a place that has to be checked again takes its turn after the others" {
  var checklists = Checklists()
  list = list_of(5, ["a", "b", "c"], :shared)
  checklists.add(list)
  expect checklists.look(list, [["b"]]) == Place { resource: ["b"], mode: :shared }
  checklists.reopen_behind(list_of(4, ["c"], :exclusive))
  expect checklists.unchecked(5).map(place => place.resource.join("/")) == ["b", "a", "", "c"]
  expect checklists.look(list, [["a"], ["c"]]) == Place { resource: ["a"], mode: :shared }
}

test "a single lock goes down its path by turns, and then on from the root" {
  var checklists = Checklists()
  single = Request.single(Lock { owner: 5, resource: ["a", "x"], access: :shared })
  checklists.add(single)
  expect checklists == Checklists()
  expect checklists.look(single, [["a"]])?.resource.size == 1
  for depth in [2, 0, 1] {
    expect checklists.look(single, [[], ["a"], ["a", "x"]])?.resource.size == depth
  }

  expect checklists.look(single, []) is none
  checklists.forget(single)
  expect checklists == Checklists()
}

test "nothing is kept of a list that was forgotten halfway" {
  var checklists = Checklists()
  list = list_of(5, ["a", "b", "c"], :shared)
  checklists.add(list)
  expect checklists.look(list, [["a"]]) == Place { resource: ["a"], mode: :shared }
  expect checklists.unchecked(5).size == 2
  checklists.forget(list)
  expect checklists == Checklists()
}
