import ./modes { Access }
import ./requests { Need }

fn list_of(owner: Age, names: [Text], access: Access) -> Request {
  Request(owner, names.map(name => Need { resource: [name], access }))
}

// Checks off all that a waiter has to check, and returns those places.
fn Checklists.check_all(edit self, waiter: Age) -> List<Place> {
  var places = List<Place>()
  while @next(waiter) is some(place) {
    places.push(place)
    @check_off(waiter)
  }

  places
}

test "a place that was clear is only checked again after an older request that conflicts there" {
  var checklists = Checklists()
  checklists.add(list_of(5, ["a", "b", "c"], :shared))
  expect checklists.check_all(5).size == 4  // The three have one root.

  checklists.reopen_behind(list_of(6, ["a"], :exclusive))
  checklists.reopen_behind(list_of(4, ["a"], :shared))
  checklists.reopen_behind(list_of(4, ["d"], :exclusive))
  expect checklists.next(5) is none

  checklists.reopen_behind(list_of(4, ["b"], :exclusive))
  expect checklists.check_all(5) == [Place { resource: ["b"], mode: :shared }]
}

test "a place that has to be checked again takes its turn after the others" {
  var checklists = Checklists()
  checklists.add(list_of(5, ["a", "b", "c"], :shared))
  checklists.check_off(5)
  checklists.reopen_behind(list_of(4, ["c"], :exclusive))
  expect checklists.check_all(5).map(place => place.resource.join("/")) == ["b", "a", "", "c"]
}

test "nothing is kept of a list that was forgotten halfway" {
  var checklists = Checklists()
  list = list_of(5, ["a", "b", "c"], :shared)
  checklists.add(list)
  for _ in 0..2 { checklists.check_off(5) }
  expect checklists.next(5) == Place { resource: ["a"], mode: :shared }
  checklists.forget(list)
  expect checklists == Checklists()
}
