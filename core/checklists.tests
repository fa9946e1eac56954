import ./modes { Access }
import ./requests { Need }

fn list_of(owner: Age, names: [Text], access: Access) -> Request {
  Request(owner, names.map(name => Need { resource: [name], access }))
}

// Returns the name of the next place to check, or none if all of them are clear.
fn Checklists.next_name(edit self, waiter: Age) -> Text? {
  (try @next_blocked(waiter, _ => true)).resource.join("/")
}

test "a place that was clear is only checked again after an older request that conflicts there" {
  var checklists = Checklists()
  checklists.add(list_of(5, ["a", "b", "c"], :shared))
  expect checklists.next_blocked(5, _ => false) is none

  checklists.reopen_behind(list_of(6, ["a"], :exclusive))
  checklists.reopen_behind(list_of(4, ["a"], :shared))
  checklists.reopen_behind(list_of(4, ["d"], :exclusive))
  expect checklists.next_name(5) is none

  checklists.reopen_behind(list_of(4, ["b"], :exclusive))
  expect checklists.next_name(5) == "b"
  expect checklists.next_blocked(5, place => place.resource != ["b"]) is none
}

test "nothing is kept of a list that was forgotten halfway" {
  var checklists = Checklists()
  list = list_of(5, ["a", "b", "c"], :shared)
  checklists.add(list)
  expect checklists.next_blocked(5, place => place.resource == ["a"])?.mode == :shared
  checklists.forget(list)
  expect checklists == Checklists()
}
