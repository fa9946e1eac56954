// The wounded keep their locks until they have undone their work, which may take long. A request
// that looked at each of them again would make these loads quadratic, and they'd run out of time.

import locktable { Access, LockTable, parse_path }

const start = MonotonicTime.distant_past()

test "many writers of rows find the same wounded readers of their table" {
  set_time_limit(30s)
  size = 30_000
  var locks = LockTable(), wounds = 0
  for id in 0..2 * size { locks.begin(id, age: id) }
  for id in size..2 * size { _ = locks.request(id, ["t"], :shared, start) }
  for id in 0..size {
    wounds += locks.request(id, ["t", "{id}"], :exclusive, start).size
  }

  expect wounds == size
}

type Ending = stays | cancels | times_out | restarts

// The wounded are above the requests, beside them or below them, and may share a lock or not.
test "no request pays again for the wounded, wherever they are and however it ends" {
  set_time_limit(30s)
  (theirs, held, ours, wanted) = each(
    ("t", Access.shared, "t/#", Access.exclusive),
    ("t", Access.shared, "t", Access.exclusive),
    ("t/#", Access.shared, "t", Access.exclusive),
    ("t/#", Access.exclusive, "/", Access.shared),
  )

  ending = each(Ending.all)
  size = 15_000
  var locks = LockTable(), wounds = 0
  for id in 0..2 * size { locks.begin(id, age: id) }
  for id in size..2 * size { _ = locks.request(id, path_for(theirs, id), held, start) }
  for id in 0..size {
    wounds += locks.request(id, path_for(ours, id), wanted, start, timeout: 1s).size
    _ = match ending {
      :stays => []
      :cancels => locks.cancel(id, start)
      :times_out => locks.advance(start + 1s)
      :restarts => locks.restart(id, start)
    }
  }

  expect wounds == size
}

// A "#" in the pattern stands for the transaction's own row.
fn path_for(pattern: Str, id: Int) -> List<Text> { parse_path(pattern.replace("#", "{id}")) }
