// The wounded keep their locks until they have undone their work, which may take long. A request
// that looked at each of them again would make these loads quadratic, and they'd run out of time.

import locktable { LockTable }

const start = MonotonicTime.distant_past()
const size = 30_000

test "many writers of rows find the same wounded readers of their table" {
  set_time_limit(30s)
  var locks = LockTable(), wounds = 0
  for id in 0..2 * size { locks.begin(id, age: id) }
  for id in size..2 * size { _ = locks.request(id, ["t"], :shared, start) }
  for id in 0..size {
    wounds += locks.request(id, ["t", "{id}"], :exclusive, start).size
  }

  expect wounds == size
}
