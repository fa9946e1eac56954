// The wounded keep their locks until they have undone their work, which may take long. A request
// that looked at each of them again would make these loads quadratic, and they'd run out of time.

import ./shorthand { ask, new_table, start }

test "many writers of rows find the same wounded readers of their table" {
  set_time_limit(30s)
  size = 30_000
  var locks = new_table(2 * size), wounds = 0
  for id in size..2 * size { _ = ask(edit locks, id, "S t") }
  for id in 0..size { wounds += ask(edit locks, id, "X t/#").size }
  expect wounds == size
}

type Ending = stays | cancels | times_out | restarts

// The wounded are above the requests, beside them or below them, and may share a lock or not.
test "no request pays again for the wounded, wherever they are and however it ends" {
  set_time_limit(30s)
  (held, wanted) = each(("S t", "X t/#"), ("S t", "X t"), ("S t/#", "X t"), ("X t/#", "S /"))
  ending = each(Ending.all)
  size = 15_000
  var locks = new_table(2 * size), wounds = 0
  for id in size..2 * size { _ = ask(edit locks, id, held) }
  for id in 0..size {
    wounds += ask(edit locks, id, wanted, timeout: 1s).size
    _ = match ending {
      :stays => []
      :cancels => locks.cancel(id, start)
      :times_out => locks.advance(start + 1s)
      :restarts => locks.restart(id, start)
    }
  }

  expect wounds == size
}
