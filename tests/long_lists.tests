// A list of 50,000 files. If it looked at all of them whenever something in its way had gone, these
// loads would be quadratic, and they'd run out of time.

import locktable { Access, Blocked, Event, Id, Need }
import random
import ./shorthand { new_table, start }

const size = 50_000
const job = size + 1

type Order = oldest_first | youngest_first | shuffled

fn in_order(order: Order) -> List<Id> {
  var ids = List.filled_by(size, at => at + 1), rng = random.new(1)
  match order {
    :oldest_first => {}
    :youngest_first => ids.reverse()
    :shuffled => rng.shuffle(edit ids)
  }

  ids
}

fn file(n: Int) -> List<Text> { ["t", "{n}"] }

fn every_file(access: Access) -> List<Need> {
  List.filled_by(size, at => Need { resource: file(at + 1), access })
}

test "a list outwaits its holders, in whatever order they leave" {
  set_time_limit(60s)
  var locks = new_table(job)
  for id in 1..=size { _ = locks.request(id, file(id), :exclusive, start) }
  expect locks.request_all(job, every_file(:shared), start).is_empty()
  for at, id in in_order(each(Order.all)) {
    expected: List<Event> = if at == size - 1 { [:granted(job)] } else { [] }
    expect locks.finish(id, start) == expected
  }
}

test "a list outwaits a relay of older writers, which take the files that it had found free" {
  set_time_limit(60s)
  ids = in_order(each(Order.all))
  var locks = new_table(job)
  _ = locks.request(ids[0], file(ids[0]), :exclusive, start)
  expect locks.request_all(job, every_file(:shared), start).is_empty()
  for at in 1..size {
    expect locks.request(ids[at], file(ids[at]), :exclusive, start) == [:granted(ids[at])]
    expect locks.finish(ids[at - 1], start).is_empty()
  }

  expect locks.finish(ids[size - 1], start) == [:granted(job)]
}

test "a list outwaits a relay of older requests that are only queued" {
  set_time_limit(60s)
  ids = in_order(:shuffled)
  var locks = new_table(job)
  _ = locks.request(0, ["t"], :shared, start)
  _ = locks.request(ids[0], file(ids[0]), :exclusive, start)
  expect locks.request_all(job, every_file(:shared), start).is_empty()
  for at in 1..size {
    expect locks.request(ids[at], file(ids[at]), :exclusive, start).is_empty()
    expect locks.cancel(ids[at - 1], start).is_empty()
  }

  expect locks.cancel(ids[size - 1], start) == [:granted(job)]
}

test "a list wounds many readers, though each is in the way of all of its locks" {
  set_time_limit(60s)
  var locks = new_table(job)
  for id in 1..=size { _ = locks.request(id, ["t"], :shared, start) }
  wounds = in_order(:youngest_first).map(id => Event.must_abort(id))
  expect locks.request_all(0, every_file(:exclusive), start) == wounds
  expect in_order(:shuffled).flat_map(id => locks.restart(id, start)) == [:granted(0)]
}

test "the table names the holder of each of a list's files, and every holder in one lock's way" {
  set_time_limit(60s)
  var locks = new_table(job)
  for id in 1..=size { _ = locks.request(id, file(id), :exclusive, start) }
  _ = locks.request_all(job, every_file(:shared), start)
  ids = in_order(:oldest_first)
  expect locks.in_the_way(job)
    == ids.map(id => Blocked { resource: file(id), access: :shared, blockers: [id] })
  _ = locks.request(0, ["t"], :shared, start)
  expect locks.in_the_way(0) == [Blocked { resource: ["t"], access: :shared, blockers: ids }]
}
