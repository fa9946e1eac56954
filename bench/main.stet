// Times the table on large loads. The optional argument is how many transactions or locks each has.
import locktable { Access, Event, LockTable, Need }
import random

const start = MonotonicTime.distant_past()

table Order      | title: Str {
  oldest_first   | "oldest first"
  youngest_first | "youngest first"
  by_turns       | "from the two ends by turns"
  shuffled       | "in a random order"
}

fn in_order(order: Order, size: Int) -> List<Int> {
  var ids = List.filled_by(size, id => id), rng = random.new(1)
  match order {
    :oldest_first => {}
    :youngest_first => ids.reverse()
    :by_turns => ids = ids.map(at => if at % 2 == 0 { size - 1 - at / 2 } else { at / 2 })
    :shuffled => rng.shuffle(edit ids)
  }

  ids
}

fn row(n: Int) -> List<Text> { ["db", "table", "{n}"] }

fn read_rows(size: Int) -> List<Need> {
  List.filled_by(size, n => Need { resource: row(n), access: :shared })
}

fn grants(events: [Event]) -> Int { events.count(event => event is :granted(_)) }

// Starts a transaction whose age is its id, and returns how many locks its first request granted.
fn arrive(
  edit locks: LockTable,
  id: Int,
  resource: [Text],
  access: Access,
  timeout: Duration? = none,
) -> Int {
  locks.begin(id, age: id)
  grants(locks.request(id, resource, access, start, timeout))
}

fn finish_all(edit locks: LockTable, size: Int) -> Int {
  var granted = 0
  for id in 0..size { granted += grants(locks.finish(id, start)) }
  granted
}

// Runs a load, which has to be granted `size` locks.
fn time(title: Str, size: Int, load: fn(edit LockTable) -> Int fails locktable.Refusal) {
  var locks = LockTable()
  began = Clock.monotonic()
  granted = load(edit locks)
  took = Clock.monotonic() - began
  if granted != size {
    panic("{title}: {granted} locks were granted, and not {size}")
  }

  Console.print("{title}: {took.ms()} ms")
}

fn main() {
  word = Env.args().first() else "100000"
  run_loads(word.to_int() else panic("the argument has to be a number"))
}

fn run_loads(size: Int) {
  time("one transaction after another", size, (edit locks) => {
    var granted = 0
    for id in 0..size {
      granted += arrive(edit locks, id, row(id), :exclusive)
      _ = locks.finish(id, start)
    }

    granted
  })

  time("one transaction with many rows", size, (edit locks) => {
    var granted = 0
    locks.begin(0, age: 0)
    for n in 0..size {
      granted += grants(locks.request(0, row(n), :exclusive, start))
    }

    granted + finish_all(edit locks, 1)
  })

  time("one transaction with a list of many rows", 1, (edit locks) => {
    locks.begin(0, age: 0)
    grants(locks.request_all(0, read_rows(size), start)) + finish_all(edit locks, 1)
  })

  time("many transactions with a row each", size, (edit locks) => {
    var granted = 0
    for id in 0..size { granted += arrive(edit locks, id, row(id), :exclusive) }
    granted + finish_all(edit locks, size)
  })

  time("a line for one row, that forms youngest first", size, (edit locks) => {
    var granted = arrive(edit locks, 0, row(0), :exclusive)
    for id in reverse 1..size { granted += arrive(edit locks, id, row(0), :exclusive, 1h) }
    granted + finish_all(edit locks, size)
  })

  time("a line of row writers and table readers", size, (edit locks) => {
    var granted = 0
    for id in 0..size {
      granted += if id % 2 == 0 {
        arrive(edit locks, id, row(id), :exclusive)
      } else {
        arrive(edit locks, id, ["db", "table"], :shared)
      }
    }

    granted + finish_all(edit locks, size)
  })

  for order in Order.all {
    time("readers of a table outwait its writers, {order.title}", 2 * size, (edit locks) => {
      var granted = 0
      for id in 0..size { granted += arrive(edit locks, id, row(id), :exclusive) }
      for id in size..2 * size { granted += arrive(edit locks, id, ["db", "table"], :shared) }
      for id in in_order(order, size) { granted += grants(locks.finish(id, start)) }
      granted
    })

    time("a list of rows outwaits their writers, {order.title}", size + 1, (edit locks) => {
      var granted = 0
      for id in 0..size { granted += arrive(edit locks, id, row(id), :exclusive) }
      locks.begin(size, age: size)
      granted += grants(locks.request_all(size, read_rows(size), start))
      for id in in_order(order, size) { granted += grants(locks.finish(id, start)) }
      granted
    })

    time("writers ahead of a table's readers give up, {order.title}", size + 1, (edit locks) => {
      var granted = arrive(edit locks, -1, ["db"], :shared)
      for id in 0..size { granted += arrive(edit locks, id, row(id), :exclusive) }
      for id in size..2 * size { granted += arrive(edit locks, id, ["db", "table"], :shared) }
      for id in in_order(order, size) { granted += grants(locks.cancel(id, start)) }
      granted
    })
  }

  time("readers of a table outwait a relay of writers", 2 * size, (edit locks) => {
    var granted = arrive(edit locks, 0, row(0), :exclusive)
    for id in size..2 * size { granted += arrive(edit locks, id, ["db", "table"], :shared) }
    for id in 1..size {
      granted += arrive(edit locks, id, row(id), :exclusive)
      granted += grants(locks.finish(id - 1, start))
    }

    granted + grants(locks.finish(size - 1, start))
  })

  time("an old writer wounds every reader", size, (edit locks) => {
    var granted = 0
    for id in 1..size { granted += arrive(edit locks, id, row(id), :shared) }
    granted += arrive(edit locks, 0, ["db"], :exclusive)
    for id in reverse 1..size { granted += grants(locks.finish(id, start)) }
    granted
  })

  time("many writers find the same wounded readers", 2 * size, (edit locks) => {
    var granted = 0
    for id in size..2 * size { granted += arrive(edit locks, id, row(0), :shared) }
    for id in 0..size { granted += arrive(edit locks, id, row(0), :exclusive) }
    for id in size..2 * size { granted += grants(locks.finish(id, start)) }
    granted + finish_all(edit locks, size)
  })

  time("a holder frees its rows one by one, with a waiter on each", 2 * size, (edit locks) => {
    var granted = 0
    locks.begin(0, age: 0)
    for n in 1..=size {
      granted += grants(locks.request(0, row(n), :exclusive, start))
    }

    for id in 1..=size { granted += arrive(edit locks, id, row(id), :exclusive) }
    for n in 1..=size { granted += grants(locks.release(0, row(n), start)) }
    granted
  })

  time("a holder hands over its rows one by one, with a waiter on each", size + 1, (edit locks) => {
    for id in [-1, 0] { locks.begin(id, age: id) }
    var granted = grants(locks.request_all(-1, read_rows(size), start))
    for n in 0..size { granted += arrive(edit locks, n + 1, row(n), :exclusive) }
    for n in 0..size { granted += grants(locks.hand_over(-1, 0, row(n), start)) }
    granted + finish_all(edit locks, 1)
  })

  time("readers of a table outwait a row that is handed on and on", size + 1, (edit locks) => {
    var granted = arrive(edit locks, 0, row(0), :exclusive)
    for id in size..2 * size { granted += arrive(edit locks, id, ["db", "table"], :shared) }
    for id in 1..size {
      locks.begin(id, age: id)
      granted += grants(locks.hand_over(id - 1, id, row(0), start))
    }

    granted + finish_all(edit locks, size)
  })

  time("a row is refused again and again to one behind its waiters", size + 1, (edit locks) => {
    var granted = arrive(edit locks, 0, row(0), :exclusive)
    for id in 1..=size { granted += arrive(edit locks, id, row(0), :shared, 1h) }
    locks.begin(size + 1, age: size + 1)
    for _ in 0..size {
      _ = locks.hand_over(0, size + 1, row(0), start) catch :would_pass_waiter { [] }
    }

    granted + finish_all(edit locks, 1)
  })
}
