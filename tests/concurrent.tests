// Several tasks share one table, and use it to guard the balances of a bank. Each of them sleeps
// between reading a balance and writing it, so any hole in the locking loses money.

import locktable { Access, Event, Id, LockTable }
import tasks

const answered = tasks.Notify.new()

shared port Bank = Ledger { begin, request, take_answer, restart, finish, balance, set_balance }

type Ledger {
  locks: LockTable = LockTable(),
  answers: Map<Id, Event> = Map(),
  balances: List<Int> = [100, 100, 100],
}

fn Ledger.deliver(edit self, events: [Event]) {
  for event in events {
    match event {
      :granted(id) | :timed_out(id) | :must_abort(id) => @answers[id] = event
    }
  }

  answered.wake_all()
}

fn Ledger.begin(edit self, id: Id) {
  @locks.begin(id, age: id) catch why { panic("{why}") }
}

fn Ledger.request(edit self, id: Id, resource: [Text], access: Access, now: MonotonicTime) {
  events = @locks.request(id, resource, access, now) catch why {
    if why == :wounded { return }  // Its answer is already there.
    panic("{why}")
  }

  @deliver(events)
}

fn Ledger.take_answer(edit self, id: Id) -> Event? { @answers.swap_remove(id) }

fn Ledger.restart(edit self, id: Id, now: MonotonicTime) {
  @deliver(@locks.restart(id, now) catch why { panic("{why}") })
}

fn Ledger.finish(edit self, id: Id, now: MonotonicTime) {
  @deliver(@locks.finish(id, now) catch why { panic("{why}") })
}

fn Ledger.balance(self, account: Int) -> Int { @balances[account] }

fn Ledger.set_balance(edit self, account: Int, balance: Int) { @balances[account] = balance }

// Returns false if the transaction must abort. There's no timeout, so a deadlock would hang.
fn acquire(id: Id, resource: [Text], access: Access) -> Bool {
  _ = Timer.sleep(1ms)
  Bank.request(id, resource, access, Clock.monotonic())
  answered.wait_for_item(() => Bank.take_answer(id)) == :ok(:granted(id))
}

fn try_transfer(id: Id, from: Int, to: Int) -> Bool {
  for access in [Access.shared, Access.exclusive] {
    for account in [from, to] {
      if not acquire(id, ["accounts", "{account}"], access) { return false }
    }
  }

  for (account, change) in [(from, -id), (to, id)] {
    balance = Bank.balance(account)
    _ = Timer.sleep(1ms)
    Bank.set_balance(account, balance + change)
  }

  true
}

fn try_audit(id: Id) -> Bool {
  if not acquire(id, ["accounts"], :shared) { return false }
  var total = 0
  for account in 0..3 {
    total += Bank.balance(account)
    _ = Timer.sleep(1ms)
  }

  expect total == 300
  true
}

// Returns how many times the transaction had to abort.
fn run(id: Id) -> Int {
  Bank.begin(id)
  var aborts = 0
  while not (if id % 4 == 0 { try_audit(id) } else { try_transfer(id, id % 3, (id + 1) % 3) }) {
    aborts += 1
    Bank.restart(id, Clock.monotonic())
  }

  Bank.finish(id, Clock.monotonic())
  aborts
}

// Returns how many aborts there were.
fn run_all() -> Int {
  aborts = tasks.map([1, 2, 3, 4, 5, 6, 7, 8, 9], max_tasks: 9, id => run(id))
  expect aborts[0] == 0  // Nobody is older than the first.
  expect [0, 1, 2].map(account => Bank.balance(account)) == [89, 110, 101]
  aborts.sum()
}

test "transfers and audits that collide all commit, and lose no money" with Bank = Ledger {} {
  expect run_all() > 0
}

test "they do so in whatever order their tasks run" with Bank = Ledger {} {
  simulate(() => { _ = run_all() })
}
