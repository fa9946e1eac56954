// Several tasks share one table, and use it to guard the balances of a bank. Each of them sleeps
// between reading a balance and writing it, so any hole in the locking loses money.

import locktable { Access, Event, Id, LockTable, Need }
import tasks

const answered = tasks.Notify.new()

shared port Bank = Ledger {
  begin,
  request,
  take_answer,
  advance,
  hand_over,
  restart,
  finish,
  finished,
  timeouts,
  has_lists,
  has_helpers,
  hand_overs,
  balance,
  set_balance,
}

type Ledger {
  locks: LockTable = LockTable(),
  timeout: Duration? = none,   // Each first try has this one.
  mixes_lists: Bool = false,   // The transfers with odd ids then ask for both accounts at once.
  uses_helpers: Bool = false,  // Each transfer then hands its locks to a helper, halfway through.
  unanswered: Set<Id> = Set(),
  answers: Map<Id, Event> = Map(),
  timeout_count: Int = 0,
  hand_over_count: Int = 0,
  finished_count: Int = 0,
  balances: List<Int> = [100, 100, 100],
}

fn Ledger.deliver(edit self, events: [Event]) {
  for event in events {
    match event {
      :granted(id) | :timed_out(id) | :must_abort(id) => {
        // Only a wound can come without a request that is still to be answered.
        expect @unanswered.has(id) or event is :must_abort(_)
        @unanswered.swap_remove(id)
        @answers[id] = event
      }
    }

    if event is :timed_out(_) { @timeout_count += 1 }
  }

  for id in @unanswered { expect not @locks.in_the_way(id).is_empty() }
  answered.wake_all()
}

fn Ledger.begin(edit self, id: Id) {
  @locks.begin(id, age: id) catch why { panic("{why}") }
}

fn Ledger.request(edit self, id: Id, needs: [Need], now: MonotonicTime, patience: Int) {
  timeout = @timeout.map(first => first * patience)
  events = match needs {
    [need] => @locks.request(id, need.resource, need.access, now, timeout)
    else => @locks.request_all(id, needs, now, timeout)
  } catch why {
    if why == :wounded { return }  // Its answer is already there.
    panic("{why}")
  }

  @unanswered.add(id)
  @deliver(events)
}

fn Ledger.advance(edit self, now: MonotonicTime) {
  if @locks.next_deadline() is some(due) and due <= now { @deliver(@locks.advance(now)) }
}

// If it's refused, the giver still has the lock, and that guards the account just as well.
fn Ledger.hand_over(edit self, giver: Id, receiver: Id, account: Int, now: MonotonicTime) {
  resource: List<Text> = ["accounts", "{account}"]
  events = @locks.hand_over(giver, receiver, resource, now) catch why {
    expect why is :wounded | :would_pass_waiter and @locks.held(giver, resource) == :exclusive
    return
  }

  expect @locks.held(receiver, resource) == :exclusive and @locks.held(giver, resource) is none
  @hand_over_count += 1
  @deliver(events)
}

fn Ledger.take_answer(edit self, id: Id) -> Event? { @answers.swap_remove(id) }

fn Ledger.restart(edit self, id: Id, now: MonotonicTime) {
  @deliver(@locks.restart(id, now) catch why { panic("{why}") })
}

fn Ledger.finish(edit self, id: Id, now: MonotonicTime) {
  @deliver(@locks.finish(id, now) catch why { panic("{why}") })
  if 1 <= id <= 9 { @finished_count += 1 }  // Helpers don't count.
}

fn Ledger.finished(self) -> Int { @finished_count }

fn Ledger.timeouts(self) -> Int { @timeout_count }

fn Ledger.has_lists(self) -> Bool { @mixes_lists }

fn Ledger.has_helpers(self) -> Bool { @uses_helpers }

fn Ledger.hand_overs(self) -> Int { @hand_over_count }

fn Ledger.balance(self, account: Int) -> Int { @balances[account] }

fn Ledger.set_balance(edit self, account: Int, balance: Int) { @balances[account] = balance }

// Returns false if the transaction must abort. After a timeout it asks again, and relies on the
// locks that it had. It never gives up, so a deadlock or a lost answer would hang.
//
// Each try waits twice as long as the last. With a timeout that stayed shorter than an abort takes,
// those that it wounded could take their locks again before each try, and nobody would commit.
fn acquire(id: Id, needs: [Need]) -> Bool {
  var patience = 1
  loop {
    _ = Timer.sleep(1ms)
    Bank.request(id, needs, Clock.monotonic(), patience)
    answer = answered.wait_for_item(() => Bank.take_answer(id))
    if answer != :ok(:timed_out(id)) { return answer == :ok(:granted(id)) }
    patience *= 2
  }
}

fn try_transfer(id: Id, from: Int, to: Int) -> Bool {
  for access in [Access.shared, Access.exclusive] {
    needs = [from, to].map(account => Need { resource: ["accounts", "{account}"], access })
    for together in needs.chunks(if Bank.has_lists() and id % 2 == 1 { 2 } else { 1 }) {
      if not acquire(id, together) { return false }
    }
  }

  pay(from, -id)
  if Bank.has_helpers() { pay_by_helper(id, from, to) } else { pay(to, id) }
  true
}

fn pay(account: Int, change: Int) {
  balance = Bank.balance(account)
  _ = Timer.sleep(1ms)
  Bank.set_balance(account, balance + change)
}

// The money is in neither account while the locks move. A helper is older than all of the
// transfers, or younger than all of them.
fn pay_by_helper(id: Id, from: Int, to: Int) {
  helper = if id % 2 == 0 { -id } else { 100 + id }
  Bank.begin(helper)
  for account in [from, to] {
    Bank.hand_over(id, helper, account, Clock.monotonic())
    _ = Timer.sleep(1ms)
  }

  pay(to, id)
  Bank.finish(helper, Clock.monotonic())
}

fn try_audit(id: Id) -> Bool {
  if not acquire(id, [Need { resource: ["accounts"], access: :shared }]) { return false }
  var total = 0
  for account in 0..3 {
    total += Bank.balance(account)
    _ = Timer.sleep(1ms)
  }

  expect total == 300
  true
}

// Returns how many times the transaction had to abort.
fn run(id: Id) -> Int {
  Bank.begin(id)
  var aborts = 0
  while not (if id % 4 == 0 { try_audit(id) } else { try_transfer(id, id % 3, (id + 1) % 3) }) {
    aborts += 1
    Bank.restart(id, Clock.monotonic())
  }

  Bank.finish(id, Clock.monotonic())
  aborts
}

// Returns how many aborts there were.
fn run_all() -> Int {
  aborts = tasks.map([1, 2, 3, 4, 5, 6, 7, 8, 9], max_tasks: 9, id => run(id))
  expect aborts[0] == 0  // Nobody is older than the first.
  expect [0, 1, 2].map(account => Bank.balance(account)) == [89, 110, 101]
  aborts.sum()
}

test "transfers and audits that collide all commit, and lose no money" with Bank = Ledger {} {
  expect run_all() > 0
}

test "transfers commit and lose no money in whatever order their tasks run" with Bank = Ledger {} {
  simulate(() => { _ = run_all() })
}

// Runs them all, beside a task that times out their requests.
fn run_with_timer() {
  _ = tasks.map([false, true], max_tasks: 2, is_timer => {
    if not is_timer { _ = run_all() }
    while Bank.finished() < 9 {
      _ = Timer.sleep(1ms)
      Bank.advance(Clock.monotonic())
    }
  })
}

test "transfers commit and lose no money if their requests keep timing out"
    with Bank = Ledger { timeout: 2ms } {
  run_with_timer()
  expect Bank.timeouts() > 0
}

test "transfers commit and lose no money with timeouts, in whatever order they run"
    with Bank = Ledger { timeout: 2ms } {
  simulate(() => run_with_timer())
}

test "transfers commit and lose no money if some of them ask by lists"
    with Bank = Ledger { mixes_lists: true } {
  simulate(() => { _ = run_all() })
}

test "transfers commit and lose no money if their lists time out"
    with Bank = Ledger { mixes_lists: true, timeout: 2ms } {
  simulate(() => run_with_timer())
}

test "transfers commit and lose no money if they hand their locks to helpers"
    with Bank = Ledger { uses_helpers: true } {
  simulate(() => { _ = run_all() })
  expect Bank.hand_overs() > 0
}

test "transfers commit and lose no money with helpers, lists and timeouts"
    with Bank = Ledger { uses_helpers: true, mixes_lists: true, timeout: 2ms } {
  simulate(() => run_with_timer())
}
