// Two payments lock the same two rows in opposite orders, while a report wants their whole table.
import locktable { Event, Id, LockTable, parse_path }

const rent = 1
const refund = 2
const report = 3

fn name(id: Id) -> Str {
  if id == rent { "rent" } else if id == refund { "refund" } else { "report" }
}

// A real program would wake each of these transactions here.
fn show(call: Str, events: [Event]) {
  Console.print(call)
  for event in events {
    Console.print(match event {
      :granted(id) => "  {name(id)} is granted its lock"
      :timed_out(id) => "  {name(id)} timed out"
      :must_abort(id) => "  {name(id)} must abort"
    })
  }
}

fn main() {
  accounts = parse_path("bank/accounts")
  ann = parse_path("bank/accounts/ann")
  bob = parse_path("bank/accounts/bob")
  now = Clock.monotonic()

  // A lower age is older, so rent wins any conflict.
  var locks = LockTable()
  locks.begin(rent, age: 100)
  locks.begin(refund, age: 101)
  locks.begin(report, age: 102)

  show("rent asks to write ann", locks.request(rent, ann, :exclusive, now))
  show("refund asks to read bob", locks.request(refund, bob, :shared, now))
  show("refund upgrades to write bob", locks.request(refund, bob, :exclusive, now))
  show(
    "report asks to read every account",
    locks.request(report, accounts, :shared, now, timeout: 2s),
  )
  show("refund asks to write ann", locks.request(refund, ann, :exclusive, now))
  show("rent asks to write bob, which would deadlock", locks.request(rent, bob, :exclusive, now))
  show("refund undoes its work and restarts", locks.restart(refund, now))
  show("refund asks to write ann again", locks.request(refund, ann, :exclusive, now))

  // A real program would sleep until then.
  later = locks.next_deadline() else now
  show("{later - now} pass", locks.advance(later))
  show("report gives up", locks.finish(report, later))
  show("rent commits", locks.finish(rent, later))
  show("refund asks to write bob again", locks.request(refund, bob, :exclusive, later))
  show("refund commits", locks.finish(refund, later))
}
