# locktable

This package decides who may use which parts of a hierarchy, and who must wait. A storage engine can
guard its tables and rows with it, and a build scheduler its folders.

A transaction is any piece of work that takes locks. It asks for a shared lock to read a resource,
or an exclusive one to write it, and that lock covers everything below the resource too. The table
prevents deadlock by a rule called wound-wait. An older transaction *wounds* the younger holders in
its way, which tells them to abort, while a younger one waits for its elders.

The table never blocks and reads no clock. You pass in the time, and each call returns events that
say who was granted a lock, timed out or must abort. Your program passes those on.

## Using it
Add the package with `stet add PATH/TO/THIS/FOLDER local/locktable`. Then, for each transaction:
1. Call `begin` with an id of your choice and an age. A lower age is older.
2. Call `request` for each lock, and wait for the event that answers it.
3. If the transaction is told to abort, undo its work, call `restart`, and try again.
4. Call `finish` when it's done, which releases its locks.

```stet
import local/locktable { LockTable }

fn main() {
  now = Clock.monotonic()
  var locks = LockTable()
  locks.begin(1, age: 100)  // A lower age is older. Leave gaps, for each job's helpers.
  locks.begin(2, age: 200)

  // 2 writes a row. Then 1 wants to read the whole table, so 2 has to give way.
  Console.print("{locks.request(2, ["shop", "orders", "17"], :exclusive, now)}")
  Console.print("{locks.request(1, ["shop", "orders"], :shared, now, timeout: 5s)}")

  // 2 undoes its work, and only then lets go. It keeps its age for the retry.
  Console.print("{locks.restart(2, now)}")
}
```
```text
[granted(2)]
[must_abort(2)]
[granted(1)]
```

demo/main.stet tells a longer story, with an upgrade and a timeout (`stet run demo/main.stet`).
tests/concurrent.tests shows tasks that share a table and sleep until they're answered.

### Calls
| Call | What it does |
|-|-|
| `begin(id, age)` | Adds a transaction. If it works for another, see "A job and its helper" for its age. |
| `request(id, resource, access, now, timeout)` | Asks for a `:shared` or `:exclusive` lock on a resource and all below it. To upgrade, ask again for `:exclusive`. The timeout is optional. |
| `request_all(id, needs, now, timeout)` | Asks for a list of locks in one request, and gets all of them or none. |
| `cancel(id, now)` | Withdraws a waiting request. |
| `release(id, resource, now)` | Releases one lock early. |
| `hand_over(giver, receiver, resource, now)` | Moves one lock to another transaction, without freeing it in between. |
| `restart(id, now)` | Releases everything for a retry. The retry keeps its age, so newcomers can't keep aborting it. |
| `finish(id, now)` | Releases everything and forgets the transaction, after a commit or an abort. |
| `advance(now)` | Times out the requests that are due. |
| `next_deadline()` | Says when to call `advance` next. |
| `status(id)` | Says whether a transaction is `:running`, `:waiting` or `:wounded`. It returns none for an unknown one. |
| `held(id, resource)` | Returns the lock that a transaction was granted on just that resource. |
| `modes(id, resource)` | Returns all of its modes there, with the intention ones (see "Modes"). |
| `in_the_way(id)` | Returns each blocked lock of a waiting request, with the transactions in its way. |

A transaction has one request at a time. The request is granted once no other transaction holds a
conflicting lock and no older one is waiting for one. Until then it takes nothing, not even
intention locks. So the line goes by age: an older request goes ahead of a younger one that is only
waiting, and doesn't wound it.

### Events
Each call that takes `now` returns a list of events. They may be about any transaction, so pass them
all on, in order.

| Event | What the transaction should know |
|-|-|
| `:granted(id)` | It has every lock that it asked for. |
| `:timed_out(id)` | Its request was dropped. It keeps what it held, such as the shared lock that it tried to upgrade. |
| `:must_abort(id)` | It's wounded: any waiting request was dropped, and new ones are refused. It keeps its locks until you call `restart` or `finish`. This can come at any time, and not just while it waits. |

### Refusals
A call that's refused fails with a `Refusal`, and changes nothing. Printing one gives its reason.

| Refusal | When it happens |
|-|-|
| `:id_in_use` | `begin` was given the id of a transaction that hasn't finished. |
| `:age_in_use` | `begin` was given the age of a transaction that hasn't finished. |
| `:unknown_transaction` | The transaction hasn't begun, or has finished. |
| `:already_waiting` | A transaction that is waiting made a request, or was on either side of a hand-over. |
| `:wounded` | A transaction that was told to abort made a request, or was on either side of a hand-over. |
| `:not_waiting` | `cancel` found no request to withdraw. |
| `:not_held` | `release` or `hand_over` named a resource on which the transaction wasn't granted a lock. An intention lock doesn't count. |
| `:would_conflict` | The giver of a lock has another above or below it, and one of the two is exclusive. |
| `:would_pass_waiter` | Someone older than the receiver of a lock is waiting for a conflicting one, and isn't overdue. |

### Timeouts
With no timeout, a request waits as long as it takes, and with `0s` it doesn't wait at all. Any call
that takes `now` times out the requests that are due, so call `advance` when `next_deadline()` comes
in case no other call does.

An overdue request still counts as waiting until a call times it out. Until then, `in_the_way` takes
it into account, asking again is refused with `:already_waiting`, and so is a hand-over to or from
its owner. So if you keep your own timer, call `advance` or `cancel` before you ask again.

If you ask again after a timeout, wait longer each time. A request that has timed out keeps no place
in line, so with a timeout that is shorter than an abort takes, even the oldest transaction can
wound the same others over and over, and never get its lock.

### Resources and paths
A resource is a list of names, which are compared byte for byte, and `[]` is the root. For folders,
`locktable.parse_path("./src/lib/")` gives `["src", "lib"]`, and both `"/"` and `"."` give the root.
It doesn't follow links or fold case. It ignores a leading slash, so spell all paths from the same
folder: a lock on `src` doesn't keep anyone out of `/project/src`.

| Failure | When `parse_path` fails with it |
|-|-|
| `EmptyPath` | The path is `""`, as from an unset variable. |
| `ClimbingPath` | The path has `..` as a name, however deep it is. |
| `TooDeepPath` | The path has more than 256 names, once the empty ones and `.` are dropped. |

A resource that you build as a list has no limit on its depth, but a deep one is costly (see
"Speed").

### Modes
You only ask for `:shared` or `:exclusive`. When a lock is granted, the table also takes an
intention lock on each ancestor of its resource, which is how a writer of one row keeps out a reader
of the whole table. So `modes` can return any of four modes.

| Mode | What the transaction has | What others can have there too |
|-|-|-|
| `:intention_shared` | It has a shared lock somewhere below. | They can have any mode but `:exclusive`. |
| `:intention_exclusive` | It has an exclusive lock somewhere below. | They can have either intention mode. |
| `:shared` | It may read this resource and all below it. | They can have `:shared` or `:intention_shared`. |
| `:exclusive` | It may write this resource and all below it. | They can have nothing. |

## Several locks at once
A build job knows its inputs and its output before it starts. If it asks for them together, it holds
none of them while it waits, so no older job aborts it for them.

```stet
import local/locktable { LockTable, Need }

fn main() {
  now = Clock.monotonic()
  var locks = LockTable()
  locks.begin(1, age: 100)
  locks.begin(2, age: 200)

  // Job 1 is still writing an object file when job 2 wants to link it.
  _ = locks.request(1, ["obj", "main.o"], :exclusive, now)
  link = [
    Need { resource: ["obj", "main.o"], access: :shared },
    Need { resource: ["obj", "util.o"], access: :shared },
    Need { resource: ["bin", "app"], access: :exclusive },
  ]

  Console.print("{locks.request_all(2, link, now, timeout: 60s)}")
  for blocked in locks.in_the_way(2) {
    Console.print("job 2 is stuck on {blocked.resource.join("/")}, behind {blocked.blockers}")
  }

  Console.print("{locks.finish(1, now)}")
}
```
```text
[]
job 2 is stuck on obj/main.o, behind [1]
[granted(2)]
```

A list is one request, with one answer. If it has to wait, it wounds every younger holder in the way
of any of its locks, and a timeout, a wound or a withdrawal drops all of it. It may name locks that
are held, upgrades, and resources above or below each other. One that is named twice is asked for
once, as exclusive if either says so. Once granted, each lock is released by itself.

**A waiting list can leave a free resource idle.** It keeps its place for every lock in it. Above,
nobody holds `bin/app` while job 2 waits, and yet a younger job that asks for it has to wait too.

`in_the_way` answers for single requests as well. It gives the blocked locks in the order first
named. With each come the ids of those that hold a conflicting lock, wounded or not, and of the
older ones waiting for one, oldest first. It's empty if the transaction is unknown or isn't waiting.

## Handing a lock over
`hand_over` lets a lock follow the work. A helper can pass a half-made file to the job that will
finish it, or a job can give a folder to its helper, and no waiting reader gets in between.

Both have to be running, and the receiver may be older or younger. The lock stays shared or
exclusive, as it was. The move has no event, so tell the receiver yourself.

If the call is refused, the giver still has the lock. After `:would_conflict`, release the giver's
other lock first. After `:would_pass_waiter`, have the giver do the work, or pick a receiver that is
older than the waiter.

## A job and its helper
**Space your jobs' ages apart, and give a helper an age just after its job's.** With jobs at 10, 20
and 30, the first one's helpers get 11, 12 and so on, however late they start. Leave room for as
many as a job can have at once.

```stet
import local/locktable { LockTable, Need }

fn main() {
  now = Clock.monotonic()
  var locks = LockTable()
  locks.begin(1, age: 10)
  locks.begin(2, age: 20)
  locks.begin(4, age: 30)

  // Job 1 builds out from lib. Job 2 wants to change lib and read out, so it waits.
  build = [
    Need { resource: ["lib"], access: :shared },
    Need { resource: ["out"], access: :exclusive },
  ]
  update = [
    Need { resource: ["lib"], access: :exclusive },
    Need { resource: ["out"], access: :shared },
  ]

  Console.print("1 asks: {locks.request_all(1, build, now)}")
  Console.print("2 asks: {locks.request_all(2, update, now)}")

  // 1's helper starts last, but its age puts it ahead of 2 and 4.
  locks.begin(3, age: 11)
  Console.print("3 asks: {locks.request(3, ["lib"], :shared, now)}")
  Console.print("1 lends out: {locks.hand_over(1, 3, ["out"], now)}")
  Console.print("4 asks: {locks.request(4, ["out"], :shared, now)}")
  Console.print("3 hands it back: {locks.hand_over(3, 1, ["out"], now)}")
  Console.print("3 finishes: {locks.finish(3, now)}")
  Console.print("1 finishes: {locks.finish(1, now)}")
}
```
```text
1 asks: [granted(1)]
2 asks: []
3 asks: [granted(3)]
1 lends out: []
4 asks: []
3 hands it back: []
3 finishes: []
1 finishes: [granted(2), granted(4)]
```

Don't use a helper's own start time, which makes it the youngest. Above, 3 would wait behind 2,
which waits for 1, which is waiting for 3, and all three would hang for good. And a younger job that
asked for a lock that 3 had been lent could wound it.

The table doesn't know whose helper a transaction is, so two limits remain:
- **It can't see that a job waits for its helper,** and won't break a hang that runs through that
  wait. A helper that asks for something that conflicts with its job's own lock waits for that job,
  whatever its age. So hand it the lock, or give its request a timeout. A job that is told to abort
  has to stop waiting for its helper.
- **An older job can still wound the helper, and the job that lent it the lock gets no event.** A
  wounded helper can't hand the lock back, and once it restarts or finishes, the older job gets the
  resource as it was left. So undo any unfinished work there first, and tell the job yourself.

## What's proved
These hold for any transactions, paths, times and order of calls, with any mix of lists, single
requests and hand-overs. They are stated in laws.stet, and by the claims in locktable.stet.

### Locks
- Two transactions never hold conflicting locks, even when one holds an ancestor of the other's
  resource.
- Apart from hand-overs, a transaction only gains or upgrades the locks that it asked for.
- It gets all of a request's locks in the call that reports the grant, and none before. A resource
  that is named twice is asked for as exclusive if either says so.
- A transaction loses a lock just when it gives it up, by `release`, `restart`, `finish` or a
  `hand_over` to another. A wound or a timeout changes no lock, so an upgrade that times out leaves
  the original one.
- A `hand_over` that isn't refused leaves the receiver with that lock, shared or exclusive as it
  was, and changes no other lock of either. It grants no request that conflicts with the lock,
  wounds nobody, and has no event for the giver or the receiver.
- `modes` gives the modes of just the locks that are held, with their intention locks.

### Answers
- A request gets one answer at once, or else it waits, unchanged, until one call reports that it was
  granted, timed out or must abort. Only its owner's `cancel`, `restart` or `finish` ends a wait
  with no event, and no grant or timeout is reported without a request.
- A waiting request times out in the first call whose `now` has reached its deadline, and never
  sooner. A call that is refused, or that withdraws the request, doesn't count. `next_deadline`
  gives the earliest deadline.
- A request with a timeout of `0s` only times out if something is in its way.

### Waits and wounds
- Nobody waits unless a held lock or an older request conflicts with theirs.
- No chain of waits forms a cycle. Each wait is for an older transaction, or for a wounded one,
  which waits for nothing.
- No lock is granted or handed to a transaction while an older one is left waiting for a lock that
  conflicts with it.
- A transaction is only wounded if it holds a lock that makes an older one's request wait. It's told
  once, in that call, and stays wounded until its own `restart` or `finish`.
- `in_the_way` is empty just when a transaction isn't waiting. Otherwise it gives just the locks of
  its request that are blocked, each with just the transactions in its way, once each, oldest first.
- A transaction has the age that `begin` was given, until its `finish`.

### Refusals, paths and panics
- A call is refused only for a transaction or a lock that isn't in the right state for it, or for a
  hand-over that would conflict or would pass a waiter. Its `Refusal` says which, and it changes
  nothing.
- `parse_path` gives just the names between the slashes, without the empty ones and `.`. It refuses
  just the paths that are empty, have `..` as a name or have more than 256 names, and its failure
  says which.
- Every call ends, and no index, sum or assumption in the package's own code can fail. That it has
  no call of `panic` either is checked by test/no_panic.sh.

## Where the proofs stop
- The library `sorted` panics if one map reaches 2^48 entries, and memory can run out long before.
  The package's proofs rely on that library's claims, and don't cover its panics.
- `stet add` still counts one call of `panic`, though none is written in this package. It also
  counts eight loops that may not terminate, but each is proved to end by the claims
  (`must terminate`).
- Nothing makes a caller do its part. A wait only ends if the others release their locks, or if
  `advance` is called when `next_deadline` comes, and if the events are passed on.
- The proofs only cover waits for locks, and not a job's wait for its helper.
- No deadlock doesn't mean that everyone gets a turn. A request that keeps timing out, or that older
  ones keep going ahead of, may never be granted.
- No rule depends on a check at run time.

## What's only tested
- Random histories are compared, call by call, with a plain model that has no intention locks or
  indexes. That checks the order of a call's events and of `modes`, and that `in_the_way` gives each
  lock once, in the order first named.
- Tasks that share a table are simulated, with timeouts, lists and hand-overs, and without.
- Tests check that nothing is left in the indexes once the locks have gone.
- slow/release.sh checks that a new tool which adds the package can be released, with every call in
  it. It takes minutes, so `stet test` doesn't run it. Run it after any change to the code or its
  proofs.
- test/readme.sh checks that the examples above print what is shown.
- The costs under "Speed" are measured, and not proved. The step that wakes waiters is proved to
  pick only those whose way is clear at one resource, but how often that happens is only tested.

## Speed
A call's time hardly depends on how many locks there are. The table finds a conflict by looking
along one path, and a release only wakes those who waited at a resource where it has cleared the
way. With a million transactions or locks, three names deep, each takes 1 to 10 µs from start to
finish, and up to 2 KB. bench/main.stet measures that.

- A list can have any number of locks, and takes about as long as asking for them one by one,
  however the others in its way come and go. A million writers and a list that outwaits them take
  about 13 s and 2 GB in all.
- Waiters that stay blocked at one resource don't slow the requests that come and go ahead of them.
  One that is blocked elsewhere too may first be woken once for each resource and mode that it
  needs.
- A hand-over looks along one path and wakes nobody, however many are waiting for the lock.
- `in_the_way` takes a step for each lock of the request and each id in its answer.

### What costs more
- **Many wounds.** A request that has to wait takes a step for each holder that it wounds. One that
  is already wounded is met just once more at each resource, however many requests come before it
  aborts.
- **Overdue waiters.** A hand-over takes a step for each overdue waiter that it would pass. If it's
  refused, they aren't timed out, so call `advance` before you try again.
- **Deep resources.** A lock's time and memory grow with the square of its depth. One lock takes
  about 1 MB at the 256 names that `parse_path` allows, 20 MB at 1,000, and 2 GB at 10,000. If you
  build a resource as a list from input that you don't trust, limit its depth yourself.
- **Waiters whose obstacle keeps moving.** If there is no one resource where they stay blocked, each
  older request that comes can wake them all again. The time then grows with the number of waiters
  times the number of requests. With 4,000 of each, these two loads take 5 to 10 s:
  - Readers of a table wait behind writers of a row and of the whole database by turns.
  - Lists of the same two files wait behind writers of one and the other by turns.
