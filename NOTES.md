# Notes

## Open questions
None.

## What must always hold
These hold for single requests, for lists of locks, for hand-overs, and for any mix of them.
1. Two transactions never hold conflicting locks, even when one holds an ancestor of the other's
   resource.
2. Nobody is stuck in a deadlock. I only wait for someone older, or for someone who was told to
   abort and is waiting for nothing.
3. I never wait when nothing is in my way.
4. Nobody younger can abort me or pass me in the queue, and that stays so when I retry.
5. I keep a lock until I release it or hand it over, even if I'm wounded or my upgrade times out.
6. Each request that I don't withdraw gets exactly one answer: granted, timed out or must abort.
7. I'm only told to abort if I hold something that an older transaction asked for.
8. I get all of the locks that I asked for together, in one call, or none of them.
9. While I wait, the table names at least one transaction in my way, leaves none out, and names
   nobody else.
10. A lock that I hand over is never free in between. Either the receiver has it when the call
    returns, or the call is refused and nothing has changed.
11. I can release a program that uses any of the package's calls.
12. When my request replaces another in line, the waiters that stay blocked at the same resource
    don't slow it down.
13. A path is refused just when it's empty, has ".." as a name, or has more than 256 names. Any
    other gives its names, without the empty ones and ".".

## Other rules
- Queues go by age. An older request goes ahead of a younger one that is only queued, and doesn't
  wound it.
- A request with a timeout of zero or less wounds nobody.
- A timeout runs even while only the wounded are in the way.
- A list is one request, with the refusals and the events of a single one. Its order changes no
  event, its own locks never block each other, and an empty one is granted at once.
- A resource that a list names twice is asked for once, as exclusive if either says so.
- A waiting list holds nothing new, and keeps its place for every lock in it, even a free one. It
  wounds the younger holders in the way of any of them, once each.
- A timeout, a wound or a withdrawal drops a whole list. Once it's granted, each of its locks is
  released by itself.
- The question of who is in the way gives a waiter's blocked locks in the order first named, each
  with the holders and older waiters that conflict with it, once each, oldest first. It isn't
  told the time, so an overdue request still counts until a call times it out.
- A deadline has come when `now` is at or past it, and nothing is granted after that, even if the
  lock is freed in the same call.
- Time is whatever each call says. If it steps back, nothing is undone, and nothing is refused.
- A call reports earlier requests' timeouts first, by deadline and then age. Then comes the answer to
  its own request, or its wounds, youngest first, and last the waiters' grants, oldest first.
- One call can tell a transaction that its request timed out, and then that it must abort.
- `cancel`, `restart` and `finish` withdraw a request with no event, even if it was overdue.
- A wound stays if the request that gave it times out or is canceled.
- The table can't tell a commit from an abort, so a wounded transaction that needs no more locks can
  still commit and `finish`.
- Locks aren't counted: asking twice takes one `release`. Asking for shared while holding exclusive
  is granted, and keeps exclusive. There is no downgrade.
- A lock that was asked for below another is a lock of its own, and outlasts the release of the one
  above.
- Releasing a lock while a request waits leaves the request as it is, even if it names that lock.
- A hand-over moves one lock as it is, shared or exclusive, with no event of its own. For the giver
  it's a release of that lock. A receiver that already held it as shared still has one lock.
- A hand-over checks that the giver is running, that it holds just that lock, that the receiver is
  running, that no lock left with the giver would conflict, and that no older waiter would be
  passed, in that order. A waiter whose deadline has come isn't passed, since the call times it out.
- Handing a lock to oneself leaves it where it is, whatever else one holds, and reports what is due.
