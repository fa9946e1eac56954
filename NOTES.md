# Notes

## Open questions
None.

## What must always hold
1. Two transactions never hold conflicting locks, even when one holds an ancestor of the other's
   resource.
2. Nobody is stuck in a deadlock. I only wait for someone older, or for someone who was told to
   abort and is waiting for nothing.
3. I only wait while someone is in my way. The table names all who are, and nobody else.
4. I'm only told to abort if I hold something that an older transaction asked for, and nobody
   younger passes me in the queue. That stays so when I retry.
5. I keep a lock until I release it or hand it over, even if I'm wounded or my upgrade times out.
6. Each request that I don't withdraw gets exactly one answer: granted, timed out or must abort.
   I get all of its locks in the call that grants it, and otherwise none of them.
7. A lock that I hand over is never free in between. Either the receiver has it when the call
   returns, or the call is refused and nothing has changed.
8. A path is refused just when it's empty, has ".." as a name, or has more than 256 names. Any
   other gives its names, without the empty ones and ".".
9. When my request replaces another in line, the waiters that stay blocked at the same resource
   don't slow it down.
10. I can release a program that uses any of the package's calls.

## Other rules
- A request with a timeout of zero or less wounds nobody.
- A timeout runs even while only the wounded are in the way. Once `now` is at or past the deadline,
  the request isn't granted, even if the lock is freed in the same call.
- Time is whatever each call says. If it steps back, nothing is undone, and nothing is refused.
- A call reports earlier requests' timeouts first, by deadline and then age. Then comes the answer to
  its own request, or its wounds, youngest first, and last the waiters' grants, oldest first. So one
  call can tell a transaction that its request timed out, and then that it must abort.
- The order of a list changes no event, and an empty list is granted at once.
- The table can't tell a commit from an abort, so a wounded transaction that needs no more locks can
  still commit and `finish`.
- Locks aren't counted, so one `release` frees a lock that was asked for twice, or was handed to a
  transaction that already shared it.
- There is no downgrade. Asking for shared while holding exclusive is granted, and keeps exclusive.
- A `release` affects just the lock that it names. A lock that was asked for below it stays, and so
  does a waiting request, even one that names that lock.
- A hand-over checks that the giver is running, that it holds just that lock, that the receiver is
  running, that no lock left with the giver would conflict, and that no older waiter would be
  passed, in that order.
- Handing a lock to oneself leaves it where it is, whatever else one holds, and reports what is due.
