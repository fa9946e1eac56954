# Notes

## Open questions
- **Is a younger transaction wounded for a request that is only queued?** SPEC.md says that
  wound-wait "covers queued requests", and leaves the queues to the builder. Here they are ordered
  by age, so a younger request waits behind an older one, and an older one goes ahead of a younger
  one without wounding it. It is wounded only if it *holds* something in the way. A first-come
  queue would have to abort it, and gain nothing.
- **Does a request that won't wait wound anyone?** Here it doesn't. With a timeout of zero or less,
  it is granted or times out at once, so nobody's abort could help it.
- **Should a request time out while it waits only for the wounded?** Here it does, and loses its
  place. So a caller that keeps retrying with a timeout shorter than an abort takes can starve, and
  keep aborting the younger ones too. README.md says to wait longer each time. The table could
  instead hold the place, or stop the clock, but then a timeout wouldn't limit the wait or its
  effect on others.
- **How deep can a path be?** SPEC.md gives no limit, so there is none, but one lock on a path of
  10,000 names takes 2 GB. The table could refuse a path past a depth that the caller sets. Or it
  could keep a tree of names, which costs only the depth, but means proving its indexes again.

## What must always hold
1. Two transactions never hold conflicting locks, even when one holds an ancestor of the other's
   resource.
2. Nobody is stuck in a deadlock. I only wait for someone older, or for someone who was told to
   abort and is waiting for nothing.
3. I never wait when nothing is in my way.
4. Nobody younger can abort me or pass me in the queue, and that stays so when I retry.
5. I keep a lock until I release it, even if I'm wounded or my upgrade times out.
6. Each request that I don't withdraw gets exactly one answer: granted, timed out or must abort.
7. I'm only told to abort if I hold something that an older transaction asked for.

## Other rules
- A deadline has come when `now` is at or past it, and nothing is granted after that, even if the
  lock is freed in the same call.
- Time is whatever each call says. If it steps back, nothing is undone, and nothing is refused.
- A call reports earlier requests' timeouts first, by deadline and then age. Then comes the answer to
  its own request, or its wounds, youngest first, and last the waiters' grants, oldest first.
- One call can tell a transaction that its request timed out, and then that it must abort.
- `cancel`, `restart` and `finish` withdraw a request with no event, even if it was overdue.
- A wound stays if the request that gave it times out or is canceled.
- The table can't tell a commit from an abort, so a wounded transaction that needs no more locks can
  still commit and `finish`.
- Locks aren't counted: asking twice takes one `release`. Asking for shared while holding exclusive
  is granted, and keeps exclusive. There is no downgrade.
- A lock that was asked for below another is a lock of its own, and outlasts the release of the one
  above.
- Releasing a shared lock while its upgrade waits leaves the request waiting.
