# Reviews

## 2027-01-06, at c52c25e
One bug, of speed. No wrong answer, lost lock or panic was found.

### What was tried
All of it went through a separate program that adds the package with `stet add`.
- 960,000 random calls, compared with a second model written for this review: the events and their
  order, the refusals, `status`, `modes`, `in_the_way` and `next_deadline`. They had 3 to 60
  transactions, the least and greatest ids and ages, reused ids, tied deadlines, time that steps
  back, huge timeouts, empty and repeating lists, and names such as `""`, `..` and `é`. None differed.
- Odd paths for `parse_path`, a name of 10 MB, a list of a million locks (2 s), and 200,000 timeouts
  that fall together (1 s).
- README.md's two examples, which print what it shows, the demo and the benchmark.
- The same loads with just the order or the time changed, which found the bug.

### Bug: writers that replace each other in line take quadratic time
README.md said that a waiter is woken at most once for each resource and mode, unless older requests
block it "at different levels or at different locks of its list". Both loads below have single
requests on the one resource `t`, so they should take a fraction of a second, as their near twins
do. They take minutes, though the readers never stop being blocked. An id is an age, and 0 to 2n
have begun. S is shared and X is exclusive.

**By upgrades.** The time is always 0, and there are no timeouts.
1. 0 to n each get S `t`.
2. n asks for X `t`, and waits.
3. n + 1 to 2n each ask for S `t`, and wait.
4. n - 1 down to 1 each ask for X `t`. Each call wounds the one that asked before it.

**By timeouts.** Two writers keep retrying behind a long reader.
1. 0 gets S `t`.
2. At time 0, 1 asks for X `t` with a timeout of 1 ms.
3. n + 1 to 2n each ask for S `t` with no timeout, and wait.
4. At k ms, for k from 1 to n - 1, 2 and 1 by turns ask for X `t` with a timeout of 1 ms. Nobody
   calls `advance`, so each call reports the other's timeout.

| Load | n = 2,000 | 4,000 | 20,000 |
|-|-|-|-|
| By upgrades | 2 s | 8 s | 212 s |
| The same, with step 4 oldest first, or shuffled | 0.02 s | 0.04 s | 0.15 s |
| By timeouts | 2 s | 8 s | 206 s |
| The same, with a new writer each time | 2 s | 8 s | not run |
| A new writer each time, that asks 1 µs before the last one's deadline | 0.01 s | 0.02 s | 0.08 s |

README.md now lists this cost. Take it out of there once it's fixed.

### For the owner to decide
README.md or NOTES.md names each of these gaps. Each was tried, and could hurt a user.
1. **A job often can't give a folder to a helper that it has just started,** which the ticket asks
   for. 1 holds X `out`, 2 waits for S `out/app`, and 1 hands `out` to the new helper 3:
   `:would_pass_waiter`. A new helper is younger than every waiter, so this is refused whenever
   there is a reader to keep out, unless the helper is given an older age.
2. **A job can't hand over an output that lies inside its input.** 1 holds [S `src`, X `src/gen`],
   and hands `src/gen` to 2: `:would_conflict`. It has to give up `src` first.
3. **The oldest can starve, and abort others for nothing.** 2 holds X `a`. 1 asks for it with a
   timeout that ends before 2 has restarted. 2 takes `a` again, and 1's retry wounds it again.
4. **Other quadratic loads.** 20,000 readers of a table, behind 20,000 writers of a row and of the
   root by turns, took 225 s. 20,000 refused hand-overs past 20,000 overdue waiters, with no
   `advance`, took 51 s.
5. **One deep path can use up the memory.** 10,000 names, which is 20 KB of text, took 1.9 GB.
6. **Two spellings of a file are two locks.** `parse_path` keeps `/project/src` apart from `src`, and
   a composed `é` apart from a decomposed one, and doesn't split at `\`. It also turns `""`, as from
   an unset variable, into the root, which locks everything.
