# Reviews

## 2027-01-06, second review, at 0557ea3
One bug: a program that adds the package and asks for a lock can't be released. No wrong answer,
lost lock, panic or new slow load was found.

### What was tried
All of it went through separate programs that add the package with `stet add`.
- Shipping such a program with `stet release`, which found the bug.
- A million random calls on two tables that should answer alike. The second had its ids reversed,
  its ages spread out, its paths deeper, its clock shifted, its lists shuffled and padded with
  repeats, and `request` for a list of one. 13,674 were hand-overs that moved a lock. None differed.
- The least and greatest timeouts, at both ends of the clock.
- 17 more loads, at 10,000 and 40,000, each under a second. They included releases, hand-overs and
  polling while a long list waits, readers that all hand one lock to one receiver, holders wounded
  at several levels, a chain of build jobs, and ids and paths chosen to hash alike.
- A million transactions through tables that keep 7 to 65,536 at a time: at most 2.5 s and 53 MB.

### Bug: a program that asks for a lock can't be released
Seen with stet 20270105-b000e3838, with an empty STET_CACHE too.
1. Run `stet new app tool`, and in it `stet add PATH/TO/THIS/FOLDER local/locktable`.
2. Delete the starter's src/rules.stet, src/main.tests and test/.
3. Make README.md's first example the whole of src/main.stet, and run `stet check --fix`.
4. Run `stet release`.

It should write out/main. SPEC.md asks for "a package that other programs import", these are
README.md's own steps, and `stet build` isn't for shipping. Instead it builds nothing, and after
about 100 s it says:
```text
release: FAILED: the claim at deps/local.locktable/core/lock_tree.stet:385 isn't proved.
```
The program has no claim or `must` line of its own. `stet prove --thorough` fails there in the same
way, so its author's gate would be red too.

| Tried | Result |
|-|-|
| Releasing README.md's second example, the demo as a separate program, or just one `request` | The same failure |
| Releasing a program that also calls `hand_over` | That, and core/arbiter.stet:261 isn't proved either |
| `--no-tests`, or `stet prove deps` first, which proves all 349 claims | The same failure |
| Releasing a program that only calls `parse_path`, or `begin` and `status` | Passes |
| `stet run` or `stet build` of the first example | Prints what README.md shows |
| `stet release` of the package itself, or of demo/main.stet inside it | Passes, so this project's own checks don't show the bug |

Whether the fault is the package's or the toolchain's wasn't looked into.

### For the owner to decide
These follow from the rules in README.md and NOTES.md, and come on top of the six below. Each was
tried, and could hurt a user. An id is an age, S is shared and X is exclusive.
1. **A job that waits for its helper can hang for good.** Job 1 holds S `lib`, and 2 waits for X
   `lib`. 1 starts helper 3, which asks for S `lib` and waits behind 2. Nobody is wounded, since the
   table can't see that 1 is waiting for 3. Handing `lib` to a new helper is refused with
   `:would_pass_waiter`. It takes a timeout, or a helper that is older than 2.
2. **A lock that is lent to a helper loses the job's age.** 1 hands X `out` to 3. 2 asks for S `out`,
   which wounds 3, though it would have waited for 1. 3 can't hand `out` back (`:wounded`), and when
   it finishes, 2 is granted the folder that 1 still has to complete. No event tells 1.
3. **A request that is past its deadline still counts as waiting.** 2 waits with a timeout of 5 s.
   At 60 s, with no call in between, its next request and a hand-over to it are both refused with
   `:already_waiting`. A caller that keeps its own timer has to call `advance` or `cancel` first.

## 2027-01-06, at c52c25e
One bug, of speed. No wrong answer, lost lock or panic was found.

### What was tried
All of it went through a separate program that adds the package with `stet add`.
- 960,000 random calls, compared with a second model written for this review: the events and their
  order, the refusals, `status`, `modes`, `in_the_way` and `next_deadline`. They had 3 to 60
  transactions, the least and greatest ids and ages, reused ids, tied deadlines, time that steps
  back, huge timeouts, empty and repeating lists, and names such as `""`, `..` and `é`. None differed.
- Odd paths for `parse_path`, a name of 10 MB, a list of a million locks (2 s), and 200,000 timeouts
  that fall together (1 s).
- README.md's two examples, which print what it shows, the demo and the benchmark.
- The same loads with just the order or the time changed, which found the bug.

### Bug: writers that replace each other in line take quadratic time
README.md said that a waiter is woken at most once for each resource and mode, unless older requests
block it "at different levels or at different locks of its list". Both loads below have single
requests on the one resource `t`, so they should take a fraction of a second, as their near twins
do. They take minutes, though the readers never stop being blocked. An id is an age, and 0 to 2n
have begun. S is shared and X is exclusive.

**By upgrades.** The time is always 0, and there are no timeouts.
1. 0 to n each get S `t`.
2. n asks for X `t`, and waits.
3. n + 1 to 2n each ask for S `t`, and wait.
4. n - 1 down to 1 each ask for X `t`. Each call wounds the one that asked before it.

**By timeouts.** Two writers keep retrying behind a long reader.
1. 0 gets S `t`.
2. At time 0, 1 asks for X `t` with a timeout of 1 ms.
3. n + 1 to 2n each ask for S `t` with no timeout, and wait.
4. At k ms, for k from 1 to n - 1, 2 and 1 by turns ask for X `t` with a timeout of 1 ms. Nobody
   calls `advance`, so each call reports the other's timeout.

| Load | n = 2,000 | 4,000 | 20,000 |
|-|-|-|-|
| By upgrades | 2 s | 8 s | 212 s |
| The same, with step 4 oldest first, or shuffled | 0.02 s | 0.04 s | 0.15 s |
| By timeouts | 2 s | 8 s | 206 s |
| The same, with a new writer each time | 2 s | 8 s | not run |
| A new writer each time, that asks 1 µs before the last one's deadline | 0.01 s | 0.02 s | 0.08 s |

README.md now lists this cost. Take it out of there once it's fixed.

### For the owner to decide
README.md or NOTES.md names each of these gaps. Each was tried, and could hurt a user.
1. **A job often can't give a folder to a helper that it has just started,** which the ticket asks
   for. 1 holds X `out`, 2 waits for S `out/app`, and 1 hands `out` to the new helper 3:
   `:would_pass_waiter`. A new helper is younger than every waiter, so this is refused whenever
   there is a reader to keep out, unless the helper is given an older age.
2. **A job can't hand over an output that lies inside its input.** 1 holds [S `src`, X `src/gen`],
   and hands `src/gen` to 2: `:would_conflict`. It has to give up `src` first.
3. **The oldest can starve, and abort others for nothing.** 2 holds X `a`. 1 asks for it with a
   timeout that ends before 2 has restarted. 2 takes `a` again, and 1's retry wounds it again.
4. **Other quadratic loads.** 20,000 readers of a table, behind 20,000 writers of a row and of the
   root by turns, took 225 s. 20,000 refused hand-overs past 20,000 overdue waiters, with no
   `advance`, took 51 s.
5. **One deep path can use up the memory.** 10,000 names, which is 20 KB of text, took 1.9 GB.
6. **Two spellings of a file are two locks.** `parse_path` keeps `/project/src` apart from `src`, and
   a composed `é` apart from a decomposed one, and doesn't split at `\`. It also turns `""`, as from
   an unset variable, into the root, which locks everything.
