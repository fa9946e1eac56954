#!/bin/sh
# Releases new tools that add the package as README.md says. They prove its claims again, without
# proofs/found/, so this project's own proofs can pass while theirs fail.
#
# It takes minutes, so the gate doesn't run it. Run it after a change to the code or its proofs.
set -eu

package=$(cd "$(dirname "$0")/.." && pwd)
tools=$(mktemp -d)
trap 'rm -rf "$tools"' EXIT

# A user has none of the proofs that this machine has found.
export STET_CACHE="$tools/cache"

# Makes a tool whose program is read from standard input, and goes to its folder.
new_tool() {
  echo "== $1"
  cd "$tools"
  stet new "$1" tool empty >/dev/null </dev/null
  cd "$1"
  cat >src/main.stet
  stet add "$package" local/locktable >/dev/null
}

new_tool first_example <<END
$(awk '/^```/ && inside { exit } inside; /^```stet/ { inside = 1 }' "$package/README.md")
END
stet release
out/main >printed
printf '%s\n' '[granted(2)]' '[must_abort(2)]' '[granted(1)]' | diff - printed

new_tool every_call <<'END'
import local/locktable { LockTable, Need, parse_path }

fn main() {
  now = Clock.monotonic()
  out = parse_path("out")
  var locks = LockTable()
  for id in 1..=3 { locks.begin(id, age: id) }
  needs = [Need { resource: ["lib"], access: :shared }, Need { resource: out, access: :exclusive }]
  Console.print("{locks.request_all(1, needs, now)}")
  Console.print("{locks.request(3, out, :shared, now, timeout: 5s)}")
  Console.print("{locks.hand_over(1, 2, out, now)}")
  Console.print("{locks.status(3) == :waiting} {locks.held(2, out) == :exclusive}")
  Console.print("{locks.modes(2, [])} {locks.in_the_way(3).map(each => each.blockers)}")
  Console.print("{locks.next_deadline() == now + 5s} {locks.advance(now)}")
  Console.print("{locks.cancel(3, now)} {locks.release(2, out, now)}")
  Console.print("{locks.restart(1, now)} {locks.finish(1, now)}")
}
END
stet prove --thorough
stet release
out/main >printed
diff - printed <<'END'
[granted(1)]
[]
[]
true true
[intention_exclusive] [[2]]
true []
[] []
[] []
END

echo "Every tool was released."
