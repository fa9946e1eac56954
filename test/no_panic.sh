#!/bin/sh
# The package's own code must never panic. `must only panic explicitly` proves its guards, but
# would permit a call of `panic`, so this checks that none is written.
set -eu

code=$(sed 's|^ *//.*||' ./*.stet core/*.stet)
if printf '%s\n' "$code" | grep -E '(^|[^[:alnum:]_])panic *\('; then
  echo "the package must not call panic" >&2
  exit 1
fi
