#!/bin/sh
# Runs each of README.md's examples, and checks that it prints the text that is shown below it.
# They run inside the package, since adding it to a new tool takes minutes (see slow/release.sh).
set -eu

mkdir -p tmp
examples=$(mktemp -d tmp/readme_XXXXXX)
trap 'rm -rf "$examples"' EXIT

awk -v folder="$examples" '
  /^```stet/ { file = folder "/example_" ++count ".stet"; next }
  /^```text/ { file = folder "/example_" count ".shown"; next }
  /^```/ { file = "" }
  file { sub(/^import local\//, "import "); print >file }
' README.md

for example in "$examples"/*.stet; do
  stet run "$example" >"$examples/printed"
  diff "${example%.stet}.shown" "$examples/printed"
done
