#!/bin/sh
# Releases README.md's example as a user would, and checks what it prints. A user's release proves
# this package's guards again, and can fail even though `stet prove` passes here.
set -eu

package=$PWD
project=$(mktemp -d)
trap 'rm -rf "$project"' EXIT
cd "$project"

stet new . tool empty
stet add "$package" local/rectpack
awk '/^```/ { inside = !inside; next } inside' "$package/README.md" > src/main.stet
stet release

awk '/^It prints:/ { inside = 1; next } /^[^ ]/ { inside = 0 } inside && sub(/^    /, "")' \
  "$package/README.md" > expected.txt
out/main > printed.txt
diff expected.txt printed.txt
