#!/bin/sh
# Releases README.md's examples as a user would, and checks what they print. A user's release
# proves this package's guards again, and can fail even though `stet prove` passes here.
set -eu

package=$PWD
project=$(mktemp -d)
trap 'rm -rf "$project"' EXIT
cd "$project"

stet new . tool empty
stet add "$package" local/rectpack

# Each example is a block of code, and then the indented lines after "It prints:".
for example in $(seq "$(grep -c '^```stet' "$package/README.md")"); do
  awk -v wanted="$example" '
    /^```/ { inside = /stet/ && ++seen == wanted; next }
    inside' "$package/README.md" > src/main.stet
  stet release

  awk -v wanted="$example" '
    /^[^ ]/ { inside = /^It prints:/ && ++seen == wanted }
    inside && sub(/^    /, "")' "$package/README.md" > expected.txt
  out/main > printed.txt
  diff expected.txt printed.txt
done
