#!/bin/sh
# Releases README.md's examples as a user would, and checks what they print.
set -eu
. user_project/project.sh

# Each example is a block of code, and then the indented lines after "It prints:".
for example in $(seq "$(grep -c '^```stet' "$package/README.md")"); do
  awk -v wanted="$example" '
    /^```/ { inside = /stet/ && ++seen == wanted; next }
    inside' "$package/README.md" > example.txt
  release example.txt

  awk -v wanted="$example" '
    /^[^ ]/ { inside = /^It prints:/ && ++seen == wanted }
    inside && sub(/^    /, "")' "$package/README.md" > expected.txt
  out/main > printed.txt
  diff expected.txt printed.txt
done
