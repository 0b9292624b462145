#!/bin/sh
# Tries every kind of size function, without and with claims in the user's program. It takes some
# minutes. Run it from the project's top, after changing a claim that calls `shape_of`.
set -eu

for kind in $(basename -s .stet user_project/size_functions/*.stet); do
  test/release_size_functions.sh "$kind:without_claims" "$kind:with_claims"
done
