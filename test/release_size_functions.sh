#!/bin/sh
# However a user's `shape_of` may stop, their program is released. Every call then gives each item
# its size, and stops the program if it's given an item that has none.
#
# Each file in user_project/size_functions is one kind of function. It declares `Item`, `new_packer`
# and `square(side)`, whose item has that size if it's 4, 8, 12 or 16, and has none if it's 0.
#
# Each argument is KIND:PROGRAM, and tries that kind with a program in user_project/every_call. The
# gate has time for three of these, and slow/release_all_size_functions.sh tries them all.
set -eu
. user_project/project.sh

[ $# -gt 0 ] || set -- panic:without_claims loop:without_claims blocks:with_claims
cp "$user/every_call/calls.stet" src/

for trial in "$@"; do
  kind=${trial%:*}
  echo "The kind is $kind."
  cp "size_functions/$kind.stet" src/size_function.stet
  release "$user/every_call/${trial#*:}.stet"

  prints "bin 0: 16 by 16 at 0,0" "bin 0: 12 by 12 at 16,0" "bin 0: 8 by 8 at 28,0" \
    "bin 0: 4 by 4 at 36,0"
  for call in 0 1 2 3 4; do stops_at "shape_of" $call; done
done
