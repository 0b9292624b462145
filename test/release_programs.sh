#!/bin/sh
# Releases the programs in user_project/programs, and checks what they print. Most of them work out
# their items' sizes.
set -eu
. user_project/project.sh

release "$user/programs/rounded_sprite.stet"
prints "bin 0: 12 by 12 at 0,0"

release "$user/programs/first_frame.stet"
prints "bin 0: 13 by 20 at 0,0"

release "$user/programs/sticker.stet"
prints "bin 0: 56 by 36 at 0,0"

release "$user/programs/sticker_with_no_width.stet"
stops_at "side > 0"

release "$user/programs/listed_shape.stet"
prints "bin 0: 40 by 60 at 0,0"

release "$user/programs/rounding_kept_elsewhere.stet"
prints "compressed: 12 wide" "bin 0: 9 by 9 at 0,0"

release "$user/programs/rounded_sprites_in_every_call.stet"
prints "swapped out: 9 by 9" "bin 0: 12 by 12 at 0,0" "bin 0: 8 by 8 at 12,0" \
  "bin 0: 4 by 4 at 20,0" "bin 0: 4 by 4 at 20,4"

# This comes last, since the record would apply to any later program too.
cp -R "$user/saved" .
release "$user/programs/saved_types.stet"
prints "read back"
