#!/bin/sh
# Checks that no job in jobs.stet takes much more work than the square of its size. `stet eval`
# counts the work, so the answer is the same on a slow or busy machine.
set -eu

count=2000
most_per_square=300

jobs=$(
  echo "signs_on_a_roll($count)"
  for seed in $(seq 0 199); do echo "drawn_job($count, $seed)"; done
)

echo "$jobs" | stet eval test/jobs.stet --cost --for 5m | awk \
  -v expected="$(echo "$jobs" | wc -l)" -v count="$count" -v most="$most_per_square" '
  $1 != "cost:" { job = $0; next }
  {
    work = $2 / (count * count)
    if (job ~ / => 0$/ && work <= most) passed++
    else printf "%s: %d units of work times the count squared, of %d allowed\n", job, work, most
  }
  END {
    printf "%d of %d jobs placed every item within the limit on work\n", passed, expected
    exit passed != expected
  }'
