#!/bin/sh
# Holds the splits of bench/splits.stet to a limit on work. Stet counts that without a clock, so the
# count is the same on a busy machine.
#
# The limits are only a few percent above the counts, since a tenth more work has been seen to
# double the time of a large split. If a new version of Stet counts differently, set them again from
# what this prints for code that hasn't changed.
set -eu
status=0

check() {
  shape=$1 count=$2 millions=$3
  printed=$(stet eval bench/splits.stet --cost --for 10m "Shape.$shape.migrate($count).rows.size")
  work=$(echo "$printed" | sed -n 's/.*cost: \([0-9]*\) units of work.*/\1/p')
  echo "$count categories, $shape: $work units of work"
  if ! [ "$work" -le "${millions}000000" ]; then
    echo "FAILED: the limit is $millions million"
    status=1
  fi
}

check own_outcomes 20 570
check three_outcomes 20 570
check five_rules 20 165
check with_ages 10 106
exit $status
