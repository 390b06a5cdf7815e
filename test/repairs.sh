#!/bin/sh
# However many limits a route's loops repair, the report on late lots takes seconds and not minutes.
set -eu
. "$(dirname "$0")/big_inputs.sh"

# The route has 600 steps, 200 limits and 100 loops. Each loop repairs every limit that it repeats.
big_steps > routes
awk 'BEGIN {
  for (s = 594; s >= 0; s -= 6) {
    print "limit a" s " from s" s " to s" s + 4 " within 4h waivable 1h"
    print "limit b" s " from s" s + 1 " to s" s + 2 " within 1h waivable 4h"
    later = "a" s ",b" s (later ? "," later : "")
    print "loop r" s " back-to s" s " repairs " later " allowed 2"
  }
}' >> routes

# A wait of six hours before s2, s8 and every sixth step after makes a lot late for nearly every limit.
late='360 * int((s + 4) / 6)'

# Within $1 seconds, the routes in $2 and the history in $3 give the report whose cksum is $4.
#
# The checksums are of the reports that the program printed at commit 48e7515. It was minutes slower, as it
# tried every rework on a copy of the lot, and described each wafer by itself. So they show that the
# shortcuts since then change no answer. If a ticket changes the report, compare its reports with those of
# the program before it, and take new checksums only if they differ just as the ticket says.
expect_report() {
  code=0
  timeout "$1" "$PROGRAM" "$2" "$3" > out || code=$?
  if [ "$code" != 1 ] || [ "$(cksum < out)" != "$4" ]; then
    echo "$2 $3: expected exit code 1 and cksum $4, but got $code and $(cksum < out)"
    exit 1
  fi
}

big_history 400 "$late" > history
expect_report 90 routes history "384555998 121521555"

# A tenth as many lots, in other shapes. First the loops are listed the other way round.
big_history 40 "$late" > history
{ grep -v '^loop' routes; grep '^loop' routes | sort -k2.2n; } > reversed
expect_report 30 reversed history "877469514 11548875"

# With step times, each lot is told about all 100 loops, though it's on hold.
{ cat routes; big_step_times 1m; } > timed
{ cat history; big_holds 40 2027-01-25T18:00:00Z; } > held
expect_report 30 timed held "2850259948 11608195"

# No two of a lot's wafers are alike, since each has its own waiver.
sed 's/waivable 4h/waivable 6h/' routes > lenient
awk 'BEGIN {
  for (l = 0; l < 40; l++) {
    for (w = 0; w < 25; w++) print "2027-01-25T18:00:00Z L" l " waive b" 6 * w "#1 5h L" l "-" w
  }
}' | cat history - > waived
expect_report 30 lenient waived "2502971609 165285035"
