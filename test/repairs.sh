#!/bin/sh
# However many limits a route's loops repair, the report on late lots takes seconds and not minutes.
set -eu

# The route has 600 steps, 200 limits and 100 loops. Each loop repairs every limit that it repeats.
awk 'BEGIN {
  print "route p"
  for (s = 0; s < 600; s++) print "steps s" s
  for (s = 594; s >= 0; s -= 6) {
    print "limit a" s " from s" s " to s" s + 4 " within 4h waivable 1h"
    print "limit b" s " from s" s + 1 " to s" s + 2 " within 1h waivable 4h"
    later = "a" s ",b" s (later ? "," later : "")
    print "loop r" s " back-to s" s " repairs " later " allowed 2"
  }
}' > routes

# Each of $1 lots of 25 wafers goes through s0 to s595, and is late for nearly every limit.
write_history() {
  awk -v lots="$1" '
    function at() { return sprintf("2027-01-%02dT%02d:00:00Z", 1 + h / 24, h % 24) }
    BEGIN {
      for (l = 0; l < lots; l++) {
        line = at() " L" l " start p"
        for (w = 0; w < 25; w++) line = line " L" l "-" w
        print line
      }
      for (s = 0; s < 596; s++) {
        if (s % 6 == 2) h += 6
        for (l = 0; l < lots; l++) print at(), "L" l, "begin s" s "\n" at(), "L" l, "finish s" s
      }
    }'
}

# Within $1 seconds, the routes in $2 and the history in $3 give the report whose cksum is $4.
expect_report() {
  code=0
  timeout "$1" "$PROGRAM" "$2" "$3" > out || code=$?
  if [ "$code" != 1 ] || [ "$(cksum < out)" != "$4" ]; then
    echo "$2 $3: expected exit code 1 and cksum $4, but got $code and $(cksum < out)"
    exit 1
  fi
}

write_history 400 > history
expect_report 90 routes history "384555998 121521555"

# A tenth as many lots, in other shapes. First the loops are listed the other way round.
write_history 40 > history
{ grep -v '^loop' routes; grep '^loop' routes | sort -k2.2n; } > reversed
expect_report 30 reversed history "877469514 11548875"

# With step times, each lot is told about all 100 loops, though it's on hold.
awk 'BEGIN { for (s = 0; s < 600; s++) print "takes s" s " 1m" }' | cat routes - > timed
awk 'BEGIN { for (l = 0; l < 40; l++) print "2027-01-25T18:00:00Z L" l " hold audit" }' |
  cat history - > held
expect_report 30 timed held "2850259948 11608195"

# No two of a lot's wafers are alike, since each has its own waiver.
sed 's/waivable 4h/waivable 6h/' routes > lenient
awk 'BEGIN {
  for (l = 0; l < 40; l++) {
    for (w = 0; w < 25; w++) print "2027-01-25T18:00:00Z L" l " waive b" 6 * w "#1 5h L" l "-" w
  }
}' | cat history - > waived
expect_report 30 lenient waived "2502971609 165285035"
