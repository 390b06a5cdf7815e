#!/bin/sh
# Replays about 500,000 events: 400 lots of 25 wafers, on a route with 600 steps, 200 overlapping
# limits and 100 loops. Then does the same with step times, and with every lot too slow for the limits,
# and with every step cancelled once.
set -eu
. "$(dirname "$0")/big_inputs.sh"

big_steps > routes
awk 'BEGIN {
  for (s = 0; s < 600; s += 6) {
    print "limit long" s " from s" s " to s" s + 4 " within 4h waivable 1h"
    print "limit short" s " from s" s + 1 " to s" s + 2 " within 1h"
    print "loop redo" s " via strip back-to s" s " until s" s + 5 " repairs long" s ",short" s " allowed 2"
  }
}' >> routes

# A move every 20 minutes is in time for every limit.
big_history 400 '20 * move' > prompt
"$PROGRAM" routes prompt > out
test "$(grep -c '^  may       begin s596, or rework redo594$' out)" = 400

{ cat routes; big_step_times 10m; echo "takes strip 1h"; } > timed
"$PROGRAM" timed prompt > out
test "$(grep -c '^  start by  .* (1h left) for short594$' out)" = 400
test "$(grep -c '^  if rework redo594: no deadline$' out)" = 400

big_history 400 '90 * move' > slow
code=0
"$PROGRAM" routes slow > out || code=$?
test "$code" = 1
test "$(grep -c '^  needs     scrapping$' out)" = 400
test "$(grep -c 'needed an engineer$' out)" = $((400 * 594))
test "$(grep -c '^    [a-z]*[0-9]*#1: ' out)" = $((400 * 198))
test "$(grep -c '^    [a-z]*594: begin ' out)" = $((400 * 2))

# A step that's cancelled and begun again at once leaves the same report.
"$PROGRAM" routes prompt > out
awk '$3 == "begin" { print; print $1, $2, "cancel", $4 } { print }' prompt > cancelled
"$PROGRAM" routes cancelled > out-cancelled
cmp out out-cancelled
