#!/bin/sh
# Replays about 500,000 events: 400 lots of 25 wafers, on a route with 600 steps, 200 overlapping
# limits and 100 loops. Then does the same with step times, and with every lot too slow for the limits,
# and with every step cancelled once.
set -eu

awk 'BEGIN {
  print "route big"
  for (s = 0; s < 600; s++) print "steps s" s
  for (s = 0; s < 600; s += 6) {
    print "limit long" s " from s" s " to s" s + 4 " within 4h waivable 1h"
    print "limit short" s " from s" s + 1 " to s" s + 2 " within 1h"
    print "loop redo" s " via strip back-to s" s " until s" s + 5 " repairs long" s ",short" s " allowed 2"
  }
}' > routes

# Each lot begins or finishes a step every $1 minutes, and stops when it has finished s595.
write_history() {
  awk -v minutes="$1" '
    function stamp(tick,  m, day) {
      m = tick * minutes
      day = int(m / 1440)
      return sprintf("2027-%02d-%02dT%02d:%02d:00Z", int(day / 28) + 1, day % 28 + 1, m % 1440 / 60, m % 60)
    }
    BEGIN {
      for (lot = 0; lot < 400; lot++) {
        line = stamp(0) " L" lot " start big"
        for (w = 0; w < 25; w++) line = line " L" lot "-" w
        print line
      }
      for (tick = 0; tick < 2 * 596; tick++) {
        now = stamp(tick)
        for (lot = 0; lot < 400; lot++) print now, "L" lot, (tick % 2 ? "finish" : "begin"), "s" int(tick / 2)
      }
    }'
}

# The stamps skip from the 28th to the next month, so the prompt history has to fit in one.
write_history 20 > prompt
"$PROGRAM" routes prompt > out
test "$(grep -c '^  may       begin s596, or rework redo594$' out)" = 400

awk 'BEGIN { for (s = 0; s < 600; s++) print "takes s" s " 10m"; print "takes strip 1h" }' |
  cat routes - > timed
"$PROGRAM" timed prompt > out
test "$(grep -c '^  start by  .* (1h left) for short594$' out)" = 400
test "$(grep -c '^  if rework redo594: no deadline$' out)" = 400

write_history 90 > slow
code=0
"$PROGRAM" routes slow > out || code=$?
test "$code" = 1
test "$(grep -c '^  needs     scrapping$' out)" = 400
test "$(grep -c 'needed an engineer$' out)" = $((400 * 594))
test "$(grep -c '^    [a-z]*[0-9]*#1: ' out)" = $((400 * 198))
test "$(grep -c '^    [a-z]*594: begin ' out)" = $((400 * 2))

# A step that's cancelled and begun again at once leaves the same report.
"$PROGRAM" routes prompt > out
awk '$3 == "begin" { print; print $1, $2, "cancel", $4 } { print }' prompt > cancelled
"$PROGRAM" routes cancelled > out-cancelled
cmp out out-cancelled
