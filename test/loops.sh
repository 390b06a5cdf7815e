#!/bin/sh
# However a route's 100 loops overlap, the report on 400 late lots takes seconds and not minutes.
set -eu
. "$(dirname "$0")/big_inputs.sh"

# Each lot has gone through s0 to s595 in no time, and is then left waiting.
big_history 400 0 > history

# The loop for the limit at step s goes back to s - $1, and closes at s + $2 or else never.
# Every lot should need $3.
expect_prompt_report() {
  big_steps > routes
  awk -v back="$1" -v reach="$2" 'BEGIN {
    for (s = 0; s < 600; s += 6) {
      print "limit wait" s " from s" s " to s" s + 4 " within 4h"
      until = s + reach < 600 ? " until s" s + reach : ""
      print "loop redo" s " back-to s" (s > back ? s - back : 0) until " repairs wait" s " allowed 2"
    }
  }' >> routes

  code=0
  timeout 30 "$PROGRAM" routes history --at 2027-01-02T00:00:00Z > out || code=$?
  if [ "$code" != 1 ] || [ "$(grep -c "^  needs     $3$" out)" != 400 ]; then
    echo "loops from s - $1 to s + $2: expected 400 lots that need $3, but got exit code $code"
    exit 1
  fi
}

expect_prompt_report 0 1 scrapping  # Every loop has closed.
expect_prompt_report 0 5 rework     # They're apart.
expect_prompt_report 0 6 rework     # Each leads back to the one before.
expect_prompt_report 0 300 rework   # Each overlaps half of the others.
expect_prompt_report 0 600 rework   # None closes.
expect_prompt_report 600 600 rework # None closes, and all go back to the first step.

# With step times, each lot is told about all 100 loops, though it's late and on hold.
big_step_times 1m >> routes
big_holds 400 2027-01-01T00:00:00Z >> history
code=0
timeout 30 "$PROGRAM" routes history --at 2027-01-02T00:00:00Z > out || code=$?
test "$code" = 1
test "$(grep -c '^  if rework redo' out)" = $((400 * 100))
