# What large.sh, loops.sh and repairs.sh share: a route of 600 steps, and histories on it.

# The start of the route p, with the steps s0 to s599. Each script adds its own limits and loops.
big_steps() {
  echo "route p"
  awk 'BEGIN { for (s = 0; s < 600; s++) print "steps s" s }'
}

# Gives each of those steps the time $1.
big_step_times() {
  awk -v time="$1" 'BEGIN { for (s = 0; s < 600; s++) print "takes s" s, time }'
}

# Starts $1 lots of 25 wafers, which go through s0 to s595 side by side. $2 is an awk expression for the
# minute of each move, in terms of its step, s, or of how many moves the lot has made before, move.
# Every month is taken to end on the 28th, so a history that's longer has gaps.
big_history() {
  awk -v lots="$1" '
    function stamp(minute,  day) {
      day = int(minute / 1440)
      return sprintf("2027-%02d-%02dT%02d:%02d:00Z",
        int(day / 28) + 1, day % 28 + 1, minute % 1440 / 60, minute % 60)
    }
    BEGIN {
      for (lot = 0; lot < lots; lot++) {
        line = stamp(0) " L" lot " start p"
        for (w = 0; w < 25; w++) line = line " L" lot "-" w
        print line
      }
      for (move = 0; move < 2 * 596; move++) {
        s = int(move / 2)
        now = stamp('"$2"')
        for (lot = 0; lot < lots; lot++) print now, "L" lot, (move % 2 ? "finish" : "begin"), "s" s
      }
    }'
}

# Puts $1 lots on hold at the time $2.
big_holds() {
  awk -v lots="$1" -v now="$2" 'BEGIN { for (lot = 0; lot < lots; lot++) print now, "L" lot, "hold audit" }'
}
