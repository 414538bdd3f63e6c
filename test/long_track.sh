#!/bin/sh
# Runs two million samples through the built program, and checks each row with awk's own floats.
set -eu

# Azimuth sweeps from a turn back to two turns on, while elevation jumps all over its range.
awk 'BEGIN {
  for (i = 0; i < 2000000; i++) printf "t%d %d %d\n", i, i * 9.4 - 6283185, (i * 7919) % 1570797
}' > track

code=0
"$PROGRAM" convert --x-limit 1400000 --y-limit 1300000 track > rows 2> summary || code=$?
[ "$code" = 1 ]
tail -n 1 summary | grep '^2,000,000 samples'

paste -d ' ' track rows | awk '
  function abs(n) { return n < 0 ? -n : n }
  {
    east = cos($3 / 1e6) * sin($2 / 1e6); north = cos($3 / 1e6) * cos($2 / 1e6); up = sin($3 / 1e6)
    x = atan2(east, up) * 1e6; y = atan2(north, sqrt(east * east + up * up)) * 1e6
    if ($3 == 0 && abs(east) <= 0.5e-6) x = 0
    past = (abs($5) > 1400000 ? "x" : "") (abs($6) > 1300000 ? "y" : "")
    flag = past == "" ? "ok" : "keyhole-" past
    if (NF != 7 || $4 != $1 || abs($5 - x) > 0.53 || abs($6 - y) > 0.53 || $7 != flag) {
      print "wrong row: " $0
      exit 1
    }
  }'

# Only the built program has a clock that runs, so check here that the times are real.
"$PROGRAM" bench > times
cat times
grep -q '^1,000,000 samples' times
grep -Eq '^floating +[1-9][0-9.]* [nu]s' times
grep -Eq '^fixed +[1-9][0-9.]* [nu]s' times
grep -Eq '^block floating +[1-9][0-9.]* [nu]s' times
grep -Eq '^block fixed +[1-9][0-9.]* [nu]s' times
