#!/bin/sh
# Drives long tracks through the built program, and checks the rows with awk's own floats.
set -eu

# Prints the rows, and leaves the exit code in a file.
drive() {
  code=0
  "$PROGRAM" drive --x-rate 20000 --y-rate 9000 --x-limit 1400000 --y-limit 1300000 \
    --tolerance 700 "$@" 2> summary || code=$?
  echo "$code" > code
}

# Passes of 50,000 samples, 40 to the second, run on through a leap day's midnight.
awk 'BEGIN {
  for (i = 0; i < 600000; i++) {
    s = 80000 + int(i / 40)
    printf "2028-%sT%02d:%02d:%02d.%03d %d %d\n", s < 86400 ? "02-29" : "03-01", s / 3600 % 24,
      s / 60 % 60, s % 60, i % 40 * 25, i * 71, 1570796 * sin(i / 15915) ^ 4
  }
}' > track

"$PROGRAM" convert --x-limit 1400000 --y-limit 1300000 track > converted 2> /dev/null || [ $? = 1 ]

# Checks the last drive's exit code, rows and summary, given its step.
check() {
  [ "$(cat code)" = 1 ]
  for state in ok slewing held; do grep -q " $state " rows; done
  paste -d ' ' converted rows | awk -v step="$1" '
    function within(n, low, high) { return n < low ? low : n > high ? high : n }
    function rounded(n) { return int(n / step + (n < 0 ? -0.5 : 0.5)) * step }
    function next_angle(from, wanted, limit, reach,    low, high, n) {
      low = NR == 1 ? -limit : within(from - reach, -limit, limit)
      high = NR == 1 ? limit : within(from + reach, -limit, limit)
      n = rounded(within(wanted, low, high))
      return n > high ? n - step : n < low ? n + step : n
    }
    function warn() {
      if (first != "")
        print "warning: off target from " first " to " last ": misses by up to " worst
      first = ""; worst = 0
    }
    {
      x = next_angle(x, $2, 1400000, 500); y = next_angle(y, $3, 1300000, 225)
      state = $4 != "ok" ? "held" : x == rounded($2) && y == rounded($3) ? "ok" : "slewing"
      east = cos(y / 1e6) * sin(x / 1e6) - cos($3 / 1e6) * sin($2 / 1e6)
      up = cos(y / 1e6) * cos(x / 1e6) - cos($3 / 1e6) * cos($2 / 1e6)
      squared = east ^ 2 + (sin(y / 1e6) - sin($3 / 1e6)) ^ 2 + up ^ 2
      error = $9 - 2e6 * atan2(sqrt(squared), sqrt(4 - squared))
      if (NF != 9 || $5 != $1 || $6 != x || $7 != y || $8 != state || error ^ 2 > 0.501 ^ 2) {
        print "wrong row: " $0 > "/dev/stderr"
        exit 1
      }

      if ($9 <= 700) { warn(); next }
      if (first == "") first = $1
      if ($9 > worst) worst = $9
      last = $1; off++
    }
    END { warn(); print NR " samples " off " off target" }' > expected
  tr -d , < summary | cmp - expected
}

# Y's limit and its reach of 225 would both round up to a multiple of 60, and X's would round down.
drive --step 60 track > rows
check 60

drive track > rows
check 1

# It's the same from a pipe, and on one core.
cat track | drive | cmp - rows
tr -d , < summary | cmp - expected
(export STET_CORES=1; drive track) | cmp - rows

# A reader that leaves early has lost output.
drive track | head -n 1 > /dev/null
[ "$(cat code)" = 3 ]

# A bad time is reported, though the line after it is bad too, and no row is printed.
sed -e '500001s/^2028/2027/' -e '500002s/$/x/' track > damaged
drive damaged > rows
[ "$(cat code)" = 2 ]
[ ! -s rows ]
grep -x "xymount: line 500001: the time isn't later than the one before" summary

# Every one of 15 million samples is held, so each has a miss to measure.
[ "$(seq 15000000 | sed 's/$/ 0 50000/' | drive | cksum)" \
  = "$(seq 15000000 | sed 's/$/ 0 1300000 held 220796/' | cksum)" ]
[ "$(cat code)" = 1 ]
cmp summary - << 'END'
warning: off target from 1 to 15000000: misses by up to 220796
15,000,000 samples, 15,000,000 off target
END

# So are these, and the nearest step to their limit is past it.
[ "$(seq 15000000 | sed 's/$/ 0 50000/' | drive --step 60 | cksum)" \
  = "$(seq 15000000 | sed 's/$/ 0 1299960 held 220836/' | cksum)" ]
[ "$(cat code)" = 1 ]
