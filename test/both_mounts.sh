#!/bin/sh
# Runs passes in degrees through the built program, for each kind of mount, and checks the rows, the
# warnings and the exit code with awk's own floats.
set -eu

# Each pass climbs from the horizon and turns as it goes. Between them they meet all four keyholes.
awk 'BEGIN {
  for (i = 0; i < 400000; i++) {
    printf "%d.%02d %.5f %.5f\n", i / 100, i % 100, i * 0.0027131 - 361, 90 * sin(i / 3001) ^ 4
  }
}' > track

# Takes the lower axis, and the limits of X and Y in degrees.
check() {
  code=0
  "$PROGRAM" convert --degrees --lower-axis "$1" --x-limit "$2" --y-limit "$3" track \
    > rows 2> summary || code=$?

  paste -d ' ' track rows | awk -v lower_axis="$1" -v x_degrees="$2" -v y_degrees="$3" '
    function abs(n) { return n < 0 ? -n : n }
    function microradians(degrees) { return int(degrees * atan2(0, -1) / 180 * 1e6 + 0.5) }
    BEGIN { x_limit = microradians(x_degrees); y_limit = microradians(y_degrees) }
    {
      azimuth = microradians(($2 + 720) % 360) / 1e6; elevation = microradians($3) / 1e6
      east = cos(elevation) * sin(azimuth); north = cos(elevation) * cos(azimuth); up = sin(elevation)
      across = lower_axis == "north-south" ? east : -north
      along = lower_axis == "north-south" ? north : east
      x = atan2(across, up) * 1e6; y = atan2(along, sqrt(across * across + up * up)) * 1e6
      if (elevation == 0 && abs(across) <= 0.5e-6) x = 0
      past = (abs($5) > x_limit ? "x" : "") (abs($6) > y_limit ? "y" : "")
      flag = past == "" ? "ok" : "keyhole-" past
      if (NF != 7 || $4 "" != $1 "" || abs($5 - x) > 0.53 || abs($6 - y) > 0.53 || $7 != flag) {
        print "wrong row: " $0 > "/dev/stderr"
        exit 1
      }

      if (past != "") flagged++
      if (past != "" && !first) first = NR
      if (past == "" && first) { print first, NR - 1; first = 0 }
    }
    END { if (first) print first, NR; print NR, flagged + 0; print (flagged > 0) }' > expected

  {
    sed -E -e 's/^warning: keyhole at line ([0-9]+):.*/\1 \1/' \
      -e 's/^warning: keyhole at lines ([0-9]+)-([0-9]+):.*/\1 \2/' \
      -e 's/,//g' -e 's/ samples ([0-9]+) flagged.*/ \1/' summary
    echo "$code"
  } | cmp - expected
}

check north-south 80 70
check east-west 80 70
for flag in ok keyhole-x keyhole-y keyhole-xy; do grep -q " $flag\$" rows; done

# No angle is past a right angle, so this track is clear.
check east-west 90 90
[ "$code" = 0 ]
