#!/bin/sh
# Runs 250 passes of ten minutes, at 100 samples a second, through the built program.
set -eu

awk 'BEGIN {
  for (i = 0; i < 60000; i++) {
    printf "2027-01-07T12:%02d:%02d.%03d %.5f %.5f\n", i / 6000, i / 100 % 60, i % 100 * 10,
      178 + i * 0.00291, 0.001 + 71 * sin(i / 60000 * 3.14159) ^ 4
  }
}' > pass

repeat() {
  for _ in $(seq "$1"); do cat "$2"; done
}

# Prints the rows, and leaves the exit code in a file.
convert() {
  code=0
  "$PROGRAM" convert --degrees "$@" 2> summary || code=$?
  echo "$code" > code
}

# A comment sends a line to the plain parser.
sed 's/$/ #/' pass | convert > rows
[ "$(wc -l < rows)" = 60000 ]

[ "$(repeat 250 pass | convert | cksum)" = "$(repeat 250 rows | cksum)" ]
[ "$(cat code)" = 1 ]
tail -n 1 summary | grep '^15,000,000 samples'

# One pass sets in a keyhole and the next rises in one, so those share a warning.
[ "$(grep -c '^warning' summary)" = 251 ]

# A file is read on all cores at once, whether it's named or redirected.
repeat 20 pass > track
expected=$(repeat 20 rows | cksum)
[ "$(convert track | cksum)" = "$expected" ]
mv summary expected_summary
[ "$(convert < track | cksum)" = "$expected" ]
cmp summary expected_summary
[ "$(export STET_CORES=1; convert track | cksum)" = "$expected" ]
cmp summary expected_summary

# A reader that leaves early has lost output.
convert track | head -n 1 > /dev/null
[ "$(cat code)" = 3 ]

# Of several bad lines the first is reported, and no row is printed.
sed -e '700001s/^[^ ]* //' -e '1100000s/$/x/' track > damaged
convert damaged > rows
[ "$(cat code)" = 2 ]
[ ! -s rows ]
grep -x 'xymount: line 700001: either every sample has a time, or none has' summary

# A long track that stops in its last number is refused, however it's read.
is_cut_short() {
  [ "$(cat code)" = 2 ]
  [ ! -s rows ]
  grep -x 'xymount: line 1200000: the last line has no line feed, so the track may be cut short' \
    summary
}

head -c "$(($(wc -c < track) - 3))" track > damaged
convert damaged > rows
is_cut_short
cat damaged | convert > rows
is_cut_short

# Only the first of the tracks that were joined may have a byte-order mark.
{ printf '\357\273\277'; cat track; printf '\357\273\277'; cat pass; } > damaged
convert damaged > rows
[ "$(cat code)" = 2 ]
[ ! -s rows ]
grep -x 'xymount: line 1200001: a byte-order mark can only be at the very start of a track' summary
