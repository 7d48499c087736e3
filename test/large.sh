#!/bin/sh
# Runs 100 million cells through the built program: 2 km by 500 m, at 10 cm.
set -eu

# Level ground, with a hedge every 100 m that's 2 m thick and 9 m tall.
row=$(awk 'BEGIN { for (x = 0; x < 20000; x++) printf "%s ", x % 1000 < 980 ? "1500" : "1509" }')
header() {
  printf 'ncols 20000\nnrows 5000\nxllcorner 0\nyllcorner 0\ncellsize 0.1\nNODATA_value -9999\n'
}

survey() {
  header
  yes "$row" | head -n 5000
}

# The slope starts a meter up and climbs 0.5 m in every 100, so it clears the seventeenth hedge.
code=0
survey | "$PROGRAM" obstacles - --from 0,250 --to 2000,250 --height 1501 --width 500 \
  --slope 0.5 --splay 0 > report || code=$?
test "$code" = 1
grep -qF '98,400,000 clear, 1,600,000 vegetation, 0 ground, 0 uncertain, 0 unsurveyed' report
test "$(grep -c '^vegetation .* 100,000  2 x 500$' report)" = 16

survey | "$PROGRAM" ground - | uniq > ground
{
  header
  awk 'BEGIN { for (x = 1; x < 20000; x++) printf "1500.00 "; print "1500.00" }'
} | cmp - ground

# The survey is on standard input, and the slope would clear all of it.
expect_refusal() {
  code=0
  "$PROGRAM" obstacles - --from 0,250 --to 500,250 --height 1510 --width 500 --slope 0 --splay 0 \
    > report 2> error || code=$?
  test "$code" = 2 && test ! -s report && grep -qF "$1" error
}

# Only the last cell is filled, and it's far from the approach.
{
  header
  yes "$row" | head -n 4999
  echo "$row" | sed 's/1509 $/-1/'
} | expect_refusal 'the lowest height is -1 m'

survey | sed '1s/ncols/nrows/; 2s/nrows/ncols/' > swapped.asc
expect_refusal 'seem to be swapped' < swapped.asc
cat swapped.asc | expect_refusal 'seem to be swapped'
