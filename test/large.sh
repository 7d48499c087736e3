#!/bin/sh
# Runs 100 million cells through the built program: 2 km by 500 m, at 10 cm.
set -eu

# Level ground, with a hedge every 100 m that's 2 m thick and 9 m tall.
row=$(awk 'BEGIN { for (x = 0; x < 20000; x++) printf "%s ", x % 1000 < 980 ? "1500" : "1509" }')
header() {
  printf 'ncols 20000\nnrows 5000\nxllcorner 0\nyllcorner 0\ncellsize 0.1\nNODATA_value -9999\n'
}

survey() {
  header
  yes "$row" | head -n 5000
}

# The slope starts a meter up and climbs 0.5 m in every 100, so it clears the seventeenth hedge.
code=0
survey | "$PROGRAM" obstacles - --from 0,250 --to 2000,250 --height 1501 --width 500 \
  --slope 0.5 --splay 0 > report || code=$?
test "$code" = 1
grep -qF '98,400,000 clear, 1,600,000 vegetation, 0 ground, 0 uncertain, 0 unsurveyed' report
test "$(grep -c '^vegetation .* 100,000  2 x 500$' report)" = 16

# With a 2 m margin, the last four hedges are rising. Two hedges' nearest cells are 98.1 m apart.
expect_jobs() {
  code=0
  survey | "$PROGRAM" jobs - --from 0,250 --to 2000,250 --height 1501 --width 500 \
    --slope 0.5 --splay 0 --join "$1" > sheet || code=$?
  test "$code" = 1 && test "$(grep -c '^[0-9]' sheet)" = "$2"
}

expect_jobs 98.09 20
test "$(grep -c ' 1,000  2 x 500  cut$' sheet)" = 16
test "$(grep -c ' 1,000  2 x 500  cut soon$' sheet)" = 4
expect_jobs 98.1 1
grep -q ' 0.00  9.51  20,000  1902 x 500  cut$' sheet

# A million posts, on rough land where every other cell is within the margin.
rough=$(awk 'BEGIN { for (x = 0; x < 20000; x++) printf "%s ", x % 100 ? 1500 + x % 2 / 10 : 1509 }')
code=0
{
  header
  yes "$rough" | head -n 5000
} | "$PROGRAM" jobs - --from 0,250 --to 2000,250 --height 1502 --width 500 --slope 0 --splay 0 \
  --join 100 > sheet || code=$?
test "$code" = 1
test "$(grep -c '^[0-9]' sheet)" = 1
grep -q ' 10,000  1990.1 x 500  cut$' sheet

# 100,000 pinholes, and one post that's no larger than they are.
level=$(echo "$row" | sed 's/1509/1500/g')
holed=$(awk 'BEGIN { for (x = 0; x < 20000; x++) printf "%s ", x % 500 == 250 ? -9999 : 1500 }')
code=0
{
  header
  yes "$holed" | awk -v level="$level" '{ print; print level }' | head -n 4999
  echo "$level" | sed 's/1500 $/1509/'
} | "$PROGRAM" jobs - --from 0,250 --to 2000,250 --height 1505 --width 500 --slope 0 --splay 0 \
  --join 0 --min-area 2 > sheet || code=$?
test "$code" = 1
grep -qxF 'Small jobs left off: 100,000, with an Area of 100,000 in all.' sheet
test "$(grep -c '^[0-9]' sheet)" = 1
grep -q '^1 .* 1  0.1 x 0.1  cut$' sheet

survey | "$PROGRAM" ground - | uniq > ground
{
  header
  awk 'BEGIN { for (x = 1; x < 20000; x++) printf "1500.00 "; print "1500.00" }'
} | cmp - ground

# The survey is on standard input, and the slope would clear all of it.
expect_refusal() {
  code=0
  "$PROGRAM" obstacles - --from 0,250 --to 500,250 --height 1510 --width 500 --slope 0 --splay 0 \
    > report 2> error || code=$?
  test "$code" = 2 && test ! -s report && grep -qF "$1" error
}

# Only the last cell is filled, and it's far from the approach.
{
  header
  yes "$row" | head -n 4999
  echo "$row" | sed 's/1509 $/-1/'
} | expect_refusal 'the lowest height is -1 m'

survey | sed '1s/ncols/nrows/; 2s/nrows/ncols/' > swapped.asc
expect_refusal 'seem to be swapped' < swapped.asc
cat swapped.asc | expect_refusal 'seem to be swapped'
