#!/bin/sh
# Runs the built program, $PROGRAM, whose vector code and threads the other tests only imitate.
set -eu

works=$(dirname "$0")/../examples/works.json
thirty=$(dirname "$0")/thirty_sieves.json

# Runs the program, saves what it prints in the files out and err, and checks its exit code.
expect_exit() {
  expected=$1
  shift
  code=0
  "$PROGRAM" "$@" > out 2> err || code=$?
  [ "$code" = "$expected" ] || { echo "$*: exit code $code, not $expected: $(cat err)"; exit 1; }
}

expect_text() {
  grep -qF -- "$2" "$1" || { echo "expected '$2' in $1, but got: $(head -40 "$1")"; exit 1; }
}

# The README's example.
expect_exit 0 "$works" --feed 80:125:5 --speed 700:1500:50 --best 2
expect_text out 'Recommended: 95 t/h at 1050 rpm, using 40.23 kWh/t.'
expect_text out 'Tried 170 settings: 86 settled (42 on target), 84 overloaded, 0 unresolved.'

# Ten million settings, which don't fill the patches at the edges. Two runs have to agree exactly.
expect_exit 0 "$works" --feed 60:160:0.01 --speed 600:1600:1
expect_text out 'Recommended: 99.8 t/h at 1131 rpm'
expect_text out 'Tried 10,011,001 settings: '
counted=$(sed -n 2p out | tr -d , | awk '{ print $4 + $9 + $11 }')
[ "$counted" = 10011001 ] || { echo "the counts add up to $counted"; exit 1; }
mv out first
expect_exit 0 "$works" --feed 60:160:0.01 --speed 600:1600:1
cmp first out

# The same grid under both drifts has the same tally, and the old winner is fragile.
drift='--hardness-drift 5 --cut-drift 3'
expect_exit 0 "$works" --feed 60:160:0.01 --speed 600:1600:1 $drift
expect_text out "$(sed -n 2p first)"
expect_text out 'Recommended: 94.77 t/h at 1164 rpm'
expect_text out "Of those on target, 1,584,790 held under drift and 801,184 didn't."
expect_text out 'Without drift, the best would be 99.8 t/h at 1131 rpm.'

# The table of drift comes from the plain code. It agrees with the lanes that the new winner holds,
# and that its slower neighbor doesn't. No speed holds at the next feed rate up.
[ "$(grep -c '% .* on target$' out)" = 5 ] || { echo "the winner doesn't hold alone"; exit 1; }
expect_exit 1 "$works" --feed 94.77 --speed 1163 $drift
expect_text out 'off target by under 0.01'
expect_exit 1 "$works" --feed 94.78 --speed 600:1600:1 $drift

# A hundred million settings. The checksum is of the report from before the lanes were tuned, whose
# table shows where each of 10,001 feed rates stops meeting its targets, and where it chokes.
expect_exit 0 "$works" --feed 60:160:0.01 --speed 600:1600:0.1
expect_text out 'Tried 100,020,001 settings: 43,033,316 settled (23,848,447 on target), '
[ "$(cksum < out)" = '701663902 382355' ] || { echo "the fine grid's report has changed"; exit 1; }

# The same settings, from ranges that overlap, interleave and repeat, give the same report.
mv out whole
expect_exit 0 "$works" --feed 90:160:0.01 --feed 60:160:5 --feed 60:100:0.01 --feed 95 \
  --speed 600.1:1600:0.2 --speed 700:1500:0.7 --speed 600:1600:0.2
cmp whole out

# With the best speeds left out, the winner is the better of the two sides' own.
expect_exit 0 "$works" --feed 60:160:0.01 --speed 1150:1600:1
mv out faster
expect_exit 0 "$works" --feed 60:160:0.01 --speed 600:1050:1 --speed 1150:1600:1
expect_text out "$(sed -n 1p faster)"
expect_text out 'Tried 9,020,902 settings: '

# Ten thousand ranges of one number each.
expect_exit 0 "$works" --feed 60:159.99:0.01 --speed 1000:1200:50
mv out whole
singles=$(awk 'BEGIN { for (n = 15999; n >= 6000; n--) printf "--feed %d.%02d ", n / 100, n % 100 }')
expect_exit 0 "$works" $singles --speed 1000:1200:50
cmp whole out

# Thirty sieves, which is where the lanes' rounding is largest. With so few passes, a lane that
# settled a pass late would move the edge of the unresolved settings.
expect_exit 0 "$thirty" --feed 60:160:0.05 --speed 600:1600:0.5 --max-passes 25
expect_text out '950,186 settled (468,166 on target), 2,277,552 overloaded, 776,263 unresolved.'
[ "$(cksum < out)" = '2737240130 133903' ] || { echo "the 30-sieve report has changed"; exit 1; }

# The winner meets its targets when it's run alone, and no speed does at the next feed rate up.
expect_exit 0 "$works" --feed 99.8 --speed 1131
expect_exit 1 "$works" --feed 99.81 --speed 600:1600:1

expect_exit 2 missing.json --feed 95 --speed 1050
expect_text err 'no such file or folder'

if [ -w /dev/full ]; then
  code=0
  "$PROGRAM" "$works" --feed 95 --speed 1050 > /dev/full 2> err || code=$?
  [ "$code" = 3 ] || { echo "a lost report gave exit code $code"; exit 1; }
fi
