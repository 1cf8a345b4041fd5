#!/bin/sh
# Runs missions that take the built program, $PROGRAM, a second or two, and that would take minutes
# if it did the same work over and over.
set -eu
. "$(dirname "$0")/quick.sh"

repeat() { yes "$2" | head -n "$1"; }

# The observation is whole, or has lost its first block, or has lost its last.
for blocks in 4000000 4000001 '4000001 protected'; do
  {
    echo 'area a 4000000'
    echo "observe survey a $blocks"
    echo 'contact north 3999999'
    repeat 60000 'contact north 1 missed'
  } | expect_quick "one block left of $blocks" '' ' delivered 3999999 3999999'
done

# The lost ranges are all the same, or each is inside the last, or each is around the last.
for inset in 0 n '400000 - n'; do
  awk 'BEGIN {
    printf "area a 2000000\nobserve survey a 2000000\ncontact north 2000000 lose"
    for (n = 0; n <= 400000; n++) { by = '"$inset"'; printf " %d-%d", 2 + by, 1999999 - by }
  }' | expect_quick "lost ranges that overlap, inset by $inset" '' ' delivered 2 2'
done

# This also has more observations than 16 bits can number.
awk 'BEGIN {
  print "area a 4"
  for (n = 0; n < 100000; n++) print "observe o" n " a 1\ncontact north 1"
}' | expect_quick 'a long history with little on board' '' ' delivered 100000 100000'

# Only the new version gets each `soon` home on time, so both tables of standings are long.
awk 'BEGIN {
  print "area a 4"
  for (n = 0; n < 50000; n++) {
    print "observe plain" n " a 1\nobserve soon" n " a 1 within 1\ncontact north 1\ncontact south 1"
  }
}' | expect_quick 'a long history of deadlines' --timing ' delivered 100000 100000' \
  ' on time 0 50000' 'soon49999 routine 99999 late at contact 100000 (south)'

# A resize reads only its own area, and only the blocks in it.
{
  printf 'area a 1000000\nobserve survey a 1000000\narea b 4\nobserve log b 3\n'
  repeat 30000 "$(printf 'resize b 2000000\nresize b 3')"
  echo 'contact north 2000000'
} | expect_quick 'many resizes beside a full area' '' ' delivered 1000003 1000003'

# Every block that's overwritten lies behind all the protected ones.
printf '%s\n' 'area a 4000000' 'observe log a 2000000 protected' 'observe survey a 2000000' \
  'resize a 2000001' 'contact north 4000000' | expect_quick 'a large area that shrinks' '' \
  ' delivered 2000001 2000001'
