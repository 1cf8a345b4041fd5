#!/bin/sh
# Runs missions that take the built program, $PROGRAM, a second or two, and that would take minutes
# if it did the same work over and over.
set -eu

# Runs the mission on standard input. Both versions have to deliver $2 blocks.
expect_quick() {
  timeout 30 "$PROGRAM" > report || { echo "$1: too slow, or failed"; exit 1; }
  grep -Eq "^  delivered +$2 +$2\$" report || { echo "$1: wrong report"; cat report; exit 1; }
}

repeat() { yes "$2" | head -n "$1"; }

{
  echo 'area a 4000000'
  echo 'observe survey a 4000000'
  echo 'contact north 3999999'
  repeat 60000 'contact north 1 missed'
} | expect_quick 'the last block of a large observation' 3999999

{
  echo 'area a 2000000'
  echo 'observe survey a 2000000'
  printf 'contact north 2000000 lose'
  repeat 400000 ' 2-1999999' | tr -d '\n'
} | expect_quick 'many lost ranges that overlap' 2

# This also has more observations than 16 bits can number.
awk 'BEGIN {
  print "area a 4"
  for (n = 0; n < 100000; n++) print "observe o" n " a 1\ncontact north 1"
}' | expect_quick 'a long history with little on board' 100000
